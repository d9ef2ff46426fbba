// How the computer picks. Colors are strong or weak in threes, so it looks to the end of the draft.
import random
import ./colors { Color, Dye, Side }
import ./game { Baths, Game }
import ./opponent { Skill }
import ./shares { Shares }

const tenths_in_a_patch = 10

// How far the opener ended ahead with these colors, on average, in tenths of a patch. Each row is
// from 300 games between artisans, 60 on each design, in turmeric, madder and indigo.
const trial_leads: List<([Color; 3], Int)> = [
  ([:yellow, :red, :blue], 6),
  ([:yellow, :red, :orange], 12),
  ([:yellow, :red, :green], 44),
  ([:yellow, :red, :purple], 8),
  ([:yellow, :blue, :orange], -45),
  ([:yellow, :blue, :green], 1),
  ([:yellow, :blue, :purple], 38),
  ([:yellow, :orange, :green], 2),
  ([:yellow, :orange, :purple], 42),
  ([:yellow, :green, :purple], 10),
  ([:red, :blue, :orange], -37),
  ([:red, :blue, :green], -34),
  ([:red, :blue, :purple], -6),
  ([:red, :orange, :green], -33),
  ([:red, :orange, :purple], 2),
  ([:red, :green, :purple], 36),
  ([:blue, :orange, :green], -54),
  ([:blue, :orange, :purple], -45),
  ([:blue, :green, :purple], 8),
  ([:orange, :green, :purple], 4),
]

// The color that plays the same part in the trials, by meeting the same of the three baths.
fn stand_in(color: Color, baths: Baths) -> Color {
  var found = Color.cream
  for round, dye in [Dye.turmeric, :madder, :indigo] {
    if color.has(baths[round]) { found = found.dyed(dye) }
  }

  found
}

// The lead that a side can expect after this pick, if both sides then pick as well as they can.
fn outlook(side: Side, color: Color, shares: Shares, baths: Baths) -> Int {
  proved require shares.offers(color)

  var ahead = copy shares
  ahead.pick(color)
  if ahead.side_to_pick() is some(next) {
    best = ahead.on_offer().map(reply => outlook(next, reply, ahead, baths)).max()
      else panic("a color is left")
    return if next == side { best } else { -best }
  }

  held = ahead.targets(ahead.opener).map(it => stand_in(it, baths))
  (_, lead) = trial_leads.first_where(((colors, _)) => colors.all(it => held.has(it)))
    else panic("every three have a row")
  if side == ahead.opener { lead } else { -lead }
}

// This is none if it's nobody's pick.
pub fn choose_pick(game: Game, skill: Skill, seed: Int) -> Color? {
  claim (result is not none) == (game.phase() is :picking(_))
  claim if result is some(color) { game.refusal_of(:pick(color)) is none }

  // It passes over a color with a better outlook only by its whim.
  claim if result is some(chosen) and game.phase() is :picking(side) {
    every color: Color {
      if game.shares.offers(color) {
        outlook(side, color, game.shares, game.baths)
          <= outlook(side, chosen, game.shares, game.baths) + skill.whim * tenths_in_a_patch
      }
    }
  }

  :picking(side) = game.phase() else return none
  var rng = random.new(seed)
  luck = Color.all.map(_ => rng.below(skill.whim * tenths_in_a_patch + 1))
  game.shares.on_offer()
    .max_by(color => outlook(side, color, game.shares, game.baths) + luck[Int(color)])
}
