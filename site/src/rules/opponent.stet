// The computer player. It judges a cloth by what each patch can still become.
import json { Json }
import random
import ./cloth
import ./colors { Color, Dye, Side }
import ./game { Game, Move, is_never_stuck }
import ./grid { Spot }
import ./hope { hope_for }
import ./legal_moves { legal_moves }
import ./motifs { Motif }
import ./reach { Standing, Standings }
import ./score
import ./shares { Shares }

// `whim` is the most that chance adds to a move's worth, counted in patches of a scoring area. The
// best `second_thoughts` moves are then played out a little way, to see which of them lasts.
pub table Skill | label: Str   | gist: Str      | whim: Int | second_thoughts: Size {
  apprentice    | "Apprentice" | "Easygoing"    | 16        | 0
  artisan       | "Artisan"    | "Careful"      | 1         | 0
  master        | "Master"     | "Thinks ahead" | 0         | 12
}

pub Skill is Json

// A patch in a largest area counts this many times over. Areas matter more as the boil gets near.
table area_weight(baths_to_come: Size) -> Int {
  1    => 12
  2    => 4
  else => 2
}

const moves_played_out = 3

data Option { move: Move, worth: Int }

// What a patch of each standing is worth to a side in this round, less what it's worth to the
// other. A search looks these up millions of times, so they're worked out once.
type Prices {
  side: Side,
  shares: Shares,
  baths: List<Dye>,
  of_patch: List<Int>,
  in_area: List<Int>,
}
  claim @of_patch.size == Color.all.size * 4
  claim every patch: Standing {
    @of_patch[index_of(patch)] == advantage(@side, @shares, patch, @baths)
  }

fn index_of(patch: Standing) -> Int {
  Int(patch.color) * 4
    + (if patch.is_waxed { 2 } else { 0 })
    + (if patch.is_locked { 1 } else { 0 })
}

fn patch_at(index: Int) -> Standing {
  Standing { color: Color.all[index / 4], is_waxed: index % 4 >= 2, is_locked: index % 2 == 1 }
}

fn advantage(side: Side, shares: Shares, patch: Standing, baths: [Dye]) -> Int {
  hope_for(side, shares, patch, baths) - hope_for(side.other(), shares, patch, baths)
}

fn Prices.new(side: Side, shares: Shares, baths: [Dye]) -> Prices {
  claim result.side == side and result.shares == shares and result.baths == baths

  Prices {
    side,
    shares,
    baths,
    of_patch: List.filled_by(
      Color.all.size * 4,
      index => advantage(side, shares, patch_at(index), baths),
    ),
    in_area: Color.all.map(color => {
      dipped = Standing { color, is_waxed: not color.has(baths[0]) }
      area_weight(baths.size) * advantage(side, shares, dipped, baths[1..])
    }),
  }
}

// Every patch counts by itself, and so do the largest areas that the next bath would make.
fn Prices.worth_of(self, patches: Standings) -> Int {
  // No patch is left out, and each counts for just the hope that the two sides have for it.
  claim result
    == patches.sum(
      patch => hope_for(@side, @shares, patch, @baths)
        - hope_for(@side.other(), @shares, patch, @baths)
    ) + @worth_of_areas(patches)

  patches.sum(patch => @of_patch[index_of(patch)]) + @worth_of_areas(patches)
}

fn Prices.worth_of_areas(self, patches: Standings) -> Int {
  next_bath = @baths[0]
  tally = score.tally(patches.map(patch => patch.dipped(next_bath).color))
  Color.all.sum(color => tally.largest_area(color).size * @in_area[Int(color)])
}

spec fn is_allowed(move: Move, game: Game) -> Bool { game.refusal_of(:press(move)) is none }

// A move is judged by what each patch can really reach in the game that it leads to.
spec fn worth_after(move: Move, game: Game, prices: Prices) -> Int {
  opaque
  prices.worth_of(game.after([:press(move)]).standings())
}

// Of the moves that change the same patches with the same stamp, this keeps one.
fn options_in(game: Game, prices: Prices) -> List<Option> {
  claim every option in result {
    is_allowed(option.move, game) and option.worth == worth_after(option.move, game, prices)
  }

  // No move is overlooked, wherever on the cloth it is.
  claim every move: Move {
    if is_allowed(move, game) {
      any option in result { is_alike(option.move, move, game) }
    }
  }

  var options = List<Option>(), tried = Set<(Motif, List<Spot>)>()
  moves = legal_moves(game)
  for at, move in moves {
    invariant every option in options {
      is_allowed(option.move, game) and option.worth == worth_after(option.move, game, prices)
    }

    invariant every known in tried {
      any option in options { effect_of(option.move, game) == known }
    }

    invariant every earlier in moves[..at] { tried.has(effect_of(earlier, game)) }

    if not tried.add(effect_of(move, game)) { continue }
    worth = prices.worth_of(game.after([:press(move)]).standings())
    prove worth == worth_after(move, game, prices)
    options.push(Option { move, worth })
  }

  prove every move in moves {
    any option in options { is_alike(option.move, move, game) }
  } by {
    prove every option in options {
      if effect_of(option.move, game) == effect_of(move, game) { is_alike(option.move, move, game) }
    } by {
      same_effect_is_alike(option.move, move, game)
    }
  }

  options
}

fn effect_of(move: Move, game: Game) -> (Motif, List<Spot>) {
  claim result.0 == move.motif
  claim every spot: Spot {
    result.1.has(spot) == (move.footprint().has(spot) and game.cloth[spot].takes(move.tool))
  }

  (move.motif, game.changed_by(move).sorted())
}

// They use up the same stamp, and leave the same cloth.
spec fn is_alike(a: Move, b: Move, game: Game) -> Bool {
  a.motif == b.motif
    and cloth.stamped(game.cloth, a.tool, a.footprint())
      == cloth.stamped(game.cloth, b.tool, b.footprint())
}

proof fn same_effect_is_alike(a: Move, b: Move, game: Game) {
  claim if effect_of(a, game) == effect_of(b, game) { is_alike(a, b, game) }
}

proof fn alike_is_worth_the_same(a: Move, b: Move, game: Game, prices: Prices) {
  require is_allowed(a, game) and is_allowed(b, game) and is_alike(a, b, game)
  claim worth_after(a, game, prices) == worth_after(b, game, prices)

  prove game.after([:press(a)]).standings() == game.after([:press(b)]).standings()
}

// What a move comes to once both players have gone on greedily for a while.
fn lasting_worth(game: Game, move: Move, prices: Prices) -> Int {
  var ahead = game.after([:press(move)])
  for _ in 0..moves_played_out {
    sign = if ahead.phase() == game.phase() { 1 } else { -1 }
    best = options_in(ahead, prices).max_by(option => sign * option.worth) else break
    ahead = ahead.after([:press(best.move)])
  }

  prices.worth_of(ahead.standings())
}

fn whim_of(skill: Skill, game: Game) -> Int {
  skill.whim * hope.on_course * area_weight(game.baths_to_come().size)
}

// This is none if it's nobody's move.
pub fn choose_move(game: Game, skill: Skill, seed: Int) -> Move? {
  claim (result is not none) == (game.phase() is :working(_))
  claim if result is some(move) { is_allowed(move, game) }

  // It passes over a move that's worth more, by more than its whim, only on second thoughts: it
  // played that move out, and its own choice lasted at least as well.
  claim if result is some(chosen) and game.phase() is :working(side) {
    prices = Prices(side, game.shares, game.baths_to_come())
    every move: Move {
      if is_allowed(move, game)
          and worth_after(move, game, prices)
            > worth_after(chosen, game, prices) + whim_of(skill, game) {
        skill.second_thoughts > 0 and any tried: Move {
          is_alike(tried, move, game)
            and lasting_worth(game, tried, prices) <= lasting_worth(game, chosen, prices)
        }
      }
    }
  }

  :working(side) = game.phase() else return none
  proof is_never_stuck(game)
  prices = Prices(side, game.shares, game.baths_to_come())
  options = ranked(game, prices, whim_of(skill, game), seed)
  prove every move: Move {
    every option in options {
      if is_allowed(move, game) and is_alike(option.move, move, game) {
        worth_after(option.move, game, prices) == worth_after(move, game, prices)
      }
    }
  } by {
    alike_is_worth_the_same(option.move, move, game, prices)
  }

  shortlist = options[..min(skill.second_thoughts, options.size)]
  lasting = shortlist.max_by(option => lasting_worth(game, option.move, prices))
  (lasting else try options.first()).move
}

// The options from best to worst, once chance has added up to `whim` to each.
fn ranked(game: Game, prices: Prices, whim: Int, seed: Int) -> List<Option> {
  claim every option in result {
    is_allowed(option.move, game)
      and 0 <= option.worth - worth_after(option.move, game, prices) <= whim
  }

  claim every move: Move {
    if is_allowed(move, game) {
      any option in result { is_alike(option.move, move, game) }
    }
  }

  claim every later in 0..result.size {
    every earlier in 0..later { result[earlier].worth >= result[later].worth }
  }

  var rng = random.new(seed), options = options_in(game, prices)
  spec plain = options
  for at in 0..options.size {
    invariant every i in 0..plain.size {
      options[i].move == plain[i].move
        and plain[i].worth <= options[i].worth
        and options[i].worth <= plain[i].worth + (if i < at { whim } else { 0 })
    }

    options[at].worth += rng.below(whim + 1)
  }

  options.sort_by(option => -option.worth)
  options
}
