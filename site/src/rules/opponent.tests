import ../testing/positions { round_lengths }
import ../testing/samples { Sample, step_of }
import ./designs { Design }
import ./game { Pins, Step }
import ./helpers { fixed, play_part_way, play_until, random_game }
import ./history { Setup }
import ./opponent_picks { choose_pick }
import ./shares { Sharing }

test "the opponent has a legal move whenever it's someone's turn" (
  seed: u32,
  is_careful: Bool,
  pins: Pins,
) {
  var rng = random.new(seed)
  var game = random_game(edit rng, pins: pins)
  play_part_way(edit game, edit rng, :boiled)
  chosen = choose_move(game, if is_careful { :artisan } else { :apprentice }, seed)
  expect (chosen is not none) == (game.phase() is :working(_))
  if chosen is some(move) { expect game.refusal_of(:press(move)) is none }
}

test "the search prices a patch by the hope that each side has for it" (
  patch: Standing,
  side: Side,
) {
  baths = [Dye.madder, :indigo, :turmeric][each(0..3)..]
  expect Prices(side, fixed, baths).of_patch[index_of(patch)]
    == hope_for(side, fixed, patch, baths) - hope_for(side.other(), fixed, patch, baths)
}

// What a game's cloth is worth, with no table of prices.
fn plain_worth(side: Side, game: Game) -> Int {
  baths = game.baths_to_come()
  dipped = game.cloth.map(patch => patch.dipped(baths[0]))
  tally = score.tally(dipped.map(patch => patch.color))
  weight = [2, 4, 12][game.baths_done()]
  grid.spots.sum(spot => {
    is_in_area = tally.largest_area(dipped[spot].color).has(spot)
    later = Standing { color: dipped[spot].color, is_waxed: dipped[spot].is_waxed }
    Side.all.sum(player => {
      alone = hope_for(player, game.shares, game.standing_of(spot), baths)
      joined = if is_in_area {
        weight * hope_for(player, game.shares, later, baths[1..])
      } else {
        0
      }

      if player == side { alone + joined } else { -alone - joined }
    })
  })
}

// A game in which someone is to move, anywhere in this round.
fn game_in_round(
  round: Int,
  edit rng: random.Rng,
  sharing: Sharing = :fixed,
  pins: Pins = :long,
) -> Game {
  var game = random_game(edit rng, sharing: sharing, pins: pins)
  play_until(edit game, edit rng, :in_round(round, moves_made: rng.below(round_lengths[round - 1])))
  game
}

test "every patch of a largest area adds the hope that it will have after the bath" (
  seed: u32,
  side: Side,
) {
  sharing = each(Sharing.all)
  var rng = random.new(seed)
  for round in 1..=3 {
    game = game_in_round(round, edit rng, sharing: sharing)

    // With long pins and a move to come, just the pinned patches are locked.
    patches = game.cloth.map(it => Standing {
      color: it.color,
      is_waxed: it.is_waxed,
      is_locked: it.is_pinned,
    })

    expect Prices(side, game.shares, game.baths_to_come()).worth_of(patches)
      == plain_worth(side, game)
  }
}

test "second thoughts play on for three moves, each the best for whoever makes it" {
  set_time_limit(120s)
  var rng = random.new(each(0..2))
  game = game_in_round(each(1..=3), edit rng, pins: each(Pins.all))
  :working(side) = game.phase() else panic("someone is to move")
  prices = Prices(side, game.shares, game.baths_to_come())
  move = rng.choice(legal_moves(game)) else panic("there's always a move")
  var ahead = game.after([:press(move)])
  for _ in 0..3 {
    :working(mover) = ahead.phase() else break
    own = Prices(mover, ahead.shares, ahead.baths_to_come())
    replies = legal_moves(ahead).map(reply => ahead.after([:press(reply)]))
    ahead =
      replies.max_by(reply => own.worth_of(reply.standings())) else panic("there's always a move")
  }

  expect lasting_worth(game, move, prices) == plain_worth(side, ahead)
}

test "the master plays out the twelve moves that look best, and makes the one that lasts" {
  set_time_limit(120s)
  var rng = random.new(4)
  game = game_in_round(each(1..=3), edit rng)
  :working(side) = game.phase() else panic("someone is to move")
  prices = Prices(side, game.shares, game.baths_to_come())
  best_looking =
    options_in(game, prices).sorted_by(option => -option.worth)[..12].map(option => option.move)
  expect choose_move(game, :master, 0)
    == best_looking.max_by(move => lasting_worth(game, move, prices))
}

// The lead in the score, and then in the patches that settle a tie.
fn lead_after(game: Game, move: Move, side: Side) -> (Int, Int) {
  tally = score.tally(game.after([:press(move)]).forecast())
  other = side.other()
  (
    tally.score(side, game.shares) - tally.score(other, game.shares),
    tally.coverage(side, game.shares) - tally.coverage(other, game.shares),
  )
}

test "the master's last move does as well as any, in the score and in the tie-break" {
  set_time_limit(120s)
  var rng = random.new(each(0..10))
  var game = random_game(edit rng, sharing: each(Sharing.all))
  play_until(edit game, edit rng, :before_last_move(round: 3))
  side = game.opener().other()
  chosen = choose_move(game, :master, 0) else panic("it's the last move")
  expect lead_after(game, chosen, side)
    == legal_moves(game).map(move => lead_after(game, move, side)).max()
}

test "the master doesn't lose by a thread where its last move could draw" {
  lines: List<Text> = [
    "Scrape Bird B2 2", "Scrape Boat I4", "Scrape Flower C4 3", "Wax Leaf C6 2", "Wax Reed E9 3",
    "Wax Wave G4", "Scrape Bud E5 3", "Wax Fern C2 1", "Dip",
    "Scrape Fern I3 2", "Scrape Boat G3", "Scrape Hook C4", "Wax Bud C9", "Scrape Bird C2",
    "Scrape Wave C5 3", "Dip",
    "Scrape Bud E8 2", "Scrape Boat G7 3", "Wax Wave H3 1",
  ]

  game = Game([:turmeric, :madder, :indigo], :circle, Design.kawung.wax())
    .after(lines.map(line => step_of(line)))
  chosen = choose_move(game, :master, 0) else panic("it's the last move")
  expect score.tally(game.after([:press(chosen)]).forecast()).leader(game.shares) is none
}

// Returns how many of `games` the first skill wins, taking each side and each turn by rotation.
fn wins(skill: Skill, other: Skill, games: Int, pins: Pins) -> Int {
  List.filled_by(games, number => number).count(number => {
    side = Side.all[number % 2]
    var game = Game(
      [:indigo, :turmeric, :madder],
      Side.all[number / 2 % 2],
      Design.all[number % 5].wax(),
      pins: pins,
    )
    while game.baths_done() < 3 {
      chosen = choose_move(game, if game.phase() == :working(side) { skill } else { other }, number)
      game = game.after([if chosen is some(move) { :press(move) } else { :dip }])
    }

    score.tally(game.forecast()).leader(game.shares) == side
  })
}

test "the artisan usually beats the apprentice" {
  set_time_limit(120s)
  expect wins(:artisan, :apprentice, 8, each(Pins.all)) >= 6
}

// With short pins the two are nearly level, as README.md says.
test "the master usually beats the artisan" {
  set_time_limit(240s)
  expect wins(:master, :artisan, 4, :long) >= 3
}

// Each level played itself on this before there were drafts, and on the next before there were
// short pins.
const old_game = Setup {
  design: :parang,
  baths: [:madder, :indigo, :turmeric],
  opener: :diamond,
  seed: 7,
}

const old_draft = Setup {
  sharing: :drafted,
  design: :tumpal,
  baths: [:indigo, :turmeric, :madder],
  seed: 5,
}

const old_games: List<(Skill, Sample)> = [
  (
    :apprentice,
    Sample {
      setup: old_game,
      lines: [
        "Scrape Wave F5 1", "Wax Flower D5", "Scrape Fern C3", "Wax Boat E4 1",
        "Scrape Hook C7 1", "Wax Leaf G5", "Scrape Reed F3", "Wax Bird E6 1", "Dip",
        "Scrape Wave D4 3", "Wax Leaf G2 2", "Scrape Hook H6 1",
        "Wax Boat C7", "Scrape Bird E3", "Wax Reed C1 1", "Dip",
        "Scrape Reed G1 1", "Wax Wave D5 1", "Wax Fern I8 1", "Scrape Leaf H2", "Dip",
      ],
    },
  ),
  (
    :artisan,
    Sample {
      setup: old_game,
      lines: [
        "Scrape Wave G4 1", "Wax Leaf E3", "Scrape Hook D4", "Wax Boat C5",
        "Scrape Flower D7", "Wax Bud F5", "Scrape Fern H7 1", "Wax Reed H6 1", "Dip",
        "Scrape Wave D4 3", "Wax Leaf C6 1", "Scrape Boat E2 1",
        "Wax Hook F7 1", "Scrape Bird C4 3", "Wax Reed G4", "Dip",
        "Scrape Leaf D7 3", "Wax Boat D4", "Wax Wave C2 1", "Wax Hook E2", "Dip",
      ],
    },
  ),
  (
    :master,
    Sample {
      setup: old_game,
      lines: [
        "Scrape Wave F4 3", "Wax Leaf D4", "Scrape Flower D7", "Wax Boat G5 2",
        "Scrape Bud C3", "Wax Hook D8 3", "Scrape Fern E2 1", "Wax Bird B6 1", "Dip",
        "Scrape Flower E8", "Wax Boat F2", "Scrape Hook B7",
        "Wax Wave C2 1", "Scrape Leaf G7", "Wax Bud F3", "Dip",
        "Scrape Leaf F3", "Wax Boat F8", "Scrape Hook D2 3", "Wax Reed C8", "Dip",
      ],
    },
  ),
  (
    :apprentice,
    Sample {
      setup: old_draft,
      picks: [:orange, :purple, :blue, :yellow, :red],
      lines: [
        "Scrape Wave F8 3", "Wax Boat C5 1", "Scrape Flower C2", "Wax Leaf G5",
        "Scrape Fern E5", "Wax Hook E5", "Scrape Bird G2 1", "Wax Bud E2", "Dip",
        "Scrape Fern D5 3", "Scrape Leaf G5", "Wax Boat C2 2",
        "Scrape Hook E5", "Wax Wave B4 1", "Scrape Reed C5 1", "Dip",
        "Wax Wave E7", "Scrape Reed B9", "Wax Leaf G7", "Wax Bird G4 1", "Dip",
      ],
    },
  ),
  (
    :artisan,
    Sample {
      setup: old_draft,
      picks: [:orange, :yellow, :blue, :green, :purple],
      lines: [
        "Wax Boat C5 1", "Scrape Wave B6 2", "Wax Reed F6", "Scrape Leaf C2",
        "Wax Flower E3", "Scrape Fern G8 3", "Wax Bird B7 3", "Scrape Bud B8", "Dip",
        "Wax Leaf B8 1", "Scrape Reed E4 1", "Wax Hook D7 1",
        "Scrape Boat E2 2", "Wax Wave C3 1", "Scrape Fern C5 3", "Dip",
        "Wax Boat E4 3", "Scrape Leaf C8 2", "Scrape Wave H2 1", "Wax Fern A5 3", "Dip",
      ],
    },
  ),
  (
    :master,
    Sample {
      setup: old_draft,
      picks: [:blue, :orange, :purple, :yellow, :red],
      lines: [
        "Scrape Leaf C2", "Wax Boat F5 1", "Scrape Wave F8 3", "Wax Reed B6",
        "Scrape Fern E5", "Wax Flower E7", "Scrape Hook G2 3", "Wax Bud D2", "Dip",
        "Scrape Leaf D7 2", "Wax Wave C3 1", "Scrape Boat B6",
        "Wax Hook D4 1", "Scrape Reed B9", "Wax Flower A3", "Dip",
        "Scrape Wave B3", "Wax Boat C8 1", "Scrape Hook C3", "Wax Leaf B6 3", "Dip",
      ],
    },
  ),
]

test "with long pins, each level makes the picks and the moves that it always has" {
  set_time_limit(120s)
  (skill, sample) = each(old_games)
  var history = sample.at(:start)
  for step in sample.at(:before_boil).steps {
    (game, seed) = (history.game(), history.seed_for_next_move())
    if step is :pick(color) {
      expect choose_pick(game, skill, seed) == color
    } else {
      expect (choose_move(game, skill, seed).map(move => Step.press(move)) else :dip) == step
    }

    history.steps.push(step)
  }
}
