import ./designs { Design }
import ./helpers { play_at_random, random_game }

test "the opponent has a legal move whenever it's someone's turn" (seed: u32, is_careful: Bool) {
  var rng = random.new(seed)
  var game = random_game(edit rng)
  play_at_random(edit game, edit rng, rng.below(23))
  chosen = choose_move(game, if is_careful { :artisan } else { :apprentice }, seed)
  expect (chosen is not none) == (game.phase() is :working(_))
  if chosen is some(move) { expect game.refusal_of(:press(move)) is none }
}

test "the search prices a patch by the hope that each side has for it" (patch: Patch, side: Side) {
  baths = [Dye.madder, :indigo, :turmeric][each(0..3)..]
  expect Prices(side, baths).of_patch[kind_of(patch)]
    == hope_for(side, patch, baths) - hope_for(side.other(), patch, baths)
}

fn lead_after(game: Game, move: Move, side: Side) -> Int {
  tally = score.tally(game.after([:press(move)]).forecast())
  tally.score(side) - tally.score(side.other())
}

test "the master's last move scores as well as any" {
  set_time_limit(120s)
  var rng = random.new(each(0..6))
  var game = random_game(edit rng)
  play_at_random(edit game, edit rng, 19)
  side = game.opener.other()
  chosen = choose_move(game, :master, 0) else panic("it's the last move")
  expect lead_after(game, chosen, side)
    == game.legal_moves().map(move => lead_after(game, move, side)).max()
}

// Returns how many of `games` the first skill wins, taking each side and each turn by rotation.
fn wins(skill: Skill, other: Skill, games: Int) -> Int {
  List.filled_by(games, number => number).count(number => {
    side = Side.all[number % 2]
    var game =
      Game([:indigo, :turmeric, :madder], Side.all[number / 2 % 2], Design.all[number % 5].wax())
    while game.baths_done() < 3 {
      chosen = choose_move(game, if game.phase() == :working(side) { skill } else { other }, number)
      game = game.after([if chosen is some(move) { :press(move) } else { :dip }])
    }

    score.tally(game.forecast()).leader() == side
  })
}

test "the artisan usually beats the apprentice" {
  set_time_limit(120s)
  expect wins(:artisan, :apprentice, 8) >= 6
}

test "the master usually beats the artisan" {
  set_time_limit(240s)
  expect wins(:master, :artisan, 4) >= 3
}
