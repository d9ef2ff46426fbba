import random
import ../testing/samples { step_of }
import ./helpers {
  at, game_with_wax, picks, play_at_random, play_until, random_game, random_step, sun,
}
import ./legal_moves { legal_moves }

fn names_where(game: Game, is_wanted: fn(Patch) -> Bool) -> Text {
  List
    .filled_by(81, spot => spot)
    .filter(spot => is_wanted(game.cloth[spot]))
    .map(spot => grid.name_of(spot))
    .join(" ")
}

test "a stamp changes and pins only the patches that need it" {
  var game = game_with_wax("E5 A1 B1")
  game.play(step_of("Wax Flower E5"))
  game.play(step_of("Scrape Bud A1"))
  expect names_where(game, patch => patch.is_waxed) == "E4 D5 E5 F5 E6"
  expect names_where(game, patch => patch.is_pinned) == "A1 B1 E4 D5 F5 E6"
}

test "with long pins, a move can't be undone until the next bath" {
  var game = game_with_wax("")
  game.play(step_of("Wax Flower E5"))
  expect game.play(step_of("Scrape Bud E5")) fails Refusal.changes_nothing
  var rng = random.new(1)
  play_until(edit game, edit rng, :start_of_round(2))
  game.play(step_of("Scrape Flower E5"))
  expect game.cloth[at("E5")] == Patch { color: :cream, is_waxed: false, is_pinned: true }
}

test "a short pin holds against the reply, even a refused one, and then comes out" {
  var game = game_with_wax("A1", pins: :short)
  game.play(step_of("Wax Flower E5"))
  expect game.play(step_of("Scrape Bud E5")) fails Refusal.changes_nothing
  expect names_where(game, patch => patch.is_pinned) == "E4 D5 E5 F5 E6"
  game.play(step_of("Scrape Bird A1"))
  expect names_where(game, patch => patch.is_pinned) == "A1"
  game.play(step_of("Scrape Bud E5"))
  expect names_where(game, patch => patch.is_waxed) == "E4 D5"
  expect names_where(game, patch => patch.is_pinned) == "E5 F5 E6"
}

test "a move changes and pins what a watcher of the round would expect" (seed: u32, pins: Pins) {
  var rng = random.new(seed)
  var game = random_game(edit rng, pins: pins)
  for round in 0..3 {
    var held = List<Spot>()
    for _ in 0..[8, 6, 4][round] {
      // Keeping to the top rows makes the moves run into each other.
      :press(move) = random_step(game, edit rng, move => move.spot < 45) else panic("it's a move")
      wax = cloth.wax_on(game.cloth)
      changed =
        move.footprint().filter(spot => not held.has(spot) and wax[spot] != (move.tool == :wax))
      held = if pins == :short and round < 2 { changed } else { held + changed }
      game.play(:press(move))
      expect grid.spots.filter(spot => game.cloth[spot].is_waxed != wax[spot]) == changed.sorted()
      expect grid.spots.filter(spot => game.cloth[spot].is_pinned) == held.sorted()
    }

    game.play(:dip)
    expect names_where(game, patch => patch.is_pinned) == ""
  }
}

test "a stamp is used once in a round, and steps come in order" {
  var game = game_with_wax("")
  game.play(step_of("Wax Reed B1"))
  expect game.play(step_of("Wax Reed B5")) fails Refusal.stamp_is_used
  expect game.play(:dip) fails Refusal.out_of_order
  expect game.play(:boil) fails Refusal.out_of_order
}

test "a game is rounds of eight, six and four alternating moves, and then the boil" (seed: u32) {
  var rng = random.new(seed)
  var game = random_game(edit rng)
  for round, dye in copy game.baths {
    for number in 0..[8, 6, 4][round] {
      expect game.phase()
        == :working(if number % 2 == 0 { game.opener() } else { game.opener().other() })
      play_at_random(edit game, edit rng, 1)
    }

    expect game.phase() == :ready_to_dip(dye)
    expect legal_moves(game).is_empty()
    game.play(:dip)
  }

  expect game.phase() == :ready_to_boil
  game.play(:boil)
  expect game.phase() == :boiled and names_where(game, patch => patch.is_waxed) == ""
  expect game.play(:boil) fails Refusal.out_of_order
}

test "each patch ends with the dyes that a watcher saw it meet" (seed: u32) {
  var rng = random.new(seed)
  var game = random_game(edit rng), met = Set<(Int, Dye)>()
  while not game.is_boiled {
    if game.phase() is :ready_to_dip(dye) {
      for spot, patch in game.cloth {
        if not patch.is_waxed { met.add((spot, dye)) }
      }
    }

    play_at_random(edit game, edit rng, 1)
  }

  for spot, patch in game.cloth {
    expect Dye.all.all(dye => patch.color.has(dye) == met.has((spot, dye)))
  }
}

fn draft_after(picked: [Color]) -> Game {
  Game([:turmeric, :madder, :indigo], sun, List.filled(81, false), sharing: :drafted)
    .after(picked.map(color => Step.pick(color)))
}

test "a draft takes nothing but a pick of a color that's on offer" {
  var game = draft_after(picks[..each(1..5)])
  expect game.play(:pick(each(Color.purple, :cream, :black))) fails Refusal.not_on_offer
  for step in [step_of("Wax Flower E5"), :dip, :boil] {
    expect game.play(step) fails Refusal.out_of_order
  }
}

test "after the fifth pick the opener has all eight moves, and there are no more picks" {
  var game = draft_after(picks)
  expect game.phase() == :working(sun) and game.moves_left() == 8
  expect game.play(:pick(:green)) fails Refusal.out_of_order
  var undrafted = game_with_wax("")
  expect undrafted.play(:pick(:green)) fails Refusal.out_of_order
}

test "each side keeps the three colors that it drafted, to the end" (seed: u32) {
  var rng = random.new(seed)
  var game = random_game(edit rng, sharing: :drafted)
  held = Side.all.map(side => game.shares.targets(side))
  expect held[0].size == 3 and Set.of(held[0] + held[1]).size == 6
  play_until(edit game, edit rng, :boiled)
  expect game.is_boiled and Side.all.map(side => game.shares.targets(side)) == held
}
