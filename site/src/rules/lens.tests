import random
import ../testing/samples { step_of }
import ./game { Pins }
import ./helpers { at, game_with_wax, play_part_way, random_game }
import ./legal_moves { legal_moves }

test "a distance counts the chores, and is none where a pin has closed the way" {
  game = game_with_wax("A1").after([step_of("Wax Bird E5")])
  expect [Color.black, :yellow, :green, :red].map(color => distance(game, at("I9"), color) else -1)
    == [0, 1, 2, 3]
  expect distance(game, at("A1"), :yellow) == 2
  expect distance(game, at("E5"), :yellow) is none
}

test "the directions say now just when the bath needs a chore that some move could do" (
  seed: u32,
  pins: Pins,
) {
  var rng = random.new(seed)
  var game = random_game(edit rng, sharing: :drafted, pins: pins)
  play_part_way(edit game, edit rng, :before_bath(3))
  workable = Set.of(legal_moves(game).flat_map(move => game.changed_by(move)))
  bath = game.baths_to_come()[0]
  for spot, patch in game.cloth {
    for color in Color.all.filter(color => game.can_reach(spot, color)) {
      words = directions(game, spot, color)
      is_due = color.has(bath) == patch.is_waxed
      expect words.contains("now") == (is_due and workable.has(spot))
      expect words.contains(bath.name) == (is_due and not workable.has(spot))
    }
  }
}
