import random
import ./game { Pins }
import ./helpers { play_part_way, random_game }

test "the list of legal moves has just those that are accepted" (
  seed: u32,
  move: Move,
  pins: Pins,
) {
  var rng = random.new(seed)
  var game = random_game(edit rng, pins: pins)
  play_part_way(edit game, edit rng, :boiled)
  expect legal_moves(game).has(move) == (game.refusal_of(:press(move)) is none)
}
