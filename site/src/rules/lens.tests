import ./game { Move }
import ./helpers { at, game_with_wax }

test "a distance counts the chores, and is none where a pin has closed the way" {
  game =
    game_with_wax("A1").after([:press(Move { tool: :wax, motif: :bird, turns: 0, spot: at("E5") })])
  expect [Color.black, :yellow, :green, :red].map(color => distance(game, at("I9"), color) else -1)
    == [0, 1, 2, 3]
  expect distance(game, at("A1"), :yellow) == 2
  expect distance(game, at("E5"), :yellow) is none
}
