import ./game { Move }
import ./helpers { at, fixed, game_with_wax }

test "a long shot is worth less than a sure thing, and more than nothing" {
  expect hope_for(:pure, fixed, Patch { color: :yellow, is_waxed: true }, [:madder, :indigo]) == 20
  expect hope_for(:pure, fixed, Patch { color: :yellow }, [:madder, :indigo]) == 12
  expect hope_for(:pure, fixed, Patch { color: :orange }, [:indigo]) == 0
}

test "nothing is given up in the first round, even under a pin" (side: Side, spot: Spot) {
  moved = game_with_wax("A1")
    .after([:press(Move { tool: :wax, motif: :flower, turns: 0, spot: at("E5") })])
  expect not has_given_up(side, moved, spot)
}
