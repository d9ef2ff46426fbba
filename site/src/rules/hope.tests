import random
import ../testing/samples { draft, step_of }
import ./game { Pins }
import ./helpers { fixed, game_with_wax, play_part_way, random_game }

test "a long shot is worth less than a sure thing, and more than nothing" {
  expect hope_for(:circle, fixed, Standing { color: :yellow, is_waxed: true }, [:madder, :indigo])
    == 20
  expect hope_for(:circle, fixed, Standing { color: :yellow }, [:madder, :indigo]) == 12
  expect hope_for(:circle, fixed, Standing { color: :orange }, [:indigo]) == 0
}

test "Pure and Blend give up nothing in the first round, even under a pin" (
  side: Side,
  spot: Spot,
) {
  moved = game_with_wax("A1").after([step_of("Wax Flower E5")])
  expect not has_given_up(side, moved, spot)
}

test "nothing is given up during a draft, even by a side that has no color yet" {
  game = draft.at(:after_picks(each(0..=5))).game()
  expect not grid.spots.any(spot => Side.all.any(side => has_given_up(side, game, spot)))
}

test "after any draft, a patch is given up just when its dyes and its pin rule out all three colors" (
  seed: u32,
  pins: Pins,
) {
  var rng = random.new(seed)
  var game = random_game(edit rng, sharing: :drafted, pins: pins)
  play_part_way(edit game, edit rng, :before_bath(3))
  done = game.baths_done()
  is_freed = pins == :short and done < 2 and game.moves.size + 2 <= [8, 6][done]
  for spot, patch in game.cloth {
    is_held = (patch.is_pinned and not is_freed) or game.moves_left() == 0
    for side in Side.all {
      is_open = game.shares.targets(side).any(color => {
        game.baths[..done].all(dye => color.has(dye) == patch.color.has(dye))
          and not (is_held and color.has(game.baths[done]) == patch.is_waxed)
      })

      expect has_given_up(side, game, spot) == not is_open
    }
  }
}
