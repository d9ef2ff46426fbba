import random
import ../testing/samples { draft }
import ./cloth { Patch }
import ./helpers { moon, play_until, random_game, sun }

test "the advice follows the order of the baths" {
  baths = [Dye.indigo, :turmeric, :madder]
  expect fixed_advice(:circle, baths, 0)
    == "Lay the ground. Waxed patches can still end yellow or red, and bare ones blue."
  expect fixed_advice(:diamond, baths, 0)
    == "Lay the ground. Bare patches can still end green or purple, and waxed ones orange."
  expect fixed_advice(:circle, baths, 1)
    == "Wax blue patches to keep them blue. Cream that's scraped may be caught later as yellow."
  expect fixed_advice(:diamond, baths, 1)
    == "Scrape cream patches to send them toward orange. Waxed blue may be turned purple later."
  expect fixed_advice(:circle, baths, 2)
    == "Scrape cream patches to make them red, or wax yellow ones to keep them yellow."
  expect fixed_advice(:diamond, baths, 2)
    == "Wax green patches to keep them green, or scrape blue ones to make them purple."
}

test "after a draft, each round's advice is about the side's own three colors" {
  var rng = random.new(1)
  var game = draft.at(:start_of_round(1)).game()
  expect advice(sun, game) == "Yellow, orange and green need cream patches bare for turmeric."
  expect advice(moon, game) == "Red, blue and purple need cream patches waxed for turmeric."
  play_until(edit game, edit rng, :start_of_round(2))
  expect advice(sun, game)
    == "Yellow and green need yellow patches waxed for madder. Orange needs yellow patches bare for madder."
  play_until(edit game, edit rng, :start_of_round(3))
  expect advice(moon, game)
    == "Red needs red patches waxed for indigo. Blue needs cream patches bare for indigo. Purple needs red patches bare for indigo."
}

test "whatever was drafted, a patch that's treated as the advice says ends with that color" (
  seed: u32,
) {
  var rng = random.new(seed)
  var game = random_game(edit rng, sharing: :drafted)
  var patches = List.filled(Color.all.size, Patch {})
  for round, dye in copy game.baths {
    for side in Side.all {
      var named = List<Color>()
      for sentence in advice(side, game).lower_ascii().split_text(". ") {
        (who, some(how)) = sentence.cut_text(" need") else panic("it says what's needed")
        for color in Color.all.filter(color => who.contains(color.name)) {
          edit patch = patches[Int(color)]
          expect how.contains(" {patch.color.name} patches ") and how.contains(" for {dye.name}")
          patch = Patch { color: patch.color, is_waxed: how.contains("waxed") }.dipped(dye)
          named.push(color)
        }
      }

      expect named.sorted_by(color => Int(color)) == game.shares.targets(side)
    }

    play_until(edit game, edit rng, :before_bath(round + 1))
    game.play(:dip)
  }

  expect Color.all.all(color => not color.is_target() or patches[Int(color)].color == color)
}
