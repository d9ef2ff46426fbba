import ./designs { Design }
import ./game { Step }
import ./helpers { bath_orders, drafted, moon, play_at_random, sun }
import ./history { Setup }
import ./score

test "every level has a pick whenever it's someone's, and the same one each time" (
  seed: u32,
  skill: Skill,
) {
  var rng = random.new(seed)
  var game = Setup { sharing: :drafted, baths: bath_orders[rng.below(6)] }.new_game()
  play_at_random(edit game, edit rng, rng.below(7))
  chosen = choose_pick(game, skill, seed)
  expect (chosen is some(color) and game.shares.offers(color)) == not game.shares.is_settled()
  expect choose_pick(game, skill, seed) == chosen
}

test "the trials have one row for each way of sharing the colors" {
  rows = trial_leads.map(((colors, _)) => colors.map(color => Int(color)))
  expect Set.of(rows).size == 20 and rows.all(row => 1 <= row[0] < row[1] < row[2] <= 6)
}

test "an outlook expects the other side to pick well, and follows the order of the baths" {
  // Moon would leave Sun blue, for a lead of 6, and not orange for 12 or green for 44.
  expect outlook(sun, :red, drafted([:purple, :yellow]), [:turmeric, :madder, :indigo]) == 6
  expect outlook(moon, :green, drafted([:purple, :yellow, :red, :blue]), [
    :turmeric, :madder, :indigo,
  ]) == -12

  // The same draft, with each color in the part that its dyes have in another order.
  expect outlook(sun, :yellow, drafted([:orange, :blue]), [:indigo, :turmeric, :madder]) == 6
}

// One side's lead, when it picks with this skill, the other picks at random, and artisans play on.
fn lead_over_chance(skill: Skill, number: Int) -> Int {
  side = Side.all[number % 2]
  setup = Setup {
    sharing: :drafted,
    design: Design.all[number % 5],
    baths: bath_orders[number / 2 % 6],
    opener: Side.all[number / 2 % 2],
  }

  var game = setup.new_game(), rng = random.new(number)
  while game.phase() is :picking(turn) {
    if turn == side {
      game.play(:pick(choose_pick(game, skill, number) else panic("it's a pick")))
    } else {
      play_at_random(edit game, edit rng, 1)
    }
  }

  while game.baths_done() < 3 {
    game.play(opponent.choose_move(game, :artisan, number).map(move => Step.press(move)) else :dip)
  }

  tally = score.tally(game.forecast())
  tally.score(side, game.shares) - tally.score(side.other(), game.shares)
}

test "the artisan and the master outscore random picking, by a patch a game or more" {
  set_time_limit(240s)
  skill = each(Skill.artisan, :master)
  expect List.filled_by(24, number => lead_over_chance(skill, number)).sum() >= 24
}
