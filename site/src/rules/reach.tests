import random
import ./game { Game, Pins }
import ./grid { Spot }
import ./helpers { bath_orders, play_at_random, play_part_way, random_game, random_step }

fn reachable(patch: Standing, baths: [Dye]) -> List<Color> {
  Color.all.filter(color => can_reach(patch, baths, color))
}

test "dye that's in stays in, and a bath that's missed is gone" {
  expect reachable(Standing {}, [:turmeric, :madder, :indigo]).size == 8
  expect reachable(Standing { color: :yellow }, [:madder, :indigo])
    == [:yellow, :orange, :green, :black]
  expect reachable(Standing { is_waxed: true }, [:indigo]) == [:cream, :blue]
  expect reachable(Standing { color: :green }, []) == [:green]
}

test "a locked patch has the next bath decided, and no later one" {
  expect reachable(Standing { is_waxed: true, is_locked: true }, [:madder, :indigo])
    == [:cream, :blue]
  expect reachable(Standing { is_locked: true }, [:madder, :indigo]) == [:red, :purple]
}

test "red takes three chores when madder is the middle bath" {
  expect chores(Standing {}, [:turmeric, :madder, :indigo], :red) == [
    Chore { tool: :wax, before: :turmeric },
    Chore { tool: :scrape, before: :madder },
    Chore { tool: :wax, before: :indigo },
  ]
  expect chores(Standing { color: :red }, [:indigo], :purple).is_empty()
}

test "the chores bring every patch to each color in its reach, in every order of the baths" {
  order = each(bath_orders)
  done = each(0..=3)
  start = Standing {
    color: each(Color.all),
    is_waxed: each(false, true),
    is_locked: each(false, true),
  }

  if order[done..].any(dye => start.color.has(dye)) { return }
  for target in reachable(start, order[done..]) {
    var patch = Patch { color: start.color, is_waxed: start.is_waxed, is_pinned: start.is_locked }
    var left = chores(start, order[done..], target)
    for dye in order[done..] {
      if left.first()?.before == dye {
        expect patch.takes(left.remove(0).tool)
        patch = patch.worked()
      }

      patch = patch.dipped(dye)
    }

    expect left.is_empty() and patch.color == target
  }
}

// Both players do the patch's chores as soon as it's free, and otherwise leave it alone.
fn steer(edit game: Game, edit rng: random.Rng, spot: Spot, target: Color) {
  while not game.is_boiled {
    to_come = game.baths_to_come()
    is_due =
      chores(game.standing_of(spot), to_come, target).any(chore => chore.before == to_come[0])
    is_wanted = is_due and not game.cloth[spot].is_pinned
    step = random_step(game, edit rng, move => game.changed_by(move).has(spot) == is_wanted)
    game.play(step)
  }
}

test "every color that's called reachable is reached by real moves" (
  seed: u32,
  spot: Spot,
  pins: Pins,
) {
  var rng = random.new(seed)
  var game = random_game(edit rng, pins: pins)
  play_part_way(edit game, edit rng, :boiled)
  targets = Color.all.filter(color => game.can_reach(spot, color))
  expect not targets.is_empty()
  for target in targets {
    var steered = copy game
    steer(edit steered, edit rng, spot, target)
    expect steered.cloth[spot].color == target
  }
}

test "a short pin decides the bath only in the last round, or when the reply ends the round" {
  var rng = random.new(1)
  var game = random_game(edit rng, pins: :short)

  // How many colors a patch can still reach once it's pinned, by each move of each round.
  colors_left: List<List<Int>> = [[8, 8, 8, 8, 8, 8, 4, 4], [4, 4, 4, 4, 2, 2], [1, 1, 1, 1]]
  for counts in colors_left {
    for count in counts {
      play_at_random(edit game, edit rng, 1)
      spot = game.cloth.find_where(patch => patch.is_pinned) else panic("a move pins a patch")
      targets = Color.all.filter(color => game.can_reach(spot, color))
      expect targets.size == count
      for target in targets {
        var steered = copy game
        steer(edit steered, edit rng, spot, target)
        expect steered.cloth[spot].color == target
      }
    }

    game.play(:dip)
  }
}

test "a patch that nobody touches ends as it was forecast" (seed: u32, spot: Spot) {
  var rng = random.new(seed)
  var game = random_game(edit rng)
  play_part_way(edit game, edit rng, :boiled)
  expected = game.forecast()[spot]
  while not game.is_boiled {
    step = random_step(game, edit rng, move => not game.changed_by(move).has(spot))
    game.play(step)
  }

  expect game.cloth[spot].color == expected
}
