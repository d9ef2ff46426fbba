import random
import ./game { Move }
import ./helpers { random_step }

fn moves(count: Int) -> List<Step> {
  var history = History {}, rng = random.new(1)
  for _ in 0..count {
    history.steps.push(random_step(history.game(), edit rng, _ => true))
  }

  history.steps
}

fn steps_after_undo(computer: Computer?, steps: [Step]) -> Int? {
  history = History { setup: Setup { computer }, steps }
  (try history.undone()).steps.size
}

test "Undo takes back a person's last move, with the computer's reply" {
  blend = Computer { side: :blend, skill: :master }
  expect steps_after_undo(blend, moves(3)) == 2
  expect steps_after_undo(blend, moves(4)) == 2
  expect steps_after_undo(none, moves(4)) == 3
}

test "Undo can't take back the computer's opening, or a bath" {
  expect steps_after_undo(Computer { side: :pure, skill: :master }, moves(1)) is none
  expect steps_after_undo(none, []) is none
  expect steps_after_undo(none, moves(8)) == 7
  expect steps_after_undo(none, moves(8) + [:dip]) is none
}

test "a damaged save loses only the steps that the rules refuse, and can still be undone" {
  damaged = moves(2) + [:boil, :dip]
  expect History { steps: damaged }.game() == History { steps: moves(2) }.game()
  expect steps_after_undo(none, damaged) == 1
}

test "a refused step at the end of a damaged save isn't shown as the last move" {
  steps = moves(2)
  :press(last) = steps[1] else panic("it's a move")
  expected = History { steps }.latest_change()
  expect expected == History { steps: steps[..1] }.game().changed_by(last)
  for refused in [Step.dip, :press(Move { ..last, tool: :wax, spot: 3 })] {
    expect History { steps: steps + [refused] }.latest_change() == expected
  }
}
