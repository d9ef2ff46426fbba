import random
import ./game { Move }
import ./helpers { moon, picks, random_step, sun }

fn moves(count: Int) -> List<Step> {
  var history = History {}, rng = random.new(1)
  for _ in 0..count {
    history.steps.push(random_step(history.game(), edit rng, _ => true))
  }

  history.steps
}

fn steps_after_undo(computer: Computer?, steps: [Step]) -> Int? {
  history = History { setup: Setup { computer }, steps }
  (try history.undone()).steps.size
}

test "Undo takes back a person's last move, with the computer's reply" {
  blend = Computer { side: :blend, skill: :master }
  expect steps_after_undo(blend, moves(3)) == 2
  expect steps_after_undo(blend, moves(4)) == 2
  expect steps_after_undo(none, moves(4)) == 3
}

test "Undo can't take back the computer's opening, or a bath" {
  expect steps_after_undo(Computer { side: :pure, skill: :master }, moves(1)) is none
  expect steps_after_undo(none, []) is none
  expect steps_after_undo(none, moves(8)) == 7
  expect steps_after_undo(none, moves(8) + [:dip]) is none
}

test "a damaged save loses only the steps that the rules refuse, and can still be undone" {
  damaged = moves(2) + [:boil, :dip]
  expect History { steps: damaged }.game() == History { steps: moves(2) }.game()
  expect steps_after_undo(none, damaged) == 1
}

test "a refused step at the end of a damaged save isn't shown as the last move" {
  steps = moves(2)
  :press(last) = steps[1] else panic("it's a move")
  expected = History { steps }.latest_change()
  expect expected == History { steps: steps[..1] }.game().changed_by(last)
  for refused in [Step.dip, :press(Move { ..last, tool: :wax, spot: 3 })] {
    expect History { steps: steps + [refused] }.latest_change() == expected
  }
}

const draft: List<Step> = picks.map(color => Step.pick(color))

fn draft_after_undo(computer: Computer?, steps: [Step]) -> Int? {
  history = History { setup: Setup { kind: :drafted, computer }, steps }
  (try history.undone()).steps.size
}

test "Undo goes back through the moves and then the picks, until the first bath" {
  steps = draft + moves(8)
  expect draft_after_undo(none, []) is none
  for size in 1..=13 { expect draft_after_undo(none, steps[..size]) == size - 1 }
  expect draft_after_undo(none, steps + [:dip]) is none
  expect draft_after_undo(none, draft + moves(10)) == 14
}

test "Undo takes back a person's last pick, with all that the computer has done since" {
  steps = draft + moves(2)
  undone = Side.all.map(side => {
    List.filled_by(
      8,
      size => draft_after_undo(Computer { side, skill: :master }, steps[..size]) else -1,
    )
  })

  expect undone[Int(moon)] == [-1, -1, 1, 2, 2, 2, 5, 5]
  expect undone[Int(sun)] == [-1, 0, 0, 0, 3, 4, 4, 6]
}

test "a damaged save loses only the picks that the rules refuse, and can still be undone" {
  setup = Setup { kind: :drafted, computer: none }
  damaged = draft[..2] + [:pick(:purple), :pick(:black), :dip] + draft[2..] + [:pick(:green)]
  expect History { setup, steps: damaged }.game() == History { setup, steps: draft }.game()
  expect draft_after_undo(none, damaged) == 7
  expect History { steps: draft + moves(2) }.game() == History { steps: moves(2) }.game()
}
