import random
import ../testing/positions { Position }
import ../testing/samples { drafted_tug }
import ./game { Move }
import ./helpers { moon, picks, random_step, sun }

// The steps of one random game, as far as this position.
fn steps_to(position: Position) -> List<Step> {
  var history = History {}, rng = random.new(1)
  for _ in 0..position.steps() {
    history.steps.push(random_step(history.game(), edit rng, _ => true))
  }

  history.steps
}

fn first_moves(count: Int) -> List<Step> { steps_to(:in_round(1, moves_made: count)) }

fn steps_after_undo(computer: Computer?, steps: [Step]) -> Int? {
  history = History { setup: Setup { computer }, steps }
  (try history.undone()).steps.size
}

test "Undo takes back a person's last move, with the computer's reply" {
  master = Computer { side: :diamond, skill: :master }
  expect steps_after_undo(master, first_moves(3)) == 2
  expect steps_after_undo(master, first_moves(4)) == 2
  expect steps_after_undo(none, first_moves(4)) == 3
}

test "Undo can't take back the computer's opening, or a bath" {
  expect steps_after_undo(Computer { side: :circle, skill: :master }, first_moves(1)) is none
  expect steps_after_undo(none, []) is none
  expect steps_after_undo(none, steps_to(:before_bath(1)))
    == Position.before_last_move(round: 1).steps()
  expect steps_after_undo(none, steps_to(:start_of_round(2))) is none
}

test "a damaged save loses only the steps that the rules refuse, and can still be undone" {
  damaged = first_moves(2) + [:boil, :dip]
  expect History { steps: damaged }.game() == History { steps: first_moves(2) }.game()
  expect steps_after_undo(none, damaged) == 1
}

test "a refused step at the end of a damaged save isn't shown as the last move" {
  steps = first_moves(2)
  :press(last) = steps[1] else panic("it's a move")
  expected = History { steps }.latest_change()
  expect expected == History { steps: steps[..1] }.game().changed_by(last)
  for refused in [Step.dip, :press(Move { ..last, tool: :wax, spot: 3 })] {
    expect History { steps: steps + [refused] }.latest_change() == expected
  }
}

const picked: List<Step> = picks.map(color => Step.pick(color))

fn draft_after_undo(computer: Computer?, steps: [Step]) -> Int? {
  history = History { setup: Setup { sharing: :drafted, computer }, steps }
  (try history.undone()).steps.size
}

test "Undo goes back through the moves and then the picks, until the first bath" {
  steps = picked + steps_to(:before_bath(1))
  expect draft_after_undo(none, []) is none
  for size in 1..=steps.size { expect draft_after_undo(none, steps[..size]) == size - 1 }
  expect draft_after_undo(none, steps + [:dip]) is none
  expect draft_after_undo(none, picked + steps_to(:in_round(2, moves_made: 1)))
    == Position.start_of_round(2).steps(is_drafted: true)
}

test "Undo takes back a person's last pick, with all that the computer has done since" {
  steps = picked + first_moves(2)
  undone = Side.all.map(side => {
    List.filled_by(
      8,
      size => draft_after_undo(Computer { side, skill: :master }, steps[..size]) else -1,
    )
  })

  expect undone[Int(moon)] == [-1, -1, 1, 2, 2, 2, 5, 5]
  expect undone[Int(sun)] == [-1, 0, 0, 0, 3, 4, 4, 6]
}

test "a damaged save loses only the picks that the rules refuse, and can still be undone" {
  setup = Setup { sharing: :drafted, computer: none }
  damaged = picked[..2] + [:pick(:purple), :pick(:black), :dip] + picked[2..] + [:pick(:green)]
  expect History { setup, steps: damaged }.game() == History { setup, steps: picked }.game()
  expect draft_after_undo(none, damaged) == damaged.find(picked[4])
  expect History { steps: picked + first_moves(2) }.game()
    == History { steps: first_moves(2) }.game()
}

test "a save keeps its words, whatever the code calls them" {
  text = `{"setup":{"kind":"drafted","pins":"short","design":"ceplok",`
    + `"baths":["turmeric","madder","indigo"],"opener":"pure",`
    + `"computer":{"side":"blend","skill":"apprentice"},"seed":0},"steps":[{"pick":"purple"}]}`
  history = drafted_tug.against(moon).at(:after_picks(1))
  expect json.encode(history) == text and json.decode<History>(text) == history
}
