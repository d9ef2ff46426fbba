// The game that's being played. It's kept in the browser, and is the same in every tab.
import storage
import ../rules/game { Step }
import ../rules/history { History }

live saved = storage.slot("game", History {})

pub live history = @saved.value
pub live setup = @history.setup
pub live game = @history.game()
pub live phase = @game.phase()

// The side that someone at this screen may move now.
pub live mover = if @phase is :working(side) and @setup.is_person(side) { some(side) } else { none }

// Does nothing if the rules refuse the step, or if another tab has moved the game on meanwhile.
pub fn take_step(step: Step) {
  if @game.refusal_of(step) is not none { return }
  seen = @history
  @saved.change(it => if it == seen { it.steps.push(step) })
}

pub live can_undo = @history.undone() is not none

pub fn undo() {
  if @history.undone() is some(earlier) { @saved.set(earlier) }
}
