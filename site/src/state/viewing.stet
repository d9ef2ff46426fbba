// The lens that's held over the cloth, if any.
import ../rules/lens { Lens }
import ./session

pub var lens: Lens? = none

pub fn toggle(chosen: Lens) {
  @lens = if @lens == chosen { none } else { chosen }
}

pub fn clear() { @lens = none }

// A lens would hide the boiled cloth, a new one, and the design when Undo goes back into the draft.
task put_away {
  restart on session.setup, session.game.is_boiled, session.game.shares.is_settled()

  clear()
}
