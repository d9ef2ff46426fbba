// Which of the colors on offer has the focus, as the arrow keys and Hint move it.
import ../rules/colors { Color, targets }
import ./session

// As views/offers.css lays them out.
const columns = 2

// The color that has the focus.
var focused: Color? = none

// The pick that Hint has suggested.
pub var hinted: Color? = none

task forget_hint {
  restart on session.history

  @hinted = none
}

// A color that's removed while it has the focus isn't told that it has lost it.
task forget_focus {
  run while session.game.shares.is_settled()

  @focused = none
}

pub fn id_of(color: Color) -> HtmlName { "offer-{color.name}" }

pub fn note_focus(color: Color?) { @focused = color }

pub fn suggest(color: Color) {
  @hinted = color
  Window.focus(id_of(color))
}

// The first nudge only brings the focus to a color that's on offer.
pub fn nudge(right: Int, down: Int) {
  color = @focused else return Window.focus(id_of(session.game.shares.on_offer()[0]))
  at = targets.find(color) else panic("only targets are shown")
  if 0 <= at % columns + right < columns
      and targets.get(at + right + columns * down) is some(next) {
    Window.focus(id_of(next))
  }
}
