// The keyboard. These work wherever the focus is, except in a dialog.
import widgets/shortcuts { Command }
import ./hand
import ./offer_focus
import ./session
import ./stray_presses
import ./vat

pub type Action = wax | scrape | next_stamp | turn | lift | hint | undo

pub const commands: List<Command<Action>> = [
  Command { id: :wax, label: "Wax", keys: "w" },
  Command { id: :scrape, label: "Scrape", keys: "s" },
  Command { id: :next_stamp, label: "Next stamp", keys: "n" },
  Command { id: :turn, label: "Turn the stamp", keys: "t" },
  Command { id: :lift, label: "Lift the stamp", keys: "escape" },
  Command { id: :hint, label: "Hint", keys: "h" },
  Command { id: :undo, label: "Undo", keys: "u" },
]

var listener = shortcuts.Listener()

pub fn press(event: KeyEvent) {
  if direction_of(event.key) is some((right, down))
      and not (event.alt or event.ctrl or event.meta) {
    event.prevent_default()
    if session.phase is :picking(_) {
      offer_focus.nudge(right, down)
    } else {
      hand.nudge(right, down)
    }

    focus_cloth()
  } else if @listener.press(event, commands) is some(action) {
    if not (action == :undo and stray_presses.is_held(event)) { run(action) }
    focus_cloth()
  }
}

// Enter then presses the stamp, and not whichever button was last clicked. While the cloth waits to
// be dipped or boiled, that button keeps the focus.
fn focus_cloth() {
  if session.phase is :working(_) or vat.is_busy { Window.focus("marks") }
}

table direction_of(key: Str) -> (Int, Int)? {
  "ArrowLeft"  => (-1, 0)
  "ArrowRight" => (1, 0)
  "ArrowUp"    => (0, -1)
  "ArrowDown"  => (0, 1)
  else         => none
}

fn run(action: Action) {
  match action {
    :wax => hand.choose_tool(:wax)
    :scrape => hand.choose_tool(:scrape)
    :next_stamp => hand.take_next_motif()
    :turn => hand.turn()
    :lift => hand.lift()
    :hint => hand.suggest()
    :undo => if not vat.is_busy { session.undo() }
  }
}
