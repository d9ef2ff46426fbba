// Keeps a press, single or double, from reaching anything but the control that it was aimed at. The
// page can change under the pointer meanwhile: a dialog closes, the last pick brings out the
// stamps, or a round's last move scrolls Dip under a finger before that tap's click is sent.
import browser
import ../paint/outline { Point }
import ../rules/history { History }
import ./session

// A press is the rest of a double one if it's this near to the first, and comes this soon after.
const double_click_pixels = 24.0
const double_tap_pixels = 48.0
const double_press_time = 500ms

// Where in the window a press began, with the control that was there and the game as it was then.
data Aim { place: Point, control: Element?, history: History }

var aim: Aim? = none

// These hear each event before any control does.
pub fn listen() {
  window.on_pointerdown(event => press(event), capture: true)
  window.on_pointerup(event => release(event), capture: true)
  window.on_mousedown(event => drop_if_stray(event), capture: true)

  // Two clicks with a key between them aren't a double one.
  window.on_keydown(event => if not event.repeat { expect_more.stop() }, capture: true)

  // A click that a key makes has no count.
  window.on_click(event => if event.detail > 0 { drop_if_stray(event) }, capture: true)
}

// Whether the game has changed since this press began, or the first half of it did.
pub fn has_game_changed() -> Bool { @aim is some(aim) and session.history != aim.history }

fn press(event: browser.PointerEvent) {
  place = Point { x: event.client_x, y: event.client_y }
  slip = if event.pointer_type == "touch" { double_tap_pixels } else { double_click_pixels }

  // The second half keeps the first's aim, if the game has changed or that control has gone.
  keeps_aim = expect_more.running
    and @aim is some(aim)
    and aim.place.distance_to(place) <= slip
    and (has_game_changed() or aim.control?.is_connected == false)
  if not keeps_aim {
    @aim = Aim { place, control: control_at(place), history: session.history }
  }

  expect_more()
  drop_if_stray(event)
}

fn release(event: browser.MouseEvent) {
  expect_more()
  drop_if_stray(event)
}

// While this runs, an event may belong to the same press as the last.
action expect_more() {
  restart if running

  await sleep(double_press_time)
}

fn drop_if_stray(event: browser.MouseEvent) {
  if expect_more.running and @aim is some(aim) and control_at(aim.place) != aim.control {
    event.prevent_default()
    event.stop_propagation()
  }
}

fn control_at(place: Point) -> Element? {
  document.element_from_point(place.x, place.y)?.closest("button, canvas, dialog")
}
