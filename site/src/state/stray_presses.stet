// Keeps a press, single or double, from reaching anything but the control that it was aimed at. The
// page can change under the pointer meanwhile: a dialog closes, the last pick brings out the
// stamps, or a round's last move scrolls Dip under a finger before that tap's click is sent.
import browser
import ../paint/outline { Point }

// A press is the rest of a double one if it's this near to the first, and comes this soon after.
const double_press_pixels = 24.0
const double_press_time = 500ms

// Where in the window a press began, and the control that was there then.
data Aim { place: Point, control: Element? }

var aim: Aim? = none

// These hear each event before any control does.
pub fn listen() {
  window.on_pointerdown(event => press(event), capture: true)
  window.on_pointerup(event => release(event), capture: true)
  window.on_mousedown(event => drop_if_stray(event), capture: true)

  // A click that a key makes has no count.
  window.on_click(event => if event.detail > 0 { drop_if_stray(event) }, capture: true)
}

fn press(event: browser.MouseEvent) {
  place = Point { x: event.client_x, y: event.client_y }
  is_near = @aim is some(aim) and aim.place.distance_to(place) <= double_press_pixels
  if not (is_near and is_stray()) { @aim = Aim { place, control: control_at(place) } }
  expect_more()
  drop_if_stray(event)
}

fn release(event: browser.MouseEvent) {
  expect_more()
  drop_if_stray(event)
}

// While this runs, an event may belong to the same press as the last.
action expect_more() {
  restart if running

  await sleep(double_press_time)
}

fn is_stray() -> Bool {
  expect_more.running and @aim is some(aim) and control_at(aim.place) != aim.control
}

fn drop_if_stray(event: browser.MouseEvent) {
  if is_stray() {
    event.prevent_default()
    event.stop_propagation()
  }
}

fn control_at(place: Point) -> Element? {
  document.element_from_point(place.x, place.y)?.closest("button, canvas, dialog")
}
