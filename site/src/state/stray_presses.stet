// One tap, click, double click or held key changes the game once at most, and only through the
// thing that it was aimed at. Every guard for that is here.
//
// `listen` guards the whole page. It drops the rest of a press if another control has come under
// the pointer, as when a dialog closes, or a round's last move scrolls Dip under a finger before
// that tap's click is sent. Stet itself lets a held Enter or Space press a button only once.
//
// That leaves the controls that stay under the pointer, and keys that the page handles or that
// outlast a move of the focus. Those controls ask the functions below, each of which says why.
import browser
import ../paint/outline { Point }
import ../rules/history { History }
import ./session

// A press is the rest of a double one if it's this near to the first, and comes this soon after.
const double_click_pixels = 24.0
const double_tap_pixels = 48.0
const double_press_time = 500ms

// A mouse that's this near to its last click on the cloth hasn't been moved on purpose.
const tremor_pixels = 8.0

// Where in the window a press began, with the control that was there and the game as it was then.
data Aim { place: Point, control: Element?, history: History }

var aim: Aim? = none
var last_click_on_cloth: Point? = none

// These hear each event before any control does.
pub fn listen() {
  window.on_pointerdown(event => press(event), capture: true)
  window.on_pointerup(event => release(event), capture: true)
  window.on_mousedown(event => drop_if_stray(event), capture: true)

  // Two clicks with a key between them aren't a double one.
  window.on_keydown(event => if not event.repeat { expect_more.stop() }, capture: true)

  // A click that a key makes has no count.
  window.on_click(event => if event.detail > 0 { drop_if_stray(event) }, capture: true)
}

// The cloth stays under the pointer, and a mouse that slips after a move aims the next stamp, which
// the second click would press. A finger doesn't hover, so its second tap can only aim, and is let
// through. A third then presses.
pub fn is_second_click_on_cloth(event: PointerEvent) -> Bool {
  not event.touch and has_game_changed()
}

// A tremor doesn't aim the next stamp. This has no time limit, so a second click that's too slow
// to count as a double one still only aims.
pub fn is_tremor(event: PointerEvent) -> Bool {
  @last_click_on_cloth is some(click) and click.distance_to(place_of(event)) < tremor_pixels
}

pub fn note_click_on_cloth(event: PointerEvent) { @last_click_on_cloth = place_of(event) }

// Once the mouse has really moved, it aims wherever it goes.
pub fn forget_click_on_cloth() { @last_click_on_cloth = none }

// Undo and the colors on offer stay under the pointer too, and go by the browser's count of clicks.
// Undo would undo again. A color would be picked if the first click had only caught up with another
// tab, or had come just before the person's turn.
pub fn is_repeated_click(event: PointerEvent) -> Bool { event.click_count > 1 }

// U, and Enter or Space on the cloth, are handled by the page, which hears every repeat. The other
// shortcuts and the arrow keys may repeat, since they change no game.
pub fn is_held(event: KeyEvent) -> Bool { event.repeat }

// Space makes a round's last move as it goes down, and Dip then takes the focus. A repeat would
// start a press of Dip, which letting go would finish.
pub fn drop_held_space(event: KeyEvent) {
  if event.key == " " and is_held(event) { event.prevent_default() }
}

fn place_of(event: PointerEvent) -> Point { Point { x: event.x, y: event.y } }

fn press(event: browser.PointerEvent) {
  place = Point { x: event.client_x, y: event.client_y }
  slip = if event.pointer_type == "touch" { double_tap_pixels } else { double_click_pixels }

  // The second half keeps the first's aim, if the game has changed or that control has gone.
  keeps_aim = expect_more.running
    and @aim is some(aim)
    and aim.place.distance_to(place) <= slip
    and (has_game_changed() or aim.control?.is_connected == false)
  if not keeps_aim {
    @aim = Aim { place, control: control_at(place), history: session.history }
  }

  expect_more()
  drop_if_stray(event)
}

fn release(event: browser.MouseEvent) {
  expect_more()
  drop_if_stray(event)
}

// While this runs, an event may belong to the same press as the last.
action expect_more() {
  restart if running

  await sleep(double_press_time)
}

fn drop_if_stray(event: browser.MouseEvent) {
  if expect_more.running and @aim is some(aim) and control_at(aim.place) != aim.control {
    event.prevent_default()
    event.stop_propagation()
  }
}

// Whether the game has changed since this press began, or the first half of it did.
fn has_game_changed() -> Bool { @aim is some(aim) and session.history != aim.history }

fn control_at(place: Point) -> Element? {
  document.element_from_point(place.x, place.y)?.closest("button, canvas, dialog")
}
