// Keeps a press from reaching anything but the control that it was aimed at. The page can change
// under the pointer, as when a round's last move scrolls Dip under a finger before the browser has
// sent that tap's click.
import browser
import ../paint/outline { Point }

// Where in the window a press began, and the control that was there then.
data Aim { place: Point, control: Element? }

var aim: Aim? = none

// These hear each event before any control does.
pub fn listen() {
  window.on_pointerdown(event => take_aim(event), capture: true)
  window.on_mousedown(event => drop_if_stray(event), capture: true)
  window.on_click(event => if event.detail > 0 { drop_if_stray(event) }, capture: true)
}

fn take_aim(event: browser.MouseEvent) {
  place = Point { x: event.client_x, y: event.client_y }
  @aim = Aim { place, control: control_at(place) }
}

fn drop_if_stray(event: browser.MouseEvent) {
  if @aim is some(aim) and control_at(aim.place) != aim.control {
    event.prevent_default()
    event.stop_propagation()
  }
}

fn control_at(place: Point) -> Element? {
  document.element_from_point(place.x, place.y)?.closest("button, canvas, dialog")
}
