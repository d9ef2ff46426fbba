// What a player does with a mouse, a finger and the keys.
import test_tabs { BrowserTab, css, wait }
import ../rules/helpers { at }
import ./samples { step_of }

// Where a place in a patch is on the canvas. `across` and `down` run from 0 to 1.
pub fn place_in(tab: BrowserTab, name: Str, across: F64 = 0.5, down: F64 = 0.5) -> (F64, F64) {
  width = tab.bounding_box(css("#cloth")).width
  spot = at(name)
  (width * (0.5 + F64(spot % 9) + across) / 10.0, width * (0.5 + F64(spot / 9) + down) / 10.0)
}

pub fn point_at(tab: BrowserTab, name: Str) {
  (x, y) = place_in(tab, name)
  tab.point_at(css("#marks"), x, y)
}

pub fn click_patch(tab: BrowserTab, name: Str) {
  point_at(tab, name)
  tab.pointer_down()
  tab.pointer_up()
}

pub fn tap_patch(tab: BrowserTab, name: Str) {
  (x, y) = place_in(tab, name)
  tab.finger_down(css("#marks"), x, y)
  tab.finger_up()
}

// Lines up a move such as "Wax Flower E5", without making it.
pub fn line_up(tab: BrowserTab, line: Str) {
  words = line.words().list()
  tab.click(words[0])
  if tab.attribute(words[1], "aria-pressed") != "true" { tab.click(words[1]) }
  point_at(tab, words[2])
}

pub fn play(tab: BrowserTab, line: Str) {
  if step_of(line) is :press(_) {
    line_up(tab, line)
    tab.pointer_down()
    tab.pointer_up()
  } else {
    tab.click(line)
    wait(3s)
  }
}
