// What a player does with a mouse, a finger and the keys.
import test_tabs { BrowserTab, css, wait }
import ../rules/helpers { at }
import ./samples { step_of }

// A place on a control. `across` and `down` run from 0 to 1.
pub data Place { control: Text, across: F64 = 0.5, down: F64 = 0.5 }

pub fn on_patch(name: Str) -> Place {
  spot = at(name)
  Place { control: css("#marks"), across: F64(spot % 9 + 1) / 10.0, down: F64(spot / 9 + 1) / 10.0 }
}

// In pixels, from the control's top left corner.
pub fn Place.in_control(self, tab: BrowserTab) -> (F64, F64) {
  box = tab.bounding_box(@control)
  (box.width * @across, box.height * @down)
}

pub fn Place.in_window(self, tab: BrowserTab) -> (F64, F64) {
  box = tab.bounding_box(@control)
  (box.x + box.width * @across, box.y + box.height * @down)
}

pub fn point_at(tab: BrowserTab, name: Str) {
  (x, y) = on_patch(name).in_control(tab)
  tab.point_at(css("#marks"), x, y)
}

pub fn click_patch(tab: BrowserTab, name: Str) {
  point_at(tab, name)
  tab.pointer_down()
  tab.pointer_up()
}

pub fn tap_patch(tab: BrowserTab, name: Str) {
  (x, y) = on_patch(name).in_control(tab)
  tab.finger_down(css("#marks"), x, y)
  tab.finger_up()
}

// Lines up a move such as "Wax Flower E5", without making it.
pub fn line_up(tab: BrowserTab, line: Str) {
  words = line.words().list()
  tab.click(words[0])
  if tab.attribute(words[1], "aria-pressed") != "true" { tab.click(words[1]) }
  point_at(tab, words[2])
}

pub fn play(tab: BrowserTab, line: Str) {
  if step_of(line) is :press(_) {
    line_up(tab, line)
    tab.pointer_down()
    tab.pointer_up()
  } else {
    tab.click(line)
    wait(3s)
  }
}

pub fn type_keys(tab: BrowserTab, keys: Str) {
  for key in keys.words() { tab.press(key) }
}

// `meanwhile` happens before each repeat.
pub fn hold(tab: BrowserTab, key: Str, repeats: Int, meanwhile: fn()) {
  tab.key_down(key)
  for _ in 0..repeats {
    meanwhile()
    tab.key_repeat(key)
  }

  tab.key_up(key)
}

// Clicks or taps a place in the window, whatever is there.
pub fn press_at(tab: BrowserTab, x: F64, y: F64, by_finger: Bool = false) {
  front = css(if tab.count(css("dialog")) > 0 { "dialog" } else { "main" })
  box = tab.bounding_box(front)
  if by_finger {
    tab.finger_down(front, x - box.x, y - box.y)
    tab.finger_up()
  } else {
    tab.point_at(front, x - box.x, y - box.y)
    tab.pointer_down()
    tab.pointer_up()
  }
}

// Ways to press more than once. The browser counts only `double_click` as a double one. The second
// of two clicks or taps slips by so many pixels.
pub type Gesture =
  | double_click
  | two_clicks(right: F64, up: F64)
  | two_taps(right: F64)
  | hold(key: Text)

pub fn make(tab: BrowserTab, gesture: Gesture, place: Place) {
  match gesture {
    :double_click => {
      (x, y) = place.in_control(tab)
      tab.point_at(place.control, x, y)
      tab.double_click(place.control)
    }
    :two_clicks(right, up) => {
      (x, y) = place.in_window(tab)
      press_at(tab, x, y)
      press_at(tab, x + right, y - up)
    }
    :two_taps(right) => {
      (x, y) = place.in_window(tab)
      for slip in [0.0, right] { press_at(tab, x + slip, y, by_finger: true) }
    }
    :hold(key) => {
      tab.focus(place.control)
      hold(tab, key, 3, () => {})
    }
  }
}

// What the card says of each patch that's pointed at.
pub fn states_of(tab: BrowserTab, names: [Str]) -> List<Text> {
  names.flat_map(name => {
    point_at(tab, name)
    tab.texts(css(".patch .state"))
  })
}
