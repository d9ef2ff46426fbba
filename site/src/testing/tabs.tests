// Puts a game in a tab, and reads what the page says of it.
import json
import test_tabs { BrowserTab, css, open_blank_tab, wait }
import ../rules/colors { Color, Side }
import ../rules/history { History }
import ./positions { Position }

pub fn open_game(history: History, has_touch_screen: Bool = false) -> BrowserTab {
  open_saved(json.encode(history), has_touch_screen: has_touch_screen)
}

pub fn open_saved(text: Str, has_touch_screen: Bool = false) -> BrowserTab {
  tab = open_blank_tab()
  if has_touch_screen { tab.add_touch_screen() }
  tab.store(:local, "game", text)
  tab.store(:local, "has_read_guide", "true")
  tab.set_frame_rate(10)
  tab.visit("/")
  tab
}

// Saves a game as a second tab would, and waits too long for the next press to be a double one. A
// tab that's frozen doesn't hear of it, and falls behind.
pub fn switch_to(tab: BrowserTab, history: History, is_heard: Bool = true) {
  tab.store(:local, "game", json.encode(history), is_heard: is_heard)
  wait(1s)
}

pub fn saved(tab: BrowserTab) -> History {
  json.try_decode<History>(tab.stored(:local, "game") else "") else panic("no game is saved")
}

// Whether the saved game has come just this far, by whatever moves.
pub fn is_at(tab: BrowserTab, position: Position) -> Bool {
  history = saved(tab)
  history.steps.size == position.steps(is_drafted: history.setup.sharing == :drafted)
}

pub fn prompt(tab: BrowserTab) -> Text { tab.texts(css(".bench h2")).join("") }

pub fn caption(tab: BrowserTab) -> Text { tab.texts(css(".caption p")).join("") }

pub fn offer(color: Color) -> Text { css("#offer-{color.name}") }

pub fn on_offer(tab: BrowserTab) -> Text { tab.texts(css(".offer:not(.taken) b")).join(" ") }

// The colors on a side's score card.
pub fn held_by(tab: BrowserTab, side: Side) -> Text {
  tab.texts(css(".score.{side.name} .name")).join(" ")
}
