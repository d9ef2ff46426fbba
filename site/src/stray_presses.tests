import json
import test_tabs { BrowserTab, css, wait }
import ./players { open_saved, prompt, saved, step_of, tap_patch, tugged }
import ./rules/grid
import ./rules/history { History }

with test_tabs

fn open_phone(history: History, width: Int, height: Int) -> BrowserTab {
  tab = open_saved(json.encode(history), has_touch_screen: true)
  tab.resize(width, height)
  tab
}

fn aim_from_top(tab: BrowserTab, tool: Str, name: Str) {
  tab.tap(tool)
  tab.scroll_by(css(".bench h2"), 0.0, -2000.0)
  wait(1s)
  tap_patch(tab, name)
  wait(1s)
}

test "on a small phone, the tap that makes a round's last move neither dips nor undoes" {
  set_time_limit(120s)
  (width, height, done, line, changed, dye, button) = each(
    (375, 667, 7, "Scrape Wave E3", "D2 D3 E4", "turmeric", "Dip in turmeric"),
    (320, 568, 7, "Scrape Wave B4", "B4 B5", "turmeric", "Undo"),
    (375, 667, 19, "Wax Flower E3", "E3", "indigo", "Dip in indigo"),
  )

  words = line.words().list()
  tab = open_phone(tugged(done), width, height)
  aim_from_top(tab, words[0], words[2])
  tap_patch(tab, words[2])
  wait(3s)
  expect prompt(tab) == "Time for the {dye} bath" and tab.is_enabled("Undo")
  expect saved(tab).steps[done..] == [step_of(line)]
  expect saved(tab).latest_change().map(grid.name_of).sorted().join(" ") == changed

  tab.tap(button)
  wait(3s)
  if button == "Undo" {
    expect saved(tab) == tugged(done) and prompt(tab) == "Blend to move"
  } else {
    expect saved(tab).steps[done..] == [step_of(line), :dip]
  }
}
