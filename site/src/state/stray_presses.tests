// A press changes the game once at most, and only through the thing that it was aimed at.
import test_tabs { BrowserTab, becomes_true, css, open_tab, wait }
import ../rules/grid
import ../testing/gestures { click_patch, place_in, tap_patch }
import ../testing/positions { Position }
import ../testing/samples { draft, plain, step_of, tug }
import ../testing/tabs { is_at, open_game, prompt, saved, switch_to }

with test_tabs

fn open_phone(history: History, width: Int, height: Int) -> BrowserTab {
  tab = open_game(history, has_touch_screen: true)
  tab.resize(width, height)
  tab
}

// A patch that can't be seen from the top of the page is scrolled to the middle of the screen.
fn aim_from_top(tab: BrowserTab, tool: Str, name: Str, height: Int) {
  tab.tap(tool)
  tab.scroll_by(css(".bench h2"), 0.0, -2000.0)
  down = tab.bounding_box(css("#marks")).y + place_in(tab, name).1
  if down >= F64(height) { tab.scroll_by(css("h1"), 0.0, down - F64(height) / 2.0) }
  tap_patch(tab, name)
  wait(1s)
}

test "on a small phone, the tap that makes a round's last move neither dips nor undoes" {
  set_time_limit(120s)
  (width, height, round, line, changed, dye, button) = each(
    (375, 667, 1, "Scrape Wave E3", "D2 D3 E4", "turmeric", "Dip in turmeric"),
    (320, 568, 1, "Scrape Wave B4", "B4 B5", "turmeric", "Undo"),
    (375, 667, 3, "Wax Flower E3", "E3", "indigo", "Dip in indigo"),
  )

  words = line.words().list()
  start = tug.at(:before_last_move(round: round))
  tab = open_phone(start, width, height)
  aim_from_top(tab, words[0], words[2], height)
  tap_patch(tab, words[2])
  wait(3s)
  expect prompt(tab) == "Time for the {dye} bath" and tab.is_enabled("Undo")
  expect saved(tab).steps == start.steps + [step_of(line)]
  expect saved(tab).latest_change().map(grid.name_of).sorted().join(" ") == changed

  tab.tap(button)
  wait(3s)
  if button == "Undo" {
    expect saved(tab) == start and prompt(tab) == "Blend to move"
  } else {
    expect saved(tab).steps == start.steps + [step_of(line), :dip]
  }
}

const screens = [(320, 568), (375, 667), (390, 664), (667, 375), (844, 390)]

test "a tap makes just its own move, on any screen, at the end of any round, and in any row" {
  set_time_limit(240s)
  (width, height) = each(screens)
  tab = open_phone(tug.at(:start), width, height)
  for row, name in ["I1", "A2", "E3", "B4", "A5", "F6", "B7", "H8", "C9"] {
    before = tug.at(:before_last_move(round: 1 + row % 3))
    switch_to(tab, before)
    stamp = tab.texts(css(".stamps [aria-pressed=true]"))[0]
    can_wax = before.game().refusal_of(step_of("Wax {stamp} {name}")) is none
    tool = if can_wax { "Wax" } else { "Scrape" }
    aim_from_top(tab, tool, name, height)
    tap_patch(tab, name)
    expect saved(tab).steps == before.steps + [step_of("{tool} {stamp} {name}")]
    expect prompt(tab).starts_with("Time for")
  }
}

test "a finger that's on the cloth as the computer ends the round presses nothing" {
  set_time_limit(120s)
  tab = open_phone(plain.at(:start), 375, 667)
  for row in 1..=9 {
    switch_to(tab, plain.against(:blend).at(:before_last_move(round: 1)))
    tab.scroll_by(css(".bench h2"), 0.0, -2000.0)
    (x, y) = place_in(tab, "B{row}")
    tab.finger_down(css("#marks"), x, y)
    expect becomes_true(1s, () => is_at(tab, :before_bath(1)))
    tab.finger_up()
    expect prompt(tab) == "Time for the turmeric bath"
  }
}

fn middle_of(tab: BrowserTab, target: Str) -> (F64, F64) {
  box = tab.bounding_box(target)
  (box.x + box.width / 2.0, box.y + box.height / 2.0)
}

// Clicks or taps a place in the window, whatever is there.
fn press_at(tab: BrowserTab, x: F64, y: F64, by_finger: Bool = false) {
  front = css(if tab.count(css("dialog")) > 0 { "dialog" } else { "main" })
  box = tab.bounding_box(front)
  if by_finger {
    tab.finger_down(front, x - box.x, y - box.y)
    tab.finger_up()
  } else {
    tab.point_at(front, x - box.x, y - box.y)
    tab.pointer_down()
    tab.pointer_up()
  }
}

test "a double click that closes a dialog makes no move, though the mouse slips" {
  set_time_limit(120s)
  button = each("Cancel", "Begin", "To the cloth")
  tab = if button == "To the cloth" {
    open_tab("/")
  } else {
    open_game(tug.at(:before_last_move(round: 1)))
  }

  tab.resize(1440, 900)
  if button != "To the cloth" { tab.click("New cloth") }
  (x, y) = middle_of(tab, button)
  for slip in [0.0, 1.0] { press_at(tab, x + slip, y) }
  wait(1s)
  left = if button == "Cancel" { 1 } else { 8 }
  expect tab.count(css("dialog")) == 0
  expect tab.name_of(css("[aria-current] .beads")) == "{left} of 8 moves left"
  if button == "Cancel" {
    expect prompt(tab) == "Blend to move"
  } else {
    click_patch(tab, "E5")
    expect saved(tab).steps == [step_of("Wax Flower E5")]
  }
}

test "wherever a double press closes a dialog, it leaves the page as a single one does" {
  set_time_limit(240s)
  (menu, by_finger) = each(("New cloth", false), ("New cloth", true), ("How to play", false))
  tab = open_game(draft.at(:start))
  tab.resize(1920, 1080)
  covered: List<(Position, Text)> = [
    (:after_picks(1), "#offer-yellow"),
    (:in_round(1, moves_made: 3), "#marks"),
    (:in_round(1, moves_made: 3), ".extras > :first-child"),
    (:in_round(1, moves_made: 3), ".pure li:first-child .target"),
    (:before_bath(1), ".next"),
    (:boiled, ".next"),
  ]
  for (position, control) in covered {
    switch_to(tab, draft.at(position))
    shown = tab.texts(css(".bench, .caption"))
    box = tab.bounding_box(css(control))
    tab.click(menu)
    for slip in [0.0, 3.0] {
      press_at(
        tab,
        box.x + box.width * 0.052 + slip,
        box.y + box.height / 2.0,
        by_finger: by_finger,
      )
    }

    expect tab.count(css("dialog")) == 0 and saved(tab) == draft.at(position)
    expect tab.texts(css(".bench, .caption")) == shown
  }
}

test "a double press for a round's last move doesn't press what the page scrolls under it" {
  set_time_limit(240s)
  by_finger = each(false, true)
  tab = open_phone(tug.at(:before_last_move(round: 1)), 375, 667)
  for name in ["A2", "E3", "B4", "A5"] {
    switch_to(tab, tug.at(:before_last_move(round: 1)))
    aim_from_top(tab, "Scrape", name, 667)
    box = tab.bounding_box(css("#marks"))
    (x, y) = place_in(tab, name)
    for slip in [0.0, if by_finger { 47.0 } else { 23.0 }] {
      press_at(tab, box.x + x + slip, box.y + y, by_finger: by_finger)
    }

    expect prompt(tab) == "Time for the turmeric bath"
  }
}

test "a double click on any button of the workbench changes the game as a single one does" {
  set_time_limit(240s)
  tab = open_game(draft.at(:start))
  tab.set_reduced_motion(true)
  buttons: List<(Position, Text, Position)> = [
    (:after_picks(3), "Undo", :after_picks(2)),
    (:start_of_round(1), "Undo", :after_picks(4)),
    (:in_round(1, moves_made: 3), "Undo", :in_round(1, moves_made: 2)),
    (:before_bath(1), "Undo", :before_last_move(round: 1)),
    (:before_bath(1), "Dip in turmeric", :start_of_round(2)),
    (:before_bath(3), "Dip in indigo", :before_boil),
    (:before_boil, "Boil the cloth", :boiled),
  ]
  for (before, button, after) in buttons {
    switch_to(tab, draft.at(before))
    tab.double_click(button)
    expect saved(tab) == draft.at(after)
  }
}

test "a click is the rest of a double one only within 24 pixels and half a second" {
  set_time_limit(120s)
  (slip, pause, moves) = each((23.0, 450ms, 0), (25.0, 0ms, 1), (1.0, 550ms, 1))
  tab = open_game(tug.at(:start))
  tab.resize(1440, 900)
  tab.click("How to play")
  (x, y) = middle_of(tab, "To the cloth")
  press_at(tab, x, y)
  wait(pause)
  press_at(tab, x + slip, y)
  expect saved(tab).steps.size == moves
}

test "on the cloth a third quick click makes no move, but a third quick tap presses the next stamp" {
  by_finger = each(false, true)
  tab = open_game(tug.at(:start))
  if by_finger { tap_patch(tab, "E5") }
  wait(1s)
  for _ in 0..3 {
    if by_finger { tap_patch(tab, "E5") } else { click_patch(tab, "E5") }
  }

  moves: List<Text> = if by_finger { ["Wax Flower E5", "Wax Leaf E5"] } else { ["Wax Flower E5"] }
  expect saved(tab).steps == moves.map(line => step_of(line))
}

test "a key presses Dip straight after the tap that brought it" {
  tab = open_phone(tug.at(:before_last_move(round: 1)), 375, 667)
  aim_from_top(tab, "Scrape", "E3", 667)
  tap_patch(tab, "E3")
  tab.press("enter")
  expect prompt(tab) == "In the turmeric bath…"
}
