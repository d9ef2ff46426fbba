// A press changes the game once at most, and only through the thing that it was aimed at.
import test_tabs { BrowserTab, becomes_true, css, open_tab, wait }
import ../rules/colors { targets }
import ../rules/grid
import ../rules/helpers { at }
import ../testing/gestures {
  Gesture, Place, click_patch, hold, line_up, make, on_patch, point_at, press_at, tap_patch,
  type_keys,
}
import ../testing/positions { Position }
import ../testing/samples { draft, drafted_tug, plain, step_of, tug }
import ../testing/tabs { caption, is_at, offer, open_game, prompt, saved, switch_to }
import ./keys { commands }

with test_tabs

// Lines up the plain game's first move or its last, and expects `press` to make just that.
fn expect_one_move(press: fn(BrowserTab, Str)) {
  position = each<Position>(:start, :before_last_move(round: 3))
  line = plain.line_at(position)
  tab = open_game(plain.at(position))
  line_up(tab, line)
  press(tab, line.words().list()[2])
  wait(3s)
  expect saved(tab).steps == plain.at(position).steps + [step_of(line)]
}

test "a double click or tap on the cloth makes one move, even if the mouse slips" {
  set_time_limit(120s)
  gesture = each<Gesture>(
    :double_click,
    :two_clicks(right: 0.0, up: 0.0),
    :two_clicks(right: 1.0, up: 0.0),
    :two_clicks(right: 4.0, up: 4.0),
    :two_clicks(right: 16.0, up: 16.0),
    :two_taps(right: 0.0),
  )

  expect_one_move((tab, name) => make(tab, gesture, on_patch(name)))
}

test "a double click on the button that confirms a move makes one" {
  set_time_limit(120s)
  expect_one_move((tab, name) => {
    tab.hover("Turn")
    tap_patch(tab, name)
    tab.double_click(css(".confirm"))
  })
}

test "Enter or Space that's held on the cloth makes one move, though the mouse aims again" {
  set_time_limit(120s)
  key = each("enter", "space")
  expect_one_move((tab, _) => {
    tab.focus("The cloth")
    hold(tab, key, 2, () => point_at(tab, "D4"))
  })
}

test "on the cloth a third quick click makes no move, but a third quick tap presses the next stamp" {
  by_finger = each(false, true)
  tab = open_game(tug.at(:start))
  if by_finger { tap_patch(tab, "E5") }
  wait(1s)
  for _ in 0..3 {
    if by_finger { tap_patch(tab, "E5") } else { click_patch(tab, "E5") }
  }

  moves: List<Text> = if by_finger { ["Wax Flower E5", "Wax Leaf E5"] } else { ["Wax Flower E5"] }
  expect saved(tab).steps == moves.map(line => step_of(line))
}

test "after a move, a mouse that has barely moved only aims with its next click, however late" {
  tab = open_game(tug.at(:start))
  click_patch(tab, "E5")
  (x, y) = on_patch("E5").in_window(tab)
  wait(1s)
  press_at(tab, x + 3.0, y)
  expect saved(tab) == tug.at(:in_round(1, moves_made: 1)) and tab.is_visible("Wax at E5")
  wait(1s)
  press_at(tab, x + 3.0, y)
  expect saved(tab).latest_change() == [at("F4")]
  expect caption(tab) == "Last move: Blend waxed 1 patch with the leaf at E5."
}

fn open_phone(history: History, width: Int, height: Int) -> BrowserTab {
  tab = open_game(history, has_touch_screen: true)
  tab.resize(width, height)
  tab
}

// A patch that can't be seen from the top of the page is scrolled to the middle of the screen.
fn aim_from_top(tab: BrowserTab, tool: Str, name: Str, height: Int) {
  tab.tap(tool)
  tab.scroll_by(css(".bench h2"), 0.0, -2000.0)
  (_, down) = on_patch(name).in_window(tab)
  if down >= F64(height) { tab.scroll_by(css("h1"), 0.0, down - F64(height) / 2.0) }
  tap_patch(tab, name)
  wait(1s)
}

test "on a small phone, the tap that makes a round's last move neither dips nor undoes" {
  set_time_limit(120s)
  (width, height, round, line, changed, dye, button) = each(
    (375, 667, 1, "Scrape Wave E3", "D2 D3 E4", "turmeric", "Dip in turmeric"),
    (320, 568, 1, "Scrape Wave B4", "B4 B5", "turmeric", "Undo"),
    (375, 667, 3, "Wax Flower E3", "E3", "indigo", "Dip in indigo"),
  )

  words = line.words().list()
  start = tug.at(:before_last_move(round: round))
  tab = open_phone(start, width, height)
  aim_from_top(tab, words[0], words[2], height)
  tap_patch(tab, words[2])
  wait(3s)
  expect prompt(tab) == "Time for the {dye} bath" and tab.is_enabled("Undo")
  expect saved(tab).steps == start.steps + [step_of(line)]
  expect saved(tab).latest_change().map(grid.name_of).sorted().join(" ") == changed

  tab.tap(button)
  wait(3s)
  if button == "Undo" {
    expect saved(tab) == start and prompt(tab) == "Blend to move"
  } else {
    expect saved(tab).steps == start.steps + [step_of(line), :dip]
  }
}

const screens = [(320, 568), (375, 667), (390, 664), (667, 375), (844, 390)]

test "a tap makes just its own move, on any screen, at the end of any round, and in any row" {
  set_time_limit(240s)
  (width, height) = each(screens)
  tab = open_phone(tug.at(:start), width, height)
  for row, name in ["I1", "A2", "E3", "B4", "A5", "F6", "B7", "H8", "C9"] {
    before = tug.at(:before_last_move(round: 1 + row % 3))
    switch_to(tab, before)
    stamp = tab.texts(css(".stamps [aria-pressed=true]"))[0]
    can_wax = before.game().refusal_of(step_of("Wax {stamp} {name}")) is none
    tool = if can_wax { "Wax" } else { "Scrape" }
    aim_from_top(tab, tool, name, height)
    tap_patch(tab, name)
    expect saved(tab).steps == before.steps + [step_of("{tool} {stamp} {name}")]
    expect prompt(tab).starts_with("Time for")
  }
}

test "a finger that's on the cloth as the computer ends the round presses nothing" {
  set_time_limit(120s)
  tab = open_phone(plain.at(:start), 375, 667)
  for row in 1..=9 {
    switch_to(tab, plain.against(:diamond).at(:before_last_move(round: 1)))
    tab.scroll_by(css(".bench h2"), 0.0, -2000.0)
    (x, y) = on_patch("B{row}").in_control(tab)
    tab.finger_down(css("#marks"), x, y)
    expect becomes_true(1s, () => is_at(tab, :before_bath(1)))
    tab.finger_up()
    expect prompt(tab) == "Time for the turmeric bath"
  }
}

test "a double click that closes a dialog makes no move, though the mouse slips" {
  set_time_limit(120s)
  button = each("Cancel", "Begin", "To the cloth")
  tab = if button == "To the cloth" {
    open_tab("/")
  } else {
    open_game(tug.at(:before_last_move(round: 1)))
  }

  tab.resize(1440, 900)
  if button != "To the cloth" { tab.click("New cloth") }
  make(tab, :two_clicks(right: 1.0, up: 0.0), Place { control: button })
  wait(1s)
  left = if button == "Cancel" { 1 } else { 8 }
  expect tab.count(css("dialog")) == 0
  expect tab.name_of(css("[aria-current] .beads")) == "{left} of 8 moves left"
  if button == "Cancel" {
    expect prompt(tab) == "Blend to move"
  } else {
    click_patch(tab, "E5")
    expect saved(tab).steps == [step_of("Wax Flower E5")]
  }
}

test "wherever a double press closes a dialog, it leaves the page as a single one does" {
  set_time_limit(240s)
  clicks = Gesture.two_clicks(right: 3.0, up: 0.0)
  (menu, gesture) =
    each(("New cloth", clicks), ("New cloth", :two_taps(right: 3.0)), ("How to play", clicks))
  tab = open_game(draft.at(:start))
  tab.resize(1920, 1080)
  covered: List<(Position, Text)> = [
    (:after_picks(1), "#offer-yellow"),
    (:in_round(1, moves_made: 3), "#marks"),
    (:in_round(1, moves_made: 3), ".extras > :first-child"),
    (:in_round(1, moves_made: 3), ".circle li:first-child .target"),
    (:before_bath(1), ".next"),
    (:boiled, ".next"),
  ]
  for (position, control) in covered {
    switch_to(tab, draft.at(position))
    shown = tab.texts(css(".bench, .caption"))
    tab.click(menu)
    make(tab, gesture, Place { control: css(control), across: 0.052 })
    expect tab.count(css("dialog")) == 0 and saved(tab) == draft.at(position)
    expect tab.texts(css(".bench, .caption")) == shown
  }
}

test "a double press for a round's last move doesn't press what the page scrolls under it" {
  set_time_limit(240s)
  gesture = each<Gesture>(:two_clicks(right: 23.0, up: 0.0), :two_taps(right: 47.0))
  tab = open_phone(tug.at(:before_last_move(round: 1)), 375, 667)
  for name in ["A2", "E3", "B4", "A5"] {
    switch_to(tab, tug.at(:before_last_move(round: 1)))
    aim_from_top(tab, "Scrape", name, 667)
    make(tab, gesture, on_patch(name))
    expect prompt(tab) == "Time for the turmeric bath"
  }
}

test "a double click on any button of the workbench changes the game as a single one does" {
  set_time_limit(240s)
  tab = open_game(draft.at(:start))
  tab.set_reduced_motion(true)
  buttons: List<(Position, Text, Position)> = [
    (:after_picks(3), "Undo", :after_picks(2)),
    (:start_of_round(1), "Undo", :after_picks(4)),
    (:in_round(1, moves_made: 3), "Undo", :in_round(1, moves_made: 2)),
    (:before_bath(1), "Undo", :before_last_move(round: 1)),
    (:before_bath(1), "Dip in turmeric", :start_of_round(2)),
    (:before_bath(3), "Dip in indigo", :before_boil),
    (:before_boil, "Boil the cloth", :boiled),
  ]
  for (before, button, after) in buttons {
    switch_to(tab, draft.at(before))
    tab.double_click(button)
    expect saved(tab) == draft.at(after)
  }
}

test "a click is the rest of a double one only within 24 pixels and half a second" {
  set_time_limit(120s)
  (slip, pause, moves) = each((23.0, 450ms, 0), (25.0, 0ms, 1), (1.0, 550ms, 1))
  tab = open_game(tug.at(:start))
  tab.resize(1440, 900)
  tab.click("How to play")
  (x, y) = Place { control: "To the cloth" }.in_window(tab)
  press_at(tab, x, y)
  wait(pause)
  press_at(tab, x + slip, y)
  expect saved(tab).steps.size == moves
}

test "a key presses Dip straight after the tap that brought it" {
  tab = open_phone(tug.at(:before_last_move(round: 1)), 375, 667)
  aim_from_top(tab, "Scrape", "E3", 667)
  tap_patch(tab, "E3")
  tab.press("enter")
  expect prompt(tab) == "In the turmeric bath…"
}

const draft_gestures: List<Gesture> = [
  :double_click,
  :two_taps(right: 0.0),
  :hold("enter"),
  :hold("space"),
]

test "a double click or a held key picks once, though the same side picks next" {
  set_time_limit(120s)
  tab = open_game(draft.at(:after_picks(1)))
  make(tab, each(draft_gestures), Place { control: offer(:yellow) })
  wait(1s)
  expect saved(tab) == draft.at(:after_picks(2))
}

test "a double click on a color only catches up, in a tab that has fallen behind" {
  tab = open_game(draft.at(:start))
  switch_to(tab, draft.at(:after_picks(1)), is_heard: false)
  make(tab, :double_click, Place { control: offer(:yellow) })
  expect saved(tab) == draft.at(:after_picks(1)) and prompt(tab) == "Sun to pick"
}

test "nor does it press what the last pick brings under it, wherever that color is" {
  set_time_limit(240s)
  (width, height) = each((320, 568), (1280, 800))
  gesture = each(draft_gestures)
  tab = open_game(draft.at(:start))
  tab.resize(width, height)
  for last in targets {
    sample = plain.after_draft(targets.filter(color => color != last)[..4] + [last])
    switch_to(tab, sample.at(:after_picks(4)))
    make(tab, gesture, Place { control: offer(last) })
    wait(1s)
    expect saved(tab) == sample.at(:start_of_round(1))
    expect tab.texts(css(".bench [aria-pressed=true]")) == ["Wax", "Flower"]
    expect tab.attribute(css(".stamps button:last-child rect:first-child"), "y") == "-1.46"
    expect tab.count(css(".confirm")) == 0
  }
}

test "a double click or a held key on Play again or Hint picks nothing" {
  set_time_limit(120s)
  (position, button) = each((Position.boiled, "Play again"), (:start, "Hint"))
  tab = open_game(draft.at(position))
  make(tab, each(Gesture.double_click, :hold("enter"), :hold("space")), Place { control: button })
  wait(1s)
  expect saved(tab).steps.is_empty()
}

test "Space that's held down for a round's last move doesn't dip the cloth too" {
  tab = open_game(plain.at(:before_last_move(round: 1)))
  type_keys(tab, "h")
  wait(1s)
  hold(tab, "space", 1, () => {})
  wait(3s)
  expect is_at(tab, :before_bath(1)) and tab.is_enabled("Undo")
  type_keys(tab, "space")
  expect prompt(tab) == "In the turmeric bath…"
}

test "U takes back one move however long it's held, and another when it's pressed again" {
  tab = open_game(drafted_tug.at(:before_last_move(round: 1)))
  hold(tab, "u", 10, () => wait(200ms))
  expect prompt(tab) == "Sun to move" and saved(tab) == drafted_tug.at(:in_round(1, moves_made: 6))
  tab.press("u")
  expect prompt(tab) == "Moon to move" and saved(tab) == drafted_tug.at(:in_round(1, moves_made: 5))
}

test "a held arrow key carries the stamp across the cloth" {
  tab = open_game(plain.at(:start))
  hold(tab, "right", 4, () => {})
  expect tab.is_visible("Wax at I5")
}

test "whichever key is held, at any stage of a game, it changes the game once at most" {
  set_time_limit(240s)
  position = each<Position>(
    :after_picks(3),
    :in_round(1, moves_made: 3),
    :before_last_move(round: 1),
    :before_bath(1),
    :before_boil,
  )
  tab = open_game(draft.at(position))
  tab.set_reduced_motion(true)
  for key in ["enter", "space", "left"].map(key => Text(key)) + commands.map(it => Text(it.keys)) {
    switch_to(tab, draft.at(position))
    tab.press("up")
    var seen = Set.of([saved(tab).steps])
    hold(tab, key, 2, () => _ = seen.add(saved(tab).steps))
    seen.add(saved(tab).steps)
    expect seen.size <= 2
  }
}
