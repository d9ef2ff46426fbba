import test_tabs { BrowserTab, wait }
import ../testing/eyes { colors_on }
import ../testing/positions { Position }
import ../testing/samples { draft, drafted_tug, plain, step_of }
import ../testing/tabs { is_at, open_game, prompt, saved, switch_to }

with test_tabs

fn type_keys(tab: BrowserTab, keys: Str) {
  for key in keys.words() { tab.press(key) }
}

test "a move can be made by keys alone, and Next passes over a used stamp" {
  start = plain.at(:in_round(1, moves_made: 5))
  tab = open_game(start)
  type_keys(tab, "s n n n t up up up up enter")
  expect saved(tab).steps == start.steps + [step_of("Scrape Hook E2 1")]
  type_keys(tab, "u")
  expect saved(tab) == start
}

test "Enter presses a hint, dips the cloth, and presses again in the next round" {
  tab = open_game(plain.at(:before_last_move(round: 1)))
  type_keys(tab, "h")
  wait(1s)
  type_keys(tab, "enter enter")
  expect prompt(tab) == "In the turmeric bath…"
  wait(3s)
  type_keys(tab, "h")
  wait(1s)
  type_keys(tab, "enter")
  expect is_at(tab, :in_round(2, moves_made: 1))
}

test "Space that's held down for a round's last move doesn't dip the cloth too" {
  tab = open_game(plain.at(:before_last_move(round: 1)))
  type_keys(tab, "h")
  wait(1s)
  tab.key_down("space")
  tab.key_repeat("space")
  tab.key_up("space")
  wait(3s)
  expect is_at(tab, :before_bath(1)) and tab.is_enabled("Undo")
  type_keys(tab, "space")
  expect prompt(tab) == "In the turmeric bath…"
}

test "Enter presses a stamp that was aimed during the computer's turn" {
  tab = open_game(plain.against(:pure).at(:before_bath(1)))
  type_keys(tab, "enter")
  wait(3s)
  expect prompt(tab) == "The apprentice's move"
  type_keys(tab, "up up up up up")
  wait(3s)
  type_keys(tab, "enter")
  expect is_at(tab, :in_round(2, moves_made: 2))
}

test "Escape lifts the stamp, so that the forecast is of the cloth as it is" {
  set_time_limit(120s)
  tab = open_game(plain.at(:in_round(3, moves_made: 2)))
  forecast = colors_on(tab, "#forecast")
  type_keys(tab, "up")
  expect colors_on(tab, "#forecast") != forecast
  type_keys(tab, "escape")
  expect colors_on(tab, "#forecast") == forecast
}

test "the keys do nothing behind a dialog" {
  tab = open_game(plain.at(:in_round(1, moves_made: 5)))
  tab.click("New cloth")
  type_keys(tab, "u")
  expect is_at(tab, :in_round(1, moves_made: 5))
}

test "U takes back one move however long it's held, and another when it's pressed again" {
  tab = open_game(drafted_tug.at(:before_last_move(round: 1)))
  tab.key_down("u")
  for _ in 0..10 {
    wait(200ms)
    tab.key_repeat("u")
  }

  tab.key_up("u")
  expect prompt(tab) == "Sun to move" and saved(tab) == drafted_tug.at(:in_round(1, moves_made: 6))
  tab.press("u")
  expect prompt(tab) == "Moon to move" and saved(tab) == drafted_tug.at(:in_round(1, moves_made: 5))
}

test "a held arrow key carries the stamp across the cloth" {
  tab = open_game(plain.at(:start))
  tab.key_down("right")
  for _ in 0..4 { tab.key_repeat("right") }
  tab.key_up("right")
  expect tab.is_visible("Wax at I5")
}

test "whichever key is held, at any stage of a game, it changes the game once at most" {
  set_time_limit(240s)
  position = each<Position>(
    :after_picks(3),
    :in_round(1, moves_made: 3),
    :before_last_move(round: 1),
    :before_bath(1),
    :before_boil,
  )
  tab = open_game(draft.at(position))
  tab.set_reduced_motion(true)
  for key in ["enter", "space", "left"].map(key => Text(key)) + commands.map(it => Text(it.keys)) {
    switch_to(tab, draft.at(position))
    tab.press("up")
    var seen = Set.of([saved(tab).steps])
    tab.key_down(key)
    for _ in 0..2 {
      seen.add(saved(tab).steps)
      tab.key_repeat(key)
    }

    tab.key_up(key)
    seen.add(saved(tab).steps)
    expect seen.size <= 2
  }
}
