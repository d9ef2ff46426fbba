import test_tabs { css, wait }
import ../testing/eyes { colors_on }
import ../testing/gestures { type_keys }
import ../testing/samples { plain, step_of, tug }
import ../testing/tabs { is_at, open_game, prompt, saved }

with test_tabs

test "the arrow keys stop at the cloth's edge, and Enter presses" {
  tab = open_game(plain.at(:start))
  tab.focus("The cloth")
  for _ in 0..7 { tab.press("left") }
  tab.press("up")
  tab.press("enter")
  expect saved(tab).steps == [step_of("Wax Flower A4")]
}

test "the first arrow key brings out the stamp, and one with Ctrl doesn't move it" {
  tab = open_game(tug.at(:start))
  for (key, offered) in [
    ("right", "Wax at E5"), ("ctrl+right", "Wax at E5"), ("right", "Wax at F5"),
  ] {
    tab.press(key)
    expect tab.texts(css(".confirm")) == [offered]
  }
}

test "a move can be made by keys alone, and Next passes over a used stamp" {
  start = plain.at(:in_round(1, moves_made: 5))
  tab = open_game(start)
  type_keys(tab, "s n n n t up up up up enter")
  expect saved(tab).steps == start.steps + [step_of("Scrape Hook E2 1")]
  type_keys(tab, "u")
  expect saved(tab) == start
}

test "Next goes round from the last stamp to the first that's unused" {
  tab = open_game(tug.at(:in_round(1, moves_made: 1)))
  tab.click("Bird")
  tab.press("n")
  expect tab.texts(css(".stamps [aria-pressed=true]")) == ["Leaf"]
}

test "Enter presses a hint, dips the cloth, and presses again in the next round" {
  tab = open_game(plain.at(:before_last_move(round: 1)))
  type_keys(tab, "h")
  wait(1s)
  type_keys(tab, "enter enter")
  expect prompt(tab) == "In the turmeric bath…"
  wait(3s)
  type_keys(tab, "h")
  wait(1s)
  type_keys(tab, "enter")
  expect is_at(tab, :in_round(2, moves_made: 1))
}

test "Enter presses a stamp that was aimed during the computer's turn" {
  tab = open_game(plain.against(:circle).at(:before_bath(1)))
  type_keys(tab, "enter")
  wait(3s)
  expect prompt(tab) == "The apprentice's move"
  type_keys(tab, "up up up up up")
  wait(3s)
  type_keys(tab, "enter")
  expect is_at(tab, :in_round(2, moves_made: 2))
}

test "Escape lifts the stamp, so that the forecast is of the cloth as it is" {
  set_time_limit(120s)
  tab = open_game(plain.at(:in_round(3, moves_made: 2)))
  forecast = colors_on(tab, "#forecast")
  type_keys(tab, "up")
  expect colors_on(tab, "#forecast") != forecast
  type_keys(tab, "escape")
  expect colors_on(tab, "#forecast") == forecast
}

test "the keys do nothing behind a dialog" {
  tab = open_game(plain.at(:in_round(1, moves_made: 5)))
  tab.click("New cloth")
  type_keys(tab, "u")
  expect is_at(tab, :in_round(1, moves_made: 5))
}
