import test_tabs { css, wait }
import ../rules/helpers { sun }
import ../testing/gestures { play, type_keys }
import ../testing/samples { draft, plain, tug }
import ../testing/tabs { held_by, is_at, open_game, prompt, saved }

with test_tabs

test "a move that would change nothing is explained, and costs no turn" {
  tab = open_game(plain.at(:in_round(1, moves_made: 1)))
  play(tab, "Scrape Bird C1")
  expect tab.is_visible("There's no wax to scrape there. Move the stamp, or choose Wax.")
  play(tab, "Scrape Bird F5")
  expect tab.is_visible("Pinned patches can't be changed until after the next bath.")
  play(tab, "Wax Bird A1")
  expect tab.is_visible("There's no bare patch to wax there. Move the stamp, or choose Scrape.")
  expect prompt(tab) == "Blend to move" and is_at(tab, :in_round(1, moves_made: 1))
}

test "a hint lines up a move that gains, and waits to be pressed" {
  tab = open_game(plain.against(:diamond).at(:start_of_round(3)))
  before = tab.texts(css(".circle .points"))
  tab.click("Hint")
  wait(1s)
  expect is_at(tab, :start_of_round(3))
  expect tab.texts(css(".circle .change")).any(change => change.starts_with("+"))
  tab.click(css(".confirm"))
  expect is_at(tab, :in_round(3, moves_made: 1)) and tab.texts(css(".circle .points")) != before
}

test "a hint that's still awaited when the game changes doesn't hold up the next" {
  tab = open_game(tug.at(:in_round(1, moves_made: 4)))
  type_keys(tab, "h u h")
  wait(1s)
  expect tab.texts(css(".confirm")) == ["Scrape at E7"]
}

test "a hint marks the master's pick, and waits to be pressed" {
  tab = open_game(draft.at(:after_picks(2)))
  tab.click("Hint")
  wait(1s)
  expect tab.texts(css(".offer:has(.flag) b")) == ["Red"] and tab.texts(css(".flag")) == ["Hint"]
  expect is_at(tab, :after_picks(2))
  tab.press("enter")
  expect held_by(tab, sun) == "Yellow Red" and tab.count(css(".flag")) == 0
}
