import test_tabs { css, wait }
import ../rules/grid
import ../testing/gestures { click_patch }
import ../testing/samples { plain, tug }
import ../testing/tabs { caption, open_game, saved }

with test_tabs

test "the stamps on the bench turn with the one in hand" {
  tab = open_game(plain.at(:start))
  tab.click("Reed")
  reed = css(".stamps [aria-pressed=true] rect:last-of-type")
  expect tab.attribute(reed, "x") == "1.54"
  tab.click("Turn")
  expect tab.attribute(reed, "x") == "-0.46" and tab.attribute(reed, "y") == "1.54"
}

test "a click on the stamp that's in hand turns it" {
  tab = open_game(tug.at(:start))
  tab.click("Hook")
  wait(1s)
  tab.click("Hook")
  click_patch(tab, "E5")
  expect saved(tab).latest_change().sorted().map(grid.name_of) == ["D5", "F5", "D6"]
  expect caption(tab) == "Last move: Pure waxed 3 patches with the hook at E5."
}
