import test_tabs { css }
import ../testing/samples { plain }
import ../testing/tabs { open_game }

with test_tabs

test "the stamps on the bench turn with the one in hand" {
  tab = open_game(plain.at(:start))
  tab.click("Reed")
  reed = css(".stamps [aria-pressed=true] rect:last-of-type")
  expect tab.attribute(reed, "x") == "1.54"
  tab.click("Turn")
  expect tab.attribute(reed, "x") == "-0.46" and tab.attribute(reed, "y") == "1.54"
}
