import test_tabs { css, open_tab, wait }
import ../testing/gestures { click_patch, place_in }
import ../testing/samples { against, open_game }
import ../testing/tabs { prompt, saved }

with test_tabs

test "the bath covers the cloth, takes no move meanwhile, and then drains away" {
  tab = open_game(15)
  (x, y) = place_in(tab, "A1")
  tab.click("Dip in madder")
  wait(1500ms)
  liquid = tab.color_at(css("#marks"), x, y)
  expect prompt(tab) == "In the madder bath…" and liquid.a == 255 and liquid.r > liquid.b + 60
  click_patch(tab, "D2")
  wait(2s)
  expect saved(tab).steps.size == 16 and prompt(tab) == "Pure to move"
  expect tab.color_at(css("#marks"), x, y).a == 0
}

test "the computer waits for the cloth to come out" {
  tab = open_game(8, setup: against(:pure))
  tab.click("Dip in turmeric")
  wait(3500ms)
  expect saved(tab).steps.size == 9
  wait(2s)
  expect saved(tab).steps.size == 10
}

test "a cloth that's begun during a dip isn't dyed by it" {
  tab = open_game(8)
  tab.click("Dip in turmeric")
  tab.click("New cloth")
  tab.click("Begin")
  wait(4s)
  expect saved(tab).steps.is_empty() and prompt(tab) == "Pure to move"
}

test "Undo can't take back the last move once the cloth is going in" {
  tab = open_game(8)
  tab.click("Dip in turmeric")
  tab.press("u")
  wait(3s)
  expect saved(tab).steps.size == 9
}

test "two tabs that dip at nearly the same time give the cloth one bath" {
  tab = open_game(8)
  other = open_tab("/")
  tab.click("Dip in turmeric")
  wait(500ms)
  other.click("Dip in turmeric")
  wait(4s)
  expect saved(tab).steps.size == 9 and prompt(other) == "Pure to move"
}

test "with reduced motion, a dip takes no time" {
  tab = open_game(8)
  tab.set_reduced_motion(true)
  tab.click("Dip in turmeric")
  expect prompt(tab) == "Pure to move"
}
