import test_tabs { open_tab, wait }
import ../rules/helpers { at }
import ../testing/eyes { eye_on }
import ../testing/gestures { click_patch }
import ../testing/samples { plain }
import ../testing/tabs { is_at, open_game, prompt, saved }

with test_tabs

test "the bath covers the cloth, takes no move meanwhile, and then drains away" {
  tab = open_game(plain.at(:before_bath(2)))
  eye = eye_on(tab, "#marks")
  tab.click("Dip in madder")
  wait(1500ms)
  liquid = eye.pixel(at("A1"), 50, 50)
  expect prompt(tab) == "In the madder bath…" and liquid.a == 255 and liquid.r > liquid.b + 60
  click_patch(tab, "D2")
  wait(2s)
  expect is_at(tab, :start_of_round(3)) and prompt(tab) == "Pure to move"
  expect eye.pixel(at("A1"), 50, 50).a == 0
}

test "the computer waits for the cloth to come out" {
  tab = open_game(plain.against(:circle).at(:before_bath(1)))
  tab.click("Dip in turmeric")
  wait(3500ms)
  expect is_at(tab, :start_of_round(2))
  wait(2s)
  expect is_at(tab, :in_round(2, moves_made: 1))
}

test "a cloth that's begun during a dip isn't dyed by it" {
  tab = open_game(plain.at(:before_bath(1)))
  tab.click("Dip in turmeric")
  tab.click("New cloth")
  tab.click("Begin")
  wait(4s)
  expect saved(tab).steps.is_empty() and prompt(tab) == "Pure to move"
}

test "Undo can't take back the last move once the cloth is going in" {
  tab = open_game(plain.at(:before_bath(1)))
  tab.click("Dip in turmeric")
  tab.press("u")
  wait(3s)
  expect is_at(tab, :start_of_round(2))
}

test "two tabs that dip at nearly the same time give the cloth one bath" {
  tab = open_game(plain.at(:before_bath(1)))
  other = open_tab("/")
  tab.click("Dip in turmeric")
  wait(500ms)
  other.click("Dip in turmeric")
  wait(4s)
  expect is_at(tab, :start_of_round(2)) and prompt(other) == "Pure to move"
}

test "with reduced motion, a dip takes no time" {
  tab = open_game(plain.at(:before_bath(1)))
  tab.set_reduced_motion(true)
  tab.click("Dip in turmeric")
  expect prompt(tab) == "Pure to move"
}
