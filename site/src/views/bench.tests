import random
import test_tabs { css, wait }
import ../rules/game { Pins }
import ../rules/helpers { random_step, sun }
import ../rules/history { History, Setup }
import ../testing/gestures { play }
import ../testing/samples { draft, plain, tug }
import ../testing/tabs { held_by, on_offer, open_game, prompt, saved }

with test_tabs

test "the advice is for the mover's own colors" {
  tab = open_game(draft.at(:in_round(1, moves_made: 1)))
  expect tab.texts(css(".advice"))
    == ["Red, blue and purple need cream patches waxed for turmeric."]
}

test "Undo goes back through a move and then the picks, but not past the first bath" {
  tab = open_game(draft.at(:start_of_round(1)))
  play(tab, "Wax Flower E5")
  tab.click(css(".lost-cause:enabled"))
  tab.click("Undo")
  expect prompt(tab) == "Sun to move" and tab.is_visible("Show all")
  tab.click("Undo")
  expect prompt(tab) == "Moon to pick" and on_offer(tab) == "Blue Green"
  expect held_by(tab, sun) == "Yellow Orange" and not tab.is_visible("Show all")
  expect open_game(draft.at(:start_of_round(2))).is_disabled("Undo")
}

test "the result names the winner, and in a rematch the other side opens" {
  tab = open_game(plain.against(:diamond).at(:boiled))
  expect prompt(tab) == "The apprentice wins, 9 to 8"
  tab.click("Play again")
  expect prompt(tab) == "The apprentice's move" and saved(tab).setup.design == :parang
}

test "a draw says that the patches are level too" {
  set_time_limit(120s)
  tab = open_game(tug.at(:in_round(3, moves_made: 2)))
  for line in ["Scrape Leaf F2", "Wax Reed G6", "Dip in indigo", "Boil the cloth"] {
    play(tab, line)
  }

  expect tab.texts(css(".target b")) == ["2", "3", "3", "2", "3", "3"]
  expect prompt(tab) == "A draw, 8 all"
  expect tab.is_visible("Both sides have the same number of patches in their colors, too.")
}

test "after the last design, Play again goes round to the first" {
  var finished = History { setup: Setup { ..tug.setup, design: :poleng } }, rng = random.new(1)
  while not finished.game().is_boiled {
    finished.steps.push(random_step(finished.game(), edit rng, _ => true))
  }

  tab = open_game(finished)
  tab.click("Play again")
  expect saved(tab).setup.design == :ceplok and saved(tab).setup.pins == :short
  expect prompt(tab) == "Blend to move"
}

test "Play again keeps the pins" {
  (sample, pins) = each((plain, Pins.long), (tug, Pins.short))
  tab = open_game(sample.at(:boiled))
  tab.click("Play again")
  expect saved(tab).steps.is_empty() and saved(tab).game().pins == pins
}

test "Play again starts a fresh draft, with the other side opening" {
  tab = open_game(draft.at(:boiled))
  tab.click("Play again")
  expect prompt(tab) == "Sun to pick" and on_offer(tab) == "Yellow Red Blue Orange Green Purple"
}

test "the boiled cloth can be saved as a picture" {
  set_time_limit(120s)
  tab = open_game(plain.at(:boiled))
  tab.click("Save a picture of it")

  // The browser encodes it in real time, which the test's clock doesn't wait for.
  while tab.downloads().is_empty() { wait(10ms) }
  expect tab.downloads().map(file => file.name) == ["batik-ceplok.png"]
  expect tab.downloads()[0].body[1..4] == "PNG".bytes
}
