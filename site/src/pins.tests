// What the page shows of pins, and how it refuses a press on one.
import test_tabs { css }
import ./testing/eyes { pinned_on }
import ./testing/gestures { play, states_of }
import ./testing/samples { drafted_tug, plain, tug }
import ./testing/tabs { is_at, open_game, prompt, saved }

with test_tabs

const until_the_bath = "Pinned patches can't be changed until after the next bath."

test "a pin is drawn in each patch that has been worked this round" {
  set_time_limit(120s)
  expect pinned_on(open_game(plain.at(:in_round(1, moves_made: 2))))
    == ["A1", "B1", "A2", "E4", "D5", "F5", "E6"]
}

test "the pins are in just the patches that this round has changed" {
  set_time_limit(120s)
  expect pinned_on(open_game(plain.at(:in_round(2, moves_made: 2))))
    == ["E4", "D5", "E5", "F5", "E6", "H7", "I7", "H8"]
}

test "a refused reply takes no pin out, and one that's made takes them all" {
  set_time_limit(120s)
  tab = open_game(tug.at(:start))
  play(tab, "Wax Flower E5")
  play(tab, "Scrape Bird F5")
  expect tab.is_visible(
    "Pinned patches can't be changed by this move. Their pins come out after it."
  )
  expect pinned_on(tab) == ["E4", "D5", "F5", "E6"] and prompt(tab) == "Blend to move"
  expect tab.attribute(css("[aria-current] .beads"), "aria-label") == "7 of 8 moves left"
  play(tab, "Scrape Reed D5")
  expect tab.is_visible("Last move: Blend scraped 1 patch with the reed at D5.")
  expect pinned_on(tab) == ["E5"]
}

test "a patch whose pin has come out can be worked again, which a long pin refuses" {
  set_time_limit(120s)
  tab = open_game(tug.at(:in_round(1, moves_made: 3)))
  expect pinned_on(tab) == ["B2", "B3"]
  play(tab, "Scrape Fern E5")
  expect pinned_on(tab) == ["D5", "F5", "E6"]
  expect states_of(tab, ["D5", "F5", "E6"]).all(state => state == "Cream, bare, pinned")
  tab.close()

  long = open_game(tug.with_pins(:long).at(:in_round(1, moves_made: 3)))
  play(long, "Scrape Fern E5")
  expect long.is_visible(until_the_bath) and is_at(long, :in_round(1, moves_made: 3))
}

test "a reload keeps just the last move's pins, and Undo puts back the ones before" {
  set_time_limit(120s)
  tab = open_game(tug.at(:in_round(1, moves_made: 3)))
  play(tab, "Scrape Fern E5")
  tab.reload()
  expect pinned_on(tab) == ["D5", "F5", "E6"]
  tab.click("Undo")
  expect pinned_on(tab) == ["B2", "B3"]
  expect states_of(tab, ["D5", "F5", "E6"]).all(state => state == "Cream, under wax")
}

test "a round's last move is told that no move comes after it" {
  (round, press) = each((1, "Scrape Bud E5"), (2, "Scrape Bird G8"))
  start = tug.at(:before_last_move(round: round))
  tab = open_game(start)
  tab.click("Turn")
  play(tab, press)
  expect tab.is_visible("Pinned patches can't be changed by this move, which is the round's last.")
  expect saved(tab) == start
}

test "in the last round, pins hold until the bath" {
  set_time_limit(120s)
  tab = open_game(tug.at(:in_round(3, moves_made: 2)))
  expect pinned_on(tab) == ["D5", "E5", "F5", "E6", "D7", "D8", "E8"]
  play(tab, "Wax Reed E8")
  expect tab.is_visible(until_the_bath) and saved(tab) == tug.at(:in_round(3, moves_made: 2))
}

test "a short pin puts no patch out of reach until the reply is the round's last move" {
  all_in_reach = "Every patch is in reach"

  // The seventh move has waxed D4, F4, D5, E5 and F5, and each of Sun's colors needs turmeric.
  for (moves_made, suns) in [(1, all_in_reach), (6, all_in_reach), (7, "5 patches out of reach")] {
    tab = open_game(drafted_tug.at(:in_round(1, moves_made: moves_made)))
    expect tab.texts(css(".lost-cause")) == [suns, all_in_reach]
  }
}
