// What the page shows of a game with short pins.
import json
import test_tabs { BrowserTab, css }
import ./rules/game { Step }
import ./rules/helpers { picks }
import ./rules/history { History, Setup }
import ./testing/eyes { pinned_on }
import ./testing/gestures { play, point_at }
import ./testing/samples { friends_draft, open_tug, tug_of_war, tugged }
import ./testing/tabs { open_saved, prompt, saved }

with test_tabs

const until_the_bath = "Pinned patches can't be changed until after the next bath."

fn states_of(tab: BrowserTab, names: [Str]) -> List<Text> {
  names.flat_map(name => {
    point_at(tab, name)
    tab.texts(css(".patch .state"))
  })
}

test "a refused reply takes no pin out, and one that's made takes them all" {
  set_time_limit(120s)
  tab = open_tug(0)
  play(tab, "Wax Flower E5")
  play(tab, "Scrape Bird F5")
  expect tab.is_visible(
    "Pinned patches can't be changed by this move. Their pins come out after it."
  )
  expect pinned_on(tab) == ["E4", "D5", "F5", "E6"] and prompt(tab) == "Blend to move"
  expect tab.attribute(css("[aria-current] .beads"), "aria-label") == "7 of 8 moves left"
  play(tab, "Scrape Reed D5")
  expect tab.is_visible("Last move: Blend scraped 1 patch with the reed at D5.")
  expect pinned_on(tab) == ["E5"]
}

test "a patch whose pin has come out can be worked again, which a long pin refuses" {
  set_time_limit(120s)
  tab = open_tug(3)
  expect pinned_on(tab) == ["B2", "B3"]
  play(tab, "Scrape Fern E5")
  expect pinned_on(tab) == ["D5", "F5", "E6"]
  expect states_of(tab, ["D5", "F5", "E6"]).all(state => state == "Cream, bare, pinned")
  tab.close()

  long = open_tug(3, setup: Setup { computer: none })
  play(long, "Scrape Fern E5")
  expect long.is_visible(until_the_bath) and saved(long).steps.size == 3
}

test "a reload keeps just the last move's pins, and Undo puts back the ones before" {
  set_time_limit(120s)
  tab = open_tug(3)
  play(tab, "Scrape Fern E5")
  tab.reload()
  expect pinned_on(tab) == ["D5", "F5", "E6"]
  tab.click("Undo")
  expect pinned_on(tab) == ["B2", "B3"]
  expect states_of(tab, ["D5", "F5", "E6"]).all(state => state == "Cream, under wax")
}

test "a round's last move is told that no move comes after it" {
  (steps, press) = each((7, "Scrape Bud E5"), (14, "Scrape Bird G8"))
  tab = open_tug(steps)
  tab.click("Turn")
  play(tab, press)
  expect tab.is_visible("Pinned patches can't be changed by this move, which is the round's last.")
  expect saved(tab) == tugged(steps)
}

test "in the last round, pins hold until the bath" {
  set_time_limit(120s)
  tab = open_tug(18)
  expect pinned_on(tab) == ["D5", "E5", "F5", "E6", "D7", "D8", "E8"]
  play(tab, "Wax Reed E8")
  expect tab.is_visible(until_the_bath) and saved(tab) == tugged(18)
}

test "a whole tug of war by mouse ends as it was worked out" {
  set_time_limit(120s)
  tab = open_tug(0)
  for line in tug_of_war { play(tab, line) }
  expect prompt(tab) == "Pure wins, 9 to 6"
  expect tab.texts(css(".target .name")) == ["Yellow", "Red", "Blue", "Orange", "Green", "Purple"]
  expect tab.texts(css(".target b")) == ["3", "3", "3", "2", "1", "3"]
  expect states_of(tab, ["D5", "E6", "H8"]) == ["Red", "Orange", "Black"]
}

// A draft with short pins and so many steps already taken, of the picks and then the tug of war.
fn open_drafted_tug(steps: Int) -> BrowserTab {
  open_saved(json.encode(History {
    setup: Setup { ..friends_draft, pins: :short },
    steps: (picks.map(color => Step.pick(color)) + tugged(22).steps)[..steps],
  }))
}

test "after a draft, the same tug of war scores by the picks" {
  expect prompt(open_drafted_tug(27)) == "Moon wins, 9 to 6"
}

test "a short pin puts no patch out of reach until the reply is the round's last move" {
  all_in_reach = "Every patch is in reach"
  expect open_drafted_tug(5 + 1).texts(css(".lost-cause")) == [all_in_reach, all_in_reach]
  expect open_drafted_tug(5 + 6).texts(css(".lost-cause")) == [all_in_reach, all_in_reach]

  // The boat has waxed D4, F4, D5, E5 and F5, and each of Sun's colors needs turmeric.
  expect open_drafted_tug(5 + 7).texts(css(".lost-cause"))
    == ["5 patches out of reach", all_in_reach]
}

test "the guide explains both kinds of pins, and on a laptop its button covers none of the rules" {
  tab = open_tug(0)
  tab.resize(1280, 720)
  tab.click("How to play")
  button = tab.bounding_box("To the cloth")
  expect tab.bounding_boxes(css(".guide > p")).all(box => box.y + box.height <= button.y)
  for words in [
    "Long pins hold until the next bath.",
    "Short pins in New cloth",
    "In the first two rounds they hold only against the reply",
    "In the last round they hold until the bath.",
  ] {
    expect tab.has_text(css(".guide .pins"), words)
  }
}
