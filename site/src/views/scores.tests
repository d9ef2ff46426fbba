import test_tabs { BrowserTab, css }
import ../testing/eyes { colors_on }
import ../testing/gestures { line_up, play }
import ../testing/samples { draft, drafted_tug, finished_cloth, plain }
import ../testing/tabs { open_game, prompt }

with test_tabs

fn areas(tab: BrowserTab) -> List<Text> { tab.texts(css(".target b")) }

test "the cards show the largest area of each color, and their sums" {
  tab = open_game(plain.at(:boiled))
  expect tab.texts(css(".target .name")) == ["Yellow", "Red", "Blue", "Orange", "Green", "Purple"]
  expect areas(tab) == ["2", "4", "2", "3", "2", "4"]
  expect tab.texts(css(".points")) == ["8", "9"]
}

test "a recipe lists its dyes in the order of the baths" {
  tab = open_game(plain.against(:diamond).in_baths([:indigo, :madder, :turmeric]).at(:start))
  expect tab.texts(css(".target small"))
    == ["turmeric", "madder", "indigo", "madder turmeric", "indigo turmeric", "indigo madder"]
  expect tab.texts(css(".baths b")) == ["Indigo", "Madder", "Turmeric", "Boil"]
}

test "the forecast follows the stamp, and says what a move would gain and cost" {
  set_time_limit(60s)
  tab = open_game(plain.at(:before_last_move(round: 3)))
  expect tab.texts(css(".points")) == ["11", "7"] and tab.count(css(".change")) == 0
  line_up(tab, "Scrape Hook H7")
  expect tab.texts(css(".change")) == ["−3", "+2"]
  expect colors_on(tab, "#forecast") == finished_cloth
}

test "the same cloth scores by the picks" {
  tab = open_game(draft.at(:boiled))
  expect tab.texts(css(".target .name")) == ["Yellow", "Orange", "Green", "Red", "Blue", "Purple"]
  expect tab.texts(css(".target b")) == ["2", "3", "2", "4", "2", "4"]
  expect tab.texts(css(".points")) == ["7", "10"] and prompt(tab) == "Moon wins, 10 to 7"
  other = open_game(plain.after_draft([:yellow, :purple, :red, :green, :blue]).at(:boiled))
  expect prompt(other) == "Sun wins, 11 to 6"
}

test "after a draft, the same tug of war scores by the picks" {
  expect prompt(open_game(drafted_tug.at(:boiled))) == "Moon wins, 9 to 6"
}

test "a move's gains and the tie-break go by the picks" {
  tab = open_game(draft.at(:before_last_move(round: 3)))
  line_up(tab, "Scrape Hook H7")
  expect tab.texts(css(".points")) == ["8", "10"] and tab.texts(css(".change")) == ["−1"]
  for line in ["Scrape Flower A1", "Dip in indigo", "Boil the cloth"] { play(tab, line) }
  expect prompt(tab) == "Moon wins by a thread"
  expect tab.is_visible("It's 10 all, but Moon has more patches in its colors: 13 to 12.")
}
