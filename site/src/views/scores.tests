import test_tabs { BrowserTab, css }
import ../testing/eyes { colors_on }
import ../testing/gestures { line_up }
import ../testing/positions { Position }
import ../testing/samples { finished_cloth, plain }
import ../testing/tabs { open_game }

with test_tabs

fn areas(tab: BrowserTab) -> List<Text> { tab.texts(css(".target b")) }

test "the cards show the largest area of each color, and their sums" {
  tab = open_game(plain.at(:boiled))
  expect tab.texts(css(".target .name")) == ["Yellow", "Red", "Blue", "Orange", "Green", "Purple"]
  expect areas(tab) == ["2", "4", "2", "3", "2", "4"]
  expect tab.texts(css(".points")) == ["8", "9"]
}

test "a recipe lists its dyes in the order of the baths" {
  tab = open_game(plain.against(:blend).in_baths([:indigo, :madder, :turmeric]).at(:start))
  expect tab.texts(css(".target small"))
    == ["turmeric", "madder", "indigo", "madder turmeric", "indigo turmeric", "indigo madder"]
  expect tab.texts(css(".baths b")) == ["Indigo", "Madder", "Turmeric", "Boil"]
}

test "the forecast follows the stamp, and says what a move would gain and cost" {
  set_time_limit(60s)
  tab = open_game(plain.at(:before_last_move(round: 3)))
  expect tab.texts(css(".points")) == ["11", "7"] and tab.count(css(".change")) == 0
  line_up(tab, "Scrape Hook H7")
  expect tab.texts(css(".change")) == ["−3", "+2"]
  expect colors_on(tab, "#forecast") == finished_cloth
}

test "the beads count down the moves before each bath" {
  tab = open_game(plain.at(:in_round(2, moves_made: 2)))
  expect tab.texts(css(".baths [aria-current] b")) == ["Madder"]
  expect tab.count(css(".beads i")) == 18 and tab.count(css(".beads .spent")) == 10
  expect tab.attribute(css("[aria-current] .beads"), "aria-label") == "4 of 6 moves left"
}

test "no panel spills out, at any width or stage, whichever side the computer has" {
  set_time_limit(120s)
  side = each(Side.all)
  position = each<Position>(:in_round(3, moves_made: 2), :before_bath(3), :boiled)
  tab = open_game(plain.against(side).opened_by(side.other()).at(position))
  tab.press("up")
  for width in [320, 360, 390, 703, 704, 1087, 1088, 1280] {
    tab.resize(width, 800)
    expect not tab.overflows_horizontally(css("html, .panel, .baths"))
  }
}
