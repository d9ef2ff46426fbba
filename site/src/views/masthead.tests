import test_tabs { BrowserTab, css }
import ../testing/positions { Position }
import ../testing/samples { drafted_tug, plain, tug }
import ../testing/tabs { open_game, switch_to }

with test_tabs

fn house_rule(tab: BrowserTab) -> Text { tab.texts(css(".house-rule")).join("") }

test "a game says that its pins are short, and how long they hold in each round" {
  set_time_limit(120s)
  tab = open_game(plain.at(:in_round(1, moves_made: 3)))
  expect house_rule(tab) == ""
  lines: List<(Position, Text)> = [
    (:start, "Short pins hold only against the reply"),
    (:before_last_move(round: 2), "Short pins hold only against the reply"),
    (:start_of_round(3), "Short pins now hold until the bath"),
    (:boiled, "Short pins"),
  ]
  for (position, line) in lines {
    switch_to(tab, tug.at(position))
    expect house_rule(tab) == line
  }
}

test "a small phone shows that the pins are short, and still has room for a whole draft" {
  tab = open_game(drafted_tug.at(:start))
  tab.resize(320, 568)
  expect house_rule(tab).starts_with("Short pins")
  expect tab.bounding_boxes(css(".house-rule, .offer")).all(box => box.y + box.height <= 568.0)
  expect not tab.overflows_horizontally(css("html"))
  line = tab.bounding_box(css(".house-rule"))
  expect not tab.bounding_boxes(css(".menu button, .baths")).any(box => box.overlaps(line))
}
