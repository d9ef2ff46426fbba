import test_tabs { BrowserTab, css }
import ../rules/history { Setup }
import ../testing/samples { friends_draft, open_draft, open_game, tugged }
import ../testing/tabs { switch_to }

with test_tabs

fn house_rule(tab: BrowserTab) -> Text { tab.texts(css(".house-rule")).join("") }

test "a game says that its pins are short, and how long they hold in each round" {
  set_time_limit(120s)
  tab = open_game(3)
  expect house_rule(tab) == ""
  lines = [
    (0, "Short pins hold only against the reply"),
    (14, "Short pins hold only against the reply"),
    (16, "Short pins now hold until the bath"),
    (22, "Short pins"),
  ]
  for (steps, line) in lines {
    switch_to(tab, tugged(steps))
    expect house_rule(tab) == line
  }
}

test "a small phone shows that the pins are short, and still has room for a whole draft" {
  tab = open_draft(0, setup: Setup { ..friends_draft, pins: :short })
  tab.resize(320, 568)
  expect house_rule(tab).starts_with("Short pins")
  expect tab.bounding_boxes(css(".house-rule, .offer")).all(box => box.y + box.height <= 568.0)
  expect not tab.overflows_horizontally(css("html"))
  line = tab.bounding_box(css(".house-rule"))
  expect not tab.bounding_boxes(css(".menu button, .baths")).any(box => box.overlaps(line))
}
