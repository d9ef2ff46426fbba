import test_tabs { css }
import ../rules/helpers { moon, sun }
import ../testing/gestures { click_patch }
import ../testing/samples { draft }
import ../testing/tabs { caption, held_by, offer, on_offer, open_game, prompt, saved }

with test_tabs

test "two friends share out the six colors, and then the opener has all eight moves" {
  tab = open_game(draft.at(:start))
  expect prompt(tab) == "Moon to pick" and on_offer(tab) == "Yellow Red Blue Orange Green Purple"
  expect tab.texts(css(".order"))
    == ["Moon picks one color, Sun picks two, and Moon two more. Sun gets the last, and opens."]
  tab.click(offer(:purple))
  expect tab.texts(offer(:purple)) == ["Purple Held by Moon"] and tab.is_disabled(offer(:purple))
  expect caption(tab) == "Last pick: Moon took purple."
  tab.press_in(offer(:purple), "enter")
  click_patch(tab, "D1")
  expect saved(tab) == draft.at(:after_picks(1))
  expect tab.texts(css(".lost-cause")) == ["Every patch is in reach", "Every patch is in reach"]
  expect tab.count(css(".given-up, .reach .lost")) == 0

  tab.click(offer(:yellow))
  tab.reload()
  expect prompt(tab) == "Sun to pick" and tab.texts(css(".moving h2")) == ["Sun"]
  expect on_offer(tab) == "Red Blue Orange Green"
  expect held_by(tab, sun) == "Yellow" and held_by(tab, moon) == "Purple"

  for color in [Color.orange, :red, :blue] { tab.click(offer(color)) }
  expect caption(tab) == "Last pick: Moon took blue, and green went to Sun."
  expect held_by(tab, sun) == "Yellow Orange Green" and held_by(tab, moon) == "Red Blue Purple"
  expect prompt(tab) == "Sun to move" and tab.count(css(".offer")) == 0
  expect tab.attribute(css("[aria-current] .beads"), "aria-label") == "8 of 8 moves left"
}

test "each color on offer says what it needs from each bath, in the game's order" {
  tab = open_game(draft.in_baths([:indigo, :turmeric, :madder]).at(:start))
  expect tab.texts(css(".offer")) == [
    "Yellow waxed for indigo bare for turmeric waxed for madder",
    "Red waxed for indigo waxed for turmeric bare for madder",
    "Blue bare for indigo waxed for turmeric waxed for madder",
    "Orange waxed for indigo bare for turmeric bare for madder",
    "Green bare for indigo bare for turmeric waxed for madder",
    "Purple bare for indigo waxed for turmeric bare for madder",
  ]
}

test "a small phone shows the baths, the design and all six colors together, and none moves" {
  set_time_limit(120s)
  tab = open_game(draft.at(:start))
  tab.resize(320, 568)
  places = tab.bounding_boxes(css(".offer"))
  expect places.all(box => box.y + box.height <= 568.0 and box.height >= 44.0)
  expect tab.bounding_box(css("#cloth")).width >= 120.0
  for color in [Color.purple, :yellow, :orange, :red] {
    tab.tap(offer(color))
    moved = tab.bounding_boxes(css(".offer"))
    expect List.filled_by(6, at => (moved[at].y - places[at].y).abs()).all(by => by < 1.0)
  }

  expect saved(tab) == draft.at(:after_picks(4))
}
