import test_tabs { css, open_tab }
import ../testing/samples { draft, plain, tug }
import ../testing/tabs { open_game, prompt }
import ./swatch { shown_in }

with test_tabs

test "a newcomer gets the guide once, and then a game against the apprentice" {
  tab = open_tab("/")
  tab.click("To the cloth")
  tab.reload()
  expect not tab.is_visible("To the cloth") and prompt(tab) == "Your move"
  tab.click("How to play")
  expect tab.is_visible("To the cloth")
}

test "the guide shows all eight colors, each with its own swatch" {
  tab = open_game(plain.at(:start))
  tab.click("How to play")
  for i, names in ["Yellow Red Blue", "Orange Green Purple", "Cream Black"] {
    figures = ".guide > ul > li:nth-child({i + 1}) figure"
    expect tab.texts(css(figures)).join(" ") == names
    expect shown_in(tab, figures).join(" ") == names
  }
}

test "the guide explains both kinds of pins, and on a laptop its button covers none of the rules" {
  tab = open_game(tug.at(:start))
  tab.resize(1280, 720)
  tab.click("How to play")
  button = tab.bounding_box("To the cloth")
  expect tab.bounding_boxes(css(".guide > p")).all(box => box.y + box.height <= button.y)
  for words in [
    "Long pins hold until the next bath.",
    "Short pins in New cloth",
    "In the first two rounds they hold only against the reply",
    "In the last round they hold until the bath.",
  ] {
    expect tab.has_text(css(".guide .pins"), words)
  }
}

test "the guide explains drafting, and keeps its way out in sight" {
  tab = open_game(draft.at(:start))
  tab.resize(1280, 720)
  tab.click("How to play")
  button = tab.bounding_box("To the cloth")
  expect button.y + button.height <= 700.0
  expect tab.has_text(
    css(".guide .draft"),
    "The side that doesn't open picks one, the opener picks two, and the other picks two. The last goes to the opener.",
  )
}
