import test_tabs { BrowserTab, css }
import ../players { open_game, point_at }

with test_tabs

fn reachable(tab: BrowserTab) -> Text { tab.texts(css(".reach li:not(.lost)")).join(" ") }

test "a patch's card gives its record, and the way to each of the mover's colors" {
  tab = open_game(9)
  point_at(tab, "B2")
  expect tab.texts(css(".patch h2, .patch .state")) == ["Patch B2", "Cream, under wax"]
  expect tab.texts(css(".record li")) == ["Turmeric kept out", "Madder to come", "Indigo to come"]
  expect reachable(tab) == "Cream Red Blue Purple"
  expect tab.texts(css(".plans li"))
    == ["Red: scrape now, wax before indigo", "Blue: scrape before indigo"]
}

test "a pin closes off the colors that the next bath decides" {
  tab = open_game(10)
  point_at(tab, "H7")
  expect tab.texts(css(".patch .state")) == ["Yellow, under wax, pinned"]
  expect reachable(tab) == "Yellow Green"
  expect tab.texts(css(".plans li")) == ["Green: scrape before indigo"]
}

test "scraping leaves the dye in, and a patch is given up only when it's lost" {
  tab = open_game(20)
  point_at(tab, "H7")
  expect tab.texts(css(".patch .state")) == ["Yellow, bare, pinned"]
  expect tab.texts(css(".record li")) == ["Turmeric taken", "Madder kept out", "Indigo to come"]
  expect reachable(tab) == "Green"
  expect tab.texts(css(".given-up")) == ["None of Pure's colors can be reached here."]
}
