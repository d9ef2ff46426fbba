import test_tabs { BrowserTab, css }
import ../rules/helpers { at, bath_orders }
import ../testing/gestures { point_at }
import ../testing/positions { Position }
import ../testing/samples { color_after, draft, drafted_tug, is_bare_for, one_of_each, plain, tug }
import ../testing/tabs { offer, open_game, switch_to }

with test_tabs

fn reachable(tab: BrowserTab) -> Text { tab.texts(css(".reach li:not(.lost)")).join(" ") }

test "a patch's card gives its record, and the way to each of the mover's colors" {
  tab = open_game(plain.at(:start_of_round(2)))
  point_at(tab, "B2")
  expect tab.texts(css(".patch h2, .patch .state")) == ["Patch B2", "Cream, under wax"]
  expect tab.texts(css(".record li")) == ["Turmeric kept out", "Madder to come", "Indigo to come"]
  expect reachable(tab) == "Cream Red Blue Purple"
  expect tab.texts(css(".plans li"))
    == ["Red: scrape now, wax before indigo", "Blue: scrape before indigo"]
}

test "the row of colors has a heading, and shows those that are lost at full size, marked as lost" {
  tab = open_game(plain.at(:start_of_round(2)))
  point_at(tab, "B2")
  expect tab.texts(css(".patch h3")) == ["Colors that it can still reach"]
  expect tab.texts(css(".reach li"))
    == ["Cream", "Yellow lost", "Red", "Blue", "Orange lost", "Green lost", "Purple", "Black lost"]
  expect tab.bounding_boxes(css(".reach .swatch")).all(box => box.width >= 28.0)
  expect tab.bounding_boxes(css(".lost small svg")).size == 4
}

test "a pin closes off the colors that the next bath decides" {
  tab = open_game(plain.at(:in_round(2, moves_made: 1)))
  point_at(tab, "H7")
  expect tab.texts(css(".patch .state")) == ["Yellow, under wax, pinned"]
  expect reachable(tab) == "Yellow Green"
  expect tab.texts(css(".plans li")) == ["Green: scrape before indigo"]
}

test "a short pin closes off no color, but what it needs has to wait" {
  tab = open_game(tug.at(:in_round(1, moves_made: 1)))
  point_at(tab, "E4")
  expect tab.texts(css(".patch .state")) == ["Cream, under wax, pinned"]
  expect tab.count(css(".reach .lost")) == 0
  expect tab.texts(css(".plans li")) == [
    "Orange: scrape before turmeric, wax before indigo",
    "Green: scrape before turmeric, wax before madder, scrape before indigo",
    "Purple: scrape before madder",
  ]
}

test "during a draft the directions name the first bath, and after it they say now" {
  tab = open_game(each(draft, drafted_tug).at(:after_picks(1)))
  tab.click(offer(:yellow))
  expect tab.texts(css(".patch h2, .plans li"))
    == ["Patch E5", "Yellow: scrape before turmeric, wax before madder"]
  for color in [Color.orange, :red, :blue] { tab.click(offer(color)) }
  expect tab.texts(css(".plans li"))[0] == "Yellow: scrape now, wax before madder"
}

test "after a draft the directions are for the mover's own colors" {
  tab = open_game(draft.at(:in_round(1, moves_made: 1)))
  point_at(tab, "E4")
  expect tab.texts(css(".plans li")) == [
    "Red: scrape before madder, wax before indigo",
    "Blue: scrape before indigo",
    "Purple: scrape before madder",
    "None of Sun's colors can be reached here.",
  ]
}

test "scraping leaves the dye in, and a patch is given up only when it's lost" {
  tab = open_game(plain.at(:before_bath(3)))
  point_at(tab, "H7")
  expect tab.texts(css(".patch .state")) == ["Yellow, bare, pinned"]
  expect tab.texts(css(".record li")) == ["Turmeric taken", "Madder kept out", "Indigo to come"]
  expect reachable(tab) == "Green"
  expect tab.texts(css(".given-up")) == ["None of Pure's colors can be reached here."]
}

// What the card should say of one bath, and the class that styles it.
fn fate_of(spot: Spot, bath: Int, baths_done: Int) -> (Str, Str) {
  if bath >= baths_done { return ("to come", "to_come") }
  if is_bare_for(bath, spot) { ("taken", "taken") } else { ("kept out", "resisted") }
}

test "a patch's record and futures follow the baths that it met bare, in every order" {
  set_time_limit(120s)
  baths = each(bath_orders)
  tab = open_game(plain.at(:start))
  stages: List<(Position, Int)> = [
    (:start, 0),
    (:start_of_round(2), 1),
    (:start_of_round(3), 2),
    (:before_boil, 3),
    (:boiled, 3),
  ]
  for (position, baths_done) in stages {
    switch_to(tab, plain.in_baths(baths).at(position))
    for name in one_of_each {
      point_at(tab, name)
      now = color_after(baths[..baths_done], at(name))
      expect tab.texts(css(".patch h2")) == ["Patch {name}"]
      expect tab.texts(css(".patch .state"))[0].cut(',').0 == now.label
      for bath, dye in baths {
        (words, class) = fate_of(at(name), bath, baths_done)
        expect tab.texts(css(".record li:nth-child({bath + 1}).{class}")) == ["{dye.label} {words}"]
      }

      futures =
        Color.all.filter(color => baths[..baths_done].all(dye => color.has(dye) == now.has(dye)))
      expect reachable(tab)
        == if baths_done == 3 { "" } else { futures.map(color => color.label).join(" ") }
    }
  }
}

test "the directions name the baths in the order that they come" {
  tab = open_game(plain.in_baths([:indigo, :turmeric, :madder]).at(:start))
  point_at(tab, "D1")
  expect tab.texts(css(".plans li")) == [
    "Yellow: wax now, scrape before turmeric, wax before madder",
    "Red: wax now, scrape before madder",
    "Blue: wax before turmeric",
  ]
}
