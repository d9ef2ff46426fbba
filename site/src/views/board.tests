import test_tabs { BrowserTab, css }
import ../paint/patterns { look_of }
import ../players { distance, line_up, open_game, place_in }

with test_tabs

fn is_near(tab: BrowserTab, canvas: Str, place: (F64, F64), hex: Str) -> Bool {
  distance(tab.color_at(css(canvas), place.0, place.1), hex) < 90
}

test "a pin is drawn in each patch that has been worked this round" {
  tab = open_game(2)
  pinned = ["A1", "B2", "E1", "E4", "E5"].filter(name => {
    is_near(tab, "#cloth", place_in(tab, name, across: 0.76, down: 0.31), "#4fd0c0")
  })

  expect pinned == ["A1", "E4"]
}

test "a bead under the stamp has the color that the move would lead to" {
  tab = open_game(19)
  line_up(tab, "Scrape Hook H7")
  expect is_near(tab, "#marks", place_in(tab, "H6", down: 0.39), look_of(:blue).ground)
  expect is_near(
    tab,
    "#marks",
    place_in(tab, "H7", across: 0.34, down: 0.42),
    look_of(:green).ground,
  )
}

test "cloth that was under wax is crackled" {
  tab = open_game(22)
  (x, y) = place_in(tab, "F1", across: 0.1)
  pixels_across = List.filled_by(200, i => F64(i))
  expect pixels_across.any(
    across => distance(tab.color_at(css("#cloth"), x + across, y), look_of(:cream).ground) > 220
  )
}

test "the stamps on the bench turn with the one in hand" {
  tab = open_game(0)
  tab.click("Reed")
  reed = css(".stamps [aria-pressed=true] rect:last-of-type")
  expect tab.attribute(reed, "x") == "1.54"
  tab.click("Turn")
  expect tab.attribute(reed, "x") == "-0.46" and tab.attribute(reed, "y") == "1.54"
}
