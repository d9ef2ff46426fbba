import test_tabs { css }
import ../rules/helpers { at, bath_orders }
import ../testing/eyes { Eye, distance, eye_on, patches_where, unshaded_on }
import ../testing/gestures { line_up }
import ../testing/numerals { number_on }
import ../testing/samples { color_after, is_bare_for, lopsided, one_of_each, plain }
import ../testing/tabs { open_game, saved, switch_to }
import ./patterns { look_of }

with test_tabs

test "the boiled cloth has each largest area marked, and no other" {
  eye = eye_on(open_game(plain.at(:boiled)), "#marks")
  marked = ["A2", "C2", "B4", "C4", "E8", "G3", "H6", "I8"].filter(
    name => eye.pixel(at(name), 50, 99).a > 200
  )

  // H6 is marked along its lower edge only, which is the top of the green area.
  expect marked == ["A2", "B4", "C4", "E8", "H6"]
}

// Every number in the middle of a patch, with that patch's color.
fn badges(eye: Eye, picture: [Color]) -> List<Text> {
  grid.spots.filter_map(spot => "{picture[spot].name} {try number_on(eye, spot)}").sorted()
}

test "the boiled cloth has each largest area's size painted on it" {
  set_time_limit(120s)
  picture = grid.spots.map(spot => color_after(bath_orders[0], spot))
  expect badges(eye_on(open_game(plain.at(:boiled)), "#marks"), picture)
    == ["blue 2", "green 2", "orange 3", "purple 4", "red 4", "yellow 2"]
}

test "a size may have two digits, and a color that's missing has none" {
  set_time_limit(120s)
  tab = open_game(lopsided.at(:boiled))
  expect tab.texts(css(".target b")) == ["4", "9", "0", "0", "10", "1"]
  picture = saved(tab).game().forecast()
  eye = eye_on(tab, "#marks")
  expect badges(eye, picture) == ["green 10", "red 9", "yellow 4"]
  lone = score.tally(picture).largest_area(:purple)[0]
  expect number_on(eye, lone, shift: 44) == 1
}

test "a one-patch area's badge leaves its pattern in sight" {
  set_time_limit(120s)
  tab = open_game(lopsided.at(:boiled))
  lone = score.tally(saved(tab).game().forecast()).largest_area(:purple)[0]
  marks = eye_on(tab, "#marks")

  // These are every tenth unit of the patch, inside its outline.
  places = List.filled_by(64, at => (15 + at % 8 * 10, 15 + at / 8 * 10))
  covered = places.filter(((x, y)) => marks.pixel(lone, x, y).a > 0)
  expect covered.size <= 4 and covered.all(((x, y)) => x > 70 and y < 30)
  expect eye_on(tab, "#cloth").makes_out(:petals, lone)
}

test "a color's lens numbers each patch with the waxings and scrapings that it would take" {
  set_time_limit(120s)
  tab = open_game(plain.at(:in_round(1, moves_made: 1)))
  tab.click(css(".target", showing: "Red"))
  eye = eye_on(tab, "#marks")

  // A1 is waxed and D1 is bare. E4 has just been waxed.
  expect ["A1", "D1", "E4"].map(name => number_on(eye, at(name)) else 0) == [2, 3, 2]
  tab.click(css(".target", showing: "Yellow"))
  expect ["A1", "D1", "E4"].map(name => number_on(eye, at(name)) else 0) == [2, 1, 0]
}

test "before the last bath, a color's lens leaves just the patches that met the right two" {
  set_time_limit(120s)
  tab = open_game(plain.in_baths([:indigo, :turmeric, :madder]).at(:start_of_round(3)))
  tab.click(css(".target", showing: "Purple"))
  expect unshaded_on(tab)
    == patches_where(spot => is_bare_for(0, spot) and not is_bare_for(1, spot))
}

test "the stamp lights the patches that it would change, and dims the rest of its shape" {
  set_time_limit(120s)
  tab = open_game(plain.at(:start))
  tab.click("Turn")
  line_up(tab, "Wax Hook E3")
  eye = eye_on(tab, "#marks")
  pixels = grid.spots.map(spot => eye.pixel(spot, 20, 80))
  expect patches_where(spot => pixels[spot].a > 50 and pixels[spot].r > 200) == ["E3", "D4"]
  expect patches_where(spot => pixels[spot].a > 50 and pixels[spot].r < 50) == ["D3", "F3"]
}

test "a bead under the stamp has the color that the move would lead to" {
  tab = open_game(plain.at(:before_last_move(round: 3)))
  line_up(tab, "Scrape Hook H7")
  eye = eye_on(tab, "#marks")
  expect distance(eye.pixel(at("H6"), 50, 39), look_of(:blue).ground) < 90
  expect distance(eye.pixel(at("H7"), 34, 42), look_of(:green).ground) < 90
}

test "a bead has the color and the pattern of the target that its patch is heading for" {
  set_time_limit(120s)
  tab = open_game(plain.at(:before_bath(3)))
  beads = eye_on(tab, "#marks", scale: 0.64)
  for i in 1..=6 {
    tab.click(css(".target", showing: Color.all[i].label))
    expect beads.sees(at(one_of_each[i]), Color.all[i])
  }

  tab.click("Show all")
  switch_to(tab, plain.at(:before_last_move(round: 3)))
  line_up(tab, "Scrape Hook H7")
  expect beads.sees(at("H6"), :blue) and beads.sees(at("H7"), :green)
}
