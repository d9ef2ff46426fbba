import test_tabs { css }
import ../paint/patterns { look_of }
import ../rules/helpers { at }
import ../testing/eyes { distance, eye_on, pinned_on }
import ../testing/gestures { line_up }
import ../testing/samples { plain }
import ../testing/tabs { open_game }

with test_tabs

test "a pin is drawn in each patch that has been worked this round" {
  set_time_limit(120s)
  expect pinned_on(open_game(plain.at(:in_round(1, moves_made: 2))))
    == ["A1", "B1", "A2", "E4", "D5", "F5", "E6"]
}

test "a bead under the stamp has the color that the move would lead to" {
  tab = open_game(plain.at(:before_last_move(round: 3)))
  line_up(tab, "Scrape Hook H7")
  eye = eye_on(tab, "#marks")
  expect distance(eye.pixel(at("H6"), 50, 39), look_of(:blue).ground) < 90
  expect distance(eye.pixel(at("H7"), 34, 42), look_of(:green).ground) < 90
}

test "cloth that was under wax is crackled" {
  eye = eye_on(open_game(plain.at(:boiled)), "#cloth")

  // This line runs through F1, G1 and H1, which are cream.
  line = List.filled_by(280, x => 10 + x)
  expect line.any(x => distance(eye.pixel(at("F1"), x, 50), look_of(:cream).ground) > 220)
}

test "the stamps on the bench turn with the one in hand" {
  tab = open_game(plain.at(:start))
  tab.click("Reed")
  reed = css(".stamps [aria-pressed=true] rect:last-of-type")
  expect tab.attribute(reed, "x") == "1.54"
  tab.click("Turn")
  expect tab.attribute(reed, "x") == "-0.46" and tab.attribute(reed, "y") == "1.54"
}
