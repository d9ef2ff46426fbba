import test_tabs { BrowserTab }
import ../rules/designs { Design }
import ../rules/helpers { at, bath_orders }
import ../testing/eyes { Eye, distance, eye_on, patches_where, shaded_distance }
import ../testing/gestures { play }
import ../testing/positions { Position }
import ../testing/samples { color_after, is_bare_for, one_of_each, plain }
import ../testing/tabs { open_game, prompt, switch_to }
import ./patterns { Pattern, look_of }

with test_tabs

// Each dye comes first, second and third in one of these.
const rotations = [bath_orders[0], bath_orders[3], bath_orders[4]]

test "after each bath, every patch shows its color and its pattern, bare or through the wax" {
  set_time_limit(120s)
  baths = each(rotations)
  (position, done) =
    each((Position.start_of_round(2), 1), (:start_of_round(3), 2), (:before_boil, 3))
  eye = eye_on(open_game(plain.in_baths(baths).at(position)), "#cloth")
  wrong = patches_where(spot => {
    not eye.sees(spot, color_after(baths[..done], spot), is_waxed: not is_bare_for(done - 1, spot))
  })

  expect wrong == []
}

test "an undyed cloth shows cream's pattern, and wax just where its design has it" {
  set_time_limit(120s)
  wax = Design.ceplok.wax()
  eye = eye_on(open_game(plain.at(:start)), "#cloth")
  expect patches_where(spot => not eye.sees(spot, :cream, is_waxed: wax[spot])) == []
}

test "each color is drawn with its pattern" {
  eye = eye_on(open_game(plain.at(:boiled)), "#cloth")
  lines = [
    (Color.cream, "B2", 27, 27),
    (:yellow, "C1", 50, 50),
    (:red, "E5", 50, 50),
    (:blue, "C4", 50, 50),
    (:orange, "F8", 50, 25),
    (:green, "H7", 25, 75),
    (:purple, "G2", 17, 36),
    (:black, "E2", 25, 25),
  ]
  for (color, name, x, y) in lines {
    pixel = eye.pixel(at(name), x, y)
    look = look_of(color)
    expect distance(pixel, look.ink) < distance(pixel, look.ground)
  }
}

fn looks_waxed(tab: BrowserTab, name: Str) -> Bool {
  eye_on(tab, "#cloth").pixel(at(name), 35, 65).b < 180
}

test "wax is drawn where it's put, and goes where it's scraped" {
  tab = open_game(plain.at(:start))
  expect looks_waxed(tab, "A2") and not looks_waxed(tab, "F5")
  play(tab, "Wax Flower E5")
  expect prompt(tab) == "Blend to move" and tab.is_disabled("Flower")
  play(tab, "Scrape Bud A1")
  expect not looks_waxed(tab, "A2") and looks_waxed(tab, "F5")
}

test "no color's pattern can be taken for another's" {
  set_time_limit(120s)
  eye = eye_on(open_game(plain.at(:before_boil)), "#cloth")
  for i, name in one_of_each {
    expect Pattern.all.filter(pattern => eye.makes_out(pattern, at(name)))
      == [look_of(Color.all[i]).pattern]
  }
}

test "the forecast shows every patch with its color and its pattern" {
  set_time_limit(120s)
  baths = each(rotations)
  eye = eye_on(open_game(plain.in_baths(baths).at(:before_bath(3))), "#forecast")
  expect patches_where(spot => not eye.sees(spot, color_after(baths, spot))) == []
}

// The color whose ground is nearest, at a place that's measured from the picture's top left corner.
fn ground_at(eye: Eye, x: Int, y: Int) -> Color? {
  pixel = eye.pixel(0, x - 50, y - 50)
  Color.all.min_by(color => shaded_distance(pixel, look_of(color).ground))
}

test "the hem takes every bath, and its border shows their order once it's boiled" {
  set_time_limit(120s)
  baths = each(bath_orders)
  tab = open_game(plain.at(:start))
  eye = eye_on(tab, "#cloth")
  stages: List<(Position, Int)> = [
    (:start, 0),
    (:before_bath(1), 0),
    (:start_of_round(2), 1),
    (:start_of_round(3), 2),
    (:before_boil, 3),
    (:boiled, 3),
  ]
  for (position, baths_done) in stages {
    switch_to(tab, plain.in_baths(baths).at(position))

    // E2 is bare for every bath, as the hem is.
    for (x, y) in [(25, 25), (975, 25), (25, 975), (975, 975)] {
      expect ground_at(eye, x, y) == color_after(baths[..baths_done], at("E2"))
    }
  }

  for i, dye in baths { expect ground_at(eye, 66 + 100 * i / 3, 32) == dye.color() }
}

test "cloth that was under wax is crackled" {
  eye = eye_on(open_game(plain.at(:boiled)), "#cloth")

  // This line runs through F1, G1 and H1, which are cream.
  line = List.filled_by(280, x => 10 + x)
  expect line.any(x => distance(eye.pixel(at("F1"), x, 50), look_of(:cream).ground) > 220)
}

// How much red, green and blue light some patches give back, along a line through each.
fn light_from(eye: Eye, names: Str) -> (Int, Int, Int) {
  pixels = names.words()
    .list()
    .flat_map(name => List.filled_by(40, i => eye.pixel(at(name), 10 + 2 * i, 50)))
  (pixels.sum(it => it.r), pixels.sum(it => it.g), pixels.sum(it => it.b))
}

test "the crackle has the dye of a bath that was kept out, and spares patches that met them all" {
  set_time_limit(120s)
  baths = each(rotations)
  tab = open_game(plain.in_baths(baths).at(:before_boil))
  eye = eye_on(tab, "#cloth")

  // All of these are bare for the last bath, so the boil changes only their crackle.
  groups = ["B5 B6 C6 B7 G2 G3", "H7 H8", "D2 E2 F2"]
  before = groups.map(names => light_from(eye, names))
  switch_to(tab, plain.in_baths(baths).at(:boiled))
  after = groups.map(names => light_from(eye, names))
  for bath in 0..2 {
    (was, now) = (before[bath], after[bath])
    kept = [F64(now.0) / F64(was.0), F64(now.1) / F64(was.1), F64(now.2) / F64(was.2)]
    expect match baths[bath] {
      :turmeric => kept[0] > kept[1] > kept[2]
      :madder => kept[0] > kept[1] and kept[1] - kept[2] < kept[0] - kept[1]
      :indigo => kept[0] < kept[1] < kept[2]
    }
  }

  expect after[2] == before[2]
}
