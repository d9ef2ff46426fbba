import test_tabs { css }
import ../eyes { eye_on, patches_where }
import ../players {
  color_after, is_bare_for, line_up, one_of_each, open_game, skip_to, steps_through,
}
import ../rules/designs { Design }
import ../rules/helpers { at, bath_orders }
import ../rules/history { Setup }
import ./patterns { Pattern, look_of }

with test_tabs

// Each dye comes first, second and third in one of these.
const rotations = [bath_orders[0], bath_orders[3], bath_orders[4]]

test "after each bath, every patch shows its color and its pattern, bare or through the wax" {
  set_time_limit(120s)
  baths = each(rotations)
  done = each(1..=3)
  eye = eye_on(open_game(steps_through[done], setup: Setup { baths, computer: none }), "#cloth")
  wrong = patches_where(spot => {
    not eye.sees(spot, color_after(baths[..done], spot), is_waxed: not is_bare_for(done - 1, spot))
  })

  expect wrong == []
}

test "an undyed cloth shows cream's pattern, and wax just where its design has it" {
  set_time_limit(120s)
  wax = Design.ceplok.wax()
  eye = eye_on(open_game(0), "#cloth")
  expect patches_where(spot => not eye.sees(spot, :cream, is_waxed: wax[spot])) == []
}

test "no color's pattern can be taken for another's" {
  set_time_limit(120s)
  eye = eye_on(open_game(21), "#cloth")
  for i, name in one_of_each {
    expect Pattern.all.filter(pattern => eye.makes_out(pattern, at(name)))
      == [look_of(Color.all[i]).pattern]
  }
}

test "a bead has the color and the pattern of the target that its patch is heading for" {
  set_time_limit(120s)
  tab = open_game(20)
  beads = eye_on(tab, "#marks", scale: 0.64)
  for i in 1..=6 {
    tab.click(css(".target", showing: Color.all[i].label))
    expect beads.sees(at(one_of_each[i]), Color.all[i])
  }

  tab.click("Show all")
  skip_to(tab, 19, bath_orders[0])
  line_up(tab, "Scrape Hook H7")
  expect beads.sees(at("H6"), :blue) and beads.sees(at("H7"), :green)
}

test "the forecast shows every patch with its color and its pattern" {
  set_time_limit(120s)
  baths = each(rotations)
  eye = eye_on(open_game(20, setup: Setup { baths, computer: none }), "#forecast")
  expect patches_where(spot => not eye.sees(spot, color_after(baths, spot))) == []
}
