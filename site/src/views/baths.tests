import test_tabs { css, wait }
import ../rules/advice { fixed_advice }
import ../rules/helpers { at, bath_orders }
import ../testing/eyes { distance, eye_on }
import ../testing/samples { plain }
import ../testing/tabs { open_game, prompt, switch_to }

with test_tabs

test "the page announces each bath in the game's order, and dips the cloth in that dye" {
  set_time_limit(120s)
  baths = each(bath_orders)
  tab = open_game(plain.at(:start))
  for round, dye in baths {
    ground = look_of(dye.color()).ground
    switch_to(tab, plain.in_baths(baths).at(:start_of_round(round + 1)))
    expect tab.texts(css(".baths b")) == baths.map(bath => Text(bath.label)) + ["Boil"]
    expect tab.texts(css(".baths [aria-current] b")) == [dye.label]
    expect tab.attribute(css(".baths [aria-current] ellipse:last-of-type"), "fill") == ground
    expect tab.count(css(".baths .done")) == round
    expect tab.texts(css(".advice")) == [fixed_advice(:circle, baths, round)]

    switch_to(tab, plain.in_baths(baths).at(:before_bath(round + 1)))
    expect prompt(tab) == "Time for the {dye.name} bath"
    tab.click("Dip in {dye.name}")
    wait(1300ms)
    expect prompt(tab) == "In the {dye.name} bath…"
    liquid = eye_on(tab, "#marks").pixel(at("A2"), 50, 50)
    expect baths.min_by(bath => distance(liquid, look_of(bath.color()).ground)) == dye
    wait(2s)
  }
}

test "the beads show whose each move is, whichever side opens" {
  tab = open_game(plain.opened_by(:diamond).at(:start))
  expect tab.count(css(".beads .diamond:nth-child(odd)")) == 9
  expect tab.count(css(".beads .circle:nth-child(even)")) == 9
  expect prompt(tab) == "Blend to move" and tab.texts(css(".moving h2")) == ["Blend"]
}

test "the beads count down the moves before each bath" {
  tab = open_game(plain.at(:in_round(2, moves_made: 2)))
  expect tab.texts(css(".baths [aria-current] b")) == ["Madder"]
  expect tab.count(css(".beads i")) == 18 and tab.count(css(".beads .spent")) == 10
  expect tab.attribute(css("[aria-current] .beads"), "aria-label") == "4 of 6 moves left"
}
