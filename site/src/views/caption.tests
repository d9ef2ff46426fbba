import test_tabs { BrowserTab, css }
import ../rules/helpers { at }
import ../testing/eyes { eye_on }
import ../testing/samples { plain }
import ../testing/tabs { caption, open_game }

with test_tabs

fn is_shaded(tab: BrowserTab, name: Str) -> Bool { eye_on(tab, "#marks").sees_shade(at(name)) }

test "the last move is told with the patches that it really changed" {
  expect caption(open_game(plain.at(:in_round(1, moves_made: 1))))
    == "Last move: Pure waxed 4 patches with the flower at E5."
  expect caption(open_game(plain.against(:blend).at(:in_round(1, moves_made: 2))))
    == "Last move: the apprentice scraped 3 patches with the bud at A1."
}

test "choosing a color shades the patches that can't reach it, until it's chosen again" {
  tab = open_game(plain.at(:start_of_round(3)))
  tab.click(css(".target", showing: "Green"))
  expect caption(tab).starts_with("9 patches can still end green.")
  expect is_shaded(tab, "B1") and not is_shaded(tab, "A1")
  tab.click(css(".target", showing: "Green"))
  expect not is_shaded(tab, "B1")
}

test "the computer's card counts what it has given up, and shows where" {
  tab = open_game(plain.against(:blend).at(:start_of_round(3)))
  expect tab.texts(css(".lost-cause")) == ["30 patches out of reach", "Has given up on 31 patches"]
  tab.click("Has given up on 31 patches")
  expect caption(tab) == "31 patches can no longer reach any of Blend's colors."
  expect is_shaded(tab, "A1") and not is_shaded(tab, "B2")
  tab.click("Show all")
  expect not is_shaded(tab, "A1")
}
