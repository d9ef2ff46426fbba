import test_tabs { BrowserTab, css }
import ../rules/helpers { at }
import ../testing/eyes { eye_on, unshaded_on }
import ../testing/gestures { play }
import ../testing/samples { draft, plain, tug }
import ../testing/tabs { caption, open_game, prompt }

with test_tabs

fn is_shaded(tab: BrowserTab, name: Str) -> Bool { eye_on(tab, "#marks").sees_shade(at(name)) }

test "choosing a color shades the patches that can't reach it, until it's chosen again" {
  tab = open_game(plain.at(:start_of_round(3)))
  tab.click(css(".target", showing: "Green"))
  expect caption(tab).starts_with("9 patches can still end green.")
  expect is_shaded(tab, "B1") and not is_shaded(tab, "A1")
  tab.click(css(".target", showing: "Green"))
  expect not is_shaded(tab, "B1")
}

test "after the last bath a lens shows what ended in its color, and the boil puts it away" {
  set_time_limit(120s)
  tab = open_game(tug.at(:before_boil))
  tab.click(css(".target", showing: "Red"))
  expect caption(tab) == "4 patches ended red." and tab.is_visible("Show all")
  expect unshaded_on(tab) == ["D5", "E5", "F5", "H6"]
  play(tab, "Boil the cloth")
  expect unshaded_on(tab).size == 81 and not tab.is_visible("Show all")
  expect prompt(tab) == "Pure wins, 9 to 6"
}

test "the computer's card counts what it has given up, and shows where" {
  tab = open_game(plain.against(:diamond).at(:start_of_round(3)))
  expect tab.texts(css(".lost-cause")) == ["30 patches out of reach", "Has given up on 31 patches"]
  tab.click("Has given up on 31 patches")
  expect caption(tab) == "31 patches can no longer reach any of Blend's colors."
  expect is_shaded(tab, "A1") and not is_shaded(tab, "B2")
  tab.click("Show all")
  expect not is_shaded(tab, "A1")
}

fn out_of_reach(tab: BrowserTab) -> List<Text> { tab.texts(css(".lost-cause")) }

// The patches that a side's lens leaves unshaded.
fn lost_by(tab: BrowserTab, side: Str) -> List<Text> {
  tab.click(css("[aria-label={side}] .lost-cause"))
  unshaded_on(tab)
}

test "after a draft, patches go out of reach from the first move" {
  set_time_limit(120s)
  tab = open_game(draft.at(:start_of_round(1)))
  play(tab, "Wax Flower E5")
  expect out_of_reach(tab) == ["4 patches out of reach", "Every patch is in reach"]
  expect lost_by(tab, "Sun") == ["E4", "D5", "F5", "E6"]
  expect tab.is_visible("4 patches can no longer reach any of Sun's colors.")
  play(tab, "Scrape Bud A1")
  expect out_of_reach(tab) == ["4 patches out of reach", "3 patches out of reach"]
  expect lost_by(tab, "Moon") == ["A1", "B1", "A2"]
  expect out_of_reach(open_game(draft.at(:before_bath(1))))
    == ["42 patches out of reach", "39 patches out of reach"]
}
