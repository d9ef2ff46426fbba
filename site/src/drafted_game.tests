// What the page shows of a game once its colors have been drafted.
import json
import test_tabs { BrowserTab, css, wait }
import ./rules/helpers { moon }
import ./rules/history { Computer, Setup }
import ./testing/eyes { unshaded_on }
import ./testing/gestures { line_up, play, point_at }
import ./testing/samples { drafting, friends_draft, open_draft }
import ./testing/tabs { open_saved, prompt, saved, switch_to }

with test_tabs

fn out_of_reach(tab: BrowserTab) -> List<Text> { tab.texts(css(".lost-cause")) }

// The patches that a side's lens leaves unshaded.
fn lost_by(tab: BrowserTab, side: Str) -> List<Text> {
  tab.click(css("[aria-label={side}] .lost-cause"))
  unshaded_on(tab)
}

test "patches go out of reach from the first move" {
  set_time_limit(120s)
  tab = open_draft(5)
  play(tab, "Wax Flower E5")
  expect out_of_reach(tab) == ["4 patches out of reach", "Every patch is in reach"]
  expect lost_by(tab, "Sun") == ["E4", "D5", "F5", "E6"]
  expect tab.is_visible("4 patches can no longer reach any of Sun's colors.")
  play(tab, "Scrape Bud A1")
  expect out_of_reach(tab) == ["4 patches out of reach", "3 patches out of reach"]
  expect lost_by(tab, "Moon") == ["A1", "B1", "A2"]
  expect out_of_reach(open_draft(5 + 8)) == ["42 patches out of reach", "39 patches out of reach"]
}

test "the advice and the directions are for the mover's own colors" {
  tab = open_draft(6)
  expect tab.texts(css(".advice"))
    == ["Red, blue and purple need cream patches waxed for turmeric."]
  point_at(tab, "E4")
  expect tab.texts(css(".plans li")) == [
    "Red: scrape before madder, wax before indigo",
    "Blue: scrape before indigo",
    "Purple: scrape before madder",
    "None of Sun's colors can be reached here.",
  ]
}

test "the same cloth scores by the picks" {
  tab = open_draft(27)
  expect tab.texts(css(".target .name")) == ["Yellow", "Orange", "Green", "Red", "Blue", "Purple"]
  expect tab.texts(css(".target b")) == ["2", "3", "2", "4", "2", "4"]
  expect tab.texts(css(".points")) == ["7", "10"] and prompt(tab) == "Moon wins, 10 to 7"
  other = open_saved(json.encode(drafting(27, picked: [:yellow, :purple, :red, :green, :blue])))
  expect prompt(other) == "Sun wins, 11 to 6"
}

test "a move's gains and the tie-break go by the picks" {
  tab = open_draft(24)
  line_up(tab, "Scrape Hook H7")
  expect tab.texts(css(".points")) == ["8", "10"] and tab.texts(css(".change")) == ["−1"]
  for line in ["Scrape Flower A1", "Dip in indigo", "Boil the cloth"] { play(tab, line) }
  expect prompt(tab) == "Moon wins by a thread"
  expect tab.is_visible("It's 10 all, but Moon has more patches in its colors: 13 to 12.")
}

test "drafted sides are never called Pure or Blend" {
  set_time_limit(120s)
  computer = each(none, some(Computer { side: moon, skill: :artisan }))
  tab = open_draft(0)
  for steps in [0, 2, 5, 6, 13, 15, 22, 26, 27] {
    switch_to(tab, drafting(steps, setup: Setup { ..friends_draft, computer }))
    screen = tab.screen()
    expect screen.contains("Sun") and not screen.contains("Pure") and not screen.contains("Blend")
  }
}

test "someone who follows every hint drafts, plays and beats the apprentice" {
  set_time_limit(180s)
  tab = open_draft(0, setup: Setup { kind: :drafted })
  while not saved(tab).game().is_boiled {
    if prompt(tab) is "Your pick" | "Your move" {
      tab.press("h")
      wait(100ms)
      tab.press("enter")
    } else if tab.count(css(".next")) > 0 {
      tab.click(css(".next"))
    }

    wait(3s)
  }

  expect prompt(tab).starts_with("You win") and saved(tab).steps.size == 27
}

test "random clicking never breaks a draft" {
  set_time_limit(120s)
  open_draft(each(0, 4), setup: Setup { kind: :drafted }).run_random_steps(40)
}
