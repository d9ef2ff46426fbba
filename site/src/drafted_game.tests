// What the page shows of a game once its colors have been drafted.
import test_tabs { BrowserTab, css, wait }
import ./rules/helpers { moon }
import ./testing/eyes { unshaded_on }
import ./testing/gestures { line_up, play, point_at }
import ./testing/positions { Position }
import ./testing/samples { draft, plain }
import ./testing/tabs { is_at, open_game, prompt, saved, switch_to }

with test_tabs

fn out_of_reach(tab: BrowserTab) -> List<Text> { tab.texts(css(".lost-cause")) }

// The patches that a side's lens leaves unshaded.
fn lost_by(tab: BrowserTab, side: Str) -> List<Text> {
  tab.click(css("[aria-label={side}] .lost-cause"))
  unshaded_on(tab)
}

test "patches go out of reach from the first move" {
  set_time_limit(120s)
  tab = open_game(draft.at(:start_of_round(1)))
  play(tab, "Wax Flower E5")
  expect out_of_reach(tab) == ["4 patches out of reach", "Every patch is in reach"]
  expect lost_by(tab, "Sun") == ["E4", "D5", "F5", "E6"]
  expect tab.is_visible("4 patches can no longer reach any of Sun's colors.")
  play(tab, "Scrape Bud A1")
  expect out_of_reach(tab) == ["4 patches out of reach", "3 patches out of reach"]
  expect lost_by(tab, "Moon") == ["A1", "B1", "A2"]
  expect out_of_reach(open_game(draft.at(:before_bath(1))))
    == ["42 patches out of reach", "39 patches out of reach"]
}

test "the advice and the directions are for the mover's own colors" {
  tab = open_game(draft.at(:in_round(1, moves_made: 1)))
  expect tab.texts(css(".advice"))
    == ["Red, blue and purple need cream patches waxed for turmeric."]
  point_at(tab, "E4")
  expect tab.texts(css(".plans li")) == [
    "Red: scrape before madder, wax before indigo",
    "Blue: scrape before indigo",
    "Purple: scrape before madder",
    "None of Sun's colors can be reached here.",
  ]
}

test "the same cloth scores by the picks" {
  tab = open_game(draft.at(:boiled))
  expect tab.texts(css(".target .name")) == ["Yellow", "Orange", "Green", "Red", "Blue", "Purple"]
  expect tab.texts(css(".target b")) == ["2", "3", "2", "4", "2", "4"]
  expect tab.texts(css(".points")) == ["7", "10"] and prompt(tab) == "Moon wins, 10 to 7"
  other = open_game(plain.after_draft([:yellow, :purple, :red, :green, :blue]).at(:boiled))
  expect prompt(other) == "Sun wins, 11 to 6"
}

test "a move's gains and the tie-break go by the picks" {
  tab = open_game(draft.at(:before_last_move(round: 3)))
  line_up(tab, "Scrape Hook H7")
  expect tab.texts(css(".points")) == ["8", "10"] and tab.texts(css(".change")) == ["−1"]
  for line in ["Scrape Flower A1", "Dip in indigo", "Boil the cloth"] { play(tab, line) }
  expect prompt(tab) == "Moon wins by a thread"
  expect tab.is_visible("It's 10 all, but Moon has more patches in its colors: 13 to 12.")
}

test "drafted sides are never called Pure or Blend" {
  set_time_limit(120s)
  sample = each(draft, draft.against(moon, skill: :artisan))
  tab = open_game(draft.at(:start))
  positions: List<Position> = [
    :start, :after_picks(2), :start_of_round(1), :in_round(1, moves_made: 1), :before_bath(1),
    :in_round(2, moves_made: 1), :in_round(3, moves_made: 1), :before_boil, :boiled,
  ]
  for position in positions {
    switch_to(tab, sample.at(position))
    screen = tab.screen()
    expect screen.contains("Sun") and not screen.contains("Pure") and not screen.contains("Blend")
  }
}

test "someone who follows every hint drafts, plays and beats the apprentice" {
  set_time_limit(180s)
  tab = open_game(draft.against(moon).at(:start))
  while not saved(tab).game().is_boiled {
    if prompt(tab) is "Your pick" | "Your move" {
      tab.press("h")
      wait(100ms)
      tab.press("enter")
    } else if tab.count(css(".next")) > 0 {
      tab.click(css(".next"))
    }

    wait(3s)
  }

  expect prompt(tab).starts_with("You win") and is_at(tab, :boiled)
}

test "random clicking never breaks a draft" {
  set_time_limit(120s)
  open_game(draft.against(moon).at(each<Position>(:start, :after_picks(4)))).run_random_steps(40)
}
