import test_tabs { css, open_tab, wait }
import ./rules/helpers { moon }
import ./testing/eyes { colors_on }
import ./testing/gestures { click_patch, play, point_at, states_of }
import ./testing/positions { Position }
import ./testing/samples { Sample, draft, finished_cloth, plain, tug }
import ./testing/tabs { caption, is_at, open_game, prompt, saved, switch_to }

with test_tabs

test "a first visit plays as the opening in README.md does" {
  tab = open_tab("/")
  tab.click("To the cloth")
  click_patch(tab, "E5")
  expect caption(tab) == "Last move: you waxed 4 patches with the flower at E5."
  wait(2s)
  expect caption(tab) == "Last move: the apprentice scraped 5 patches with the boat at H5."
  point_at(tab, "E4")
  expect tab.texts(css(".reach .lost")).has("Yellow lost")
  expect tab.texts(css(".plans li")).has("Blue: scrape before indigo")
  tab.click("Bird")
  click_patch(tab, "B3")
  expect caption(tab) == "Last move: you waxed 2 patches with the bird at B3."
}

test "a whole game by mouse ends with the cloth that was worked out for it" {
  set_time_limit(120s)
  tab = open_game(plain.at(:start))
  for line in plain.lines { play(tab, line) }
  expect colors_on(tab, "#cloth") == finished_cloth
}

test "a whole tug of war by mouse ends as it was worked out" {
  set_time_limit(120s)
  tab = open_game(tug.at(:start))
  for line in tug.lines { play(tab, line) }
  expect prompt(tab) == "Pure wins, 9 to 6"
  expect tab.texts(css(".target .name")) == ["Yellow", "Red", "Blue", "Orange", "Green", "Purple"]
  expect tab.texts(css(".target b")) == ["3", "3", "3", "2", "1", "3"]
  expect states_of(tab, ["D5", "E6", "H8"]) == ["Red", "Orange", "Black"]
}

test "someone who follows every hint beats the apprentice" {
  set_time_limit(180s)
  tab = open_game(plain.against(:diamond).at(:start))
  for moves in [4, 3, 2] {
    for _ in 0..moves {
      tab.click("Hint")
      wait(100ms)
      tab.click(css(".confirm"))
      wait(2s)
    }

    tab.click(css(".next"))
    wait(3s)
  }

  tab.click("Boil the cloth")
  wait(3s)
  expect prompt(tab).starts_with("You win") and is_at(tab, :boiled)
}

test "someone who follows every hint drafts, plays and beats the apprentice" {
  set_time_limit(180s)
  tab = open_game(draft.against(moon).at(:start))
  while not saved(tab).game().is_boiled {
    if prompt(tab) is "Your pick" | "Your move" {
      tab.press("h")
      wait(100ms)
      tab.press("enter")
    } else if tab.count(css(".next")) > 0 {
      tab.click(css(".next"))
    }

    wait(3s)
  }

  expect prompt(tab).starts_with("You win") and is_at(tab, :boiled)
}

test "drafted sides are never called Pure or Blend" {
  set_time_limit(120s)
  sample = each(draft, draft.against(moon, skill: :artisan))
  tab = open_game(draft.at(:start))
  positions: List<Position> = [
    :start, :after_picks(2), :start_of_round(1), :in_round(1, moves_made: 1), :before_bath(1),
    :in_round(2, moves_made: 1), :in_round(3, moves_made: 1), :before_boil, :boiled,
  ]
  for position in positions {
    switch_to(tab, sample.at(position))
    screen = tab.screen()
    expect screen.contains("Sun") and not screen.contains("Pure") and not screen.contains("Blend")
  }
}

test "random clicking never breaks the page, in a draft or a round" {
  set_time_limit(120s)
  (sample, position) = each<(Sample, Position)>(
    (plain, :start),
    (plain, :before_last_move(round: 3)),
    (draft, :start),
    (draft, :after_picks(4)),
  )

  open_game(sample.against(:diamond).at(position)).run_random_steps(40)
}
