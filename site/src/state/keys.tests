import json
import test_tabs { BrowserTab, wait }
import ../rules/game { Move }
import ../rules/helpers { at }
import ../rules/history { History, Setup }
import ../testing/eyes { colors_on }
import ../testing/samples { against, drafting, friends_draft, open_draft, open_game, tugged }
import ../testing/tabs { open_saved, prompt, saved, switch_to }

with test_tabs

fn type_keys(tab: BrowserTab, keys: Str) {
  for key in keys.words() { tab.press(key) }
}

test "a move can be made by keys alone, and Next passes over a used stamp" {
  tab = open_game(5)
  type_keys(tab, "s n n n t up up up up enter")
  expect saved(tab).steps[5..]
    == [:press(Move { tool: :scrape, motif: :hook, turns: 1, spot: at("E2") })]
  type_keys(tab, "u")
  expect saved(tab).steps.size == 5
}

test "Enter presses a hint, dips the cloth, and presses again in the next round" {
  tab = open_game(7)
  type_keys(tab, "h")
  wait(1s)
  type_keys(tab, "enter enter")
  expect prompt(tab) == "In the turmeric bath…"
  wait(3s)
  type_keys(tab, "h")
  wait(1s)
  type_keys(tab, "enter")
  expect saved(tab).steps.size == 10
}

test "Space that's held down for a round's last move doesn't dip the cloth too" {
  tab = open_game(7)
  type_keys(tab, "h")
  wait(1s)
  tab.key_down("space")
  tab.key_repeat("space")
  tab.key_up("space")
  wait(3s)
  expect saved(tab).steps.size == 8 and tab.is_enabled("Undo")
  type_keys(tab, "space")
  expect prompt(tab) == "In the turmeric bath…"
}

test "Enter presses a stamp that was aimed during the computer's turn" {
  tab = open_game(8, setup: against(:pure))
  type_keys(tab, "enter")
  wait(3s)
  expect prompt(tab) == "The apprentice's move"
  type_keys(tab, "up up up up up")
  wait(3s)
  type_keys(tab, "enter")
  expect saved(tab).steps.size == 11
}

test "Escape lifts the stamp, so that the forecast is of the cloth as it is" {
  set_time_limit(120s)
  tab = open_game(18)
  forecast = colors_on(tab, "#forecast")
  type_keys(tab, "up")
  expect colors_on(tab, "#forecast") != forecast
  type_keys(tab, "escape")
  expect colors_on(tab, "#forecast") == forecast
}

test "the keys do nothing behind a dialog" {
  tab = open_game(5)
  tab.click("New cloth")
  type_keys(tab, "u")
  expect saved(tab).steps.size == 5
}

test "U takes back one move however long it's held, and another when it's pressed again" {
  steps = drafting(5).steps + tugged(7).steps
  tab = open_saved(json.encode(History { setup: Setup { ..friends_draft, pins: :short }, steps }))
  tab.key_down("u")
  for _ in 0..10 {
    wait(200ms)
    tab.key_repeat("u")
  }

  tab.key_up("u")
  expect prompt(tab) == "Sun to move" and saved(tab).steps == steps[..11]
  tab.press("u")
  expect prompt(tab) == "Moon to move" and saved(tab).steps == steps[..10]
}

test "a held arrow key carries the stamp across the cloth" {
  tab = open_game(0)
  tab.key_down("right")
  for _ in 0..4 { tab.key_repeat("right") }
  tab.key_up("right")
  expect tab.is_visible("Wax at I5")
}

test "whichever key is held, at any stage of a game, it changes the game once at most" {
  set_time_limit(240s)

  // In the draft, in a round, before its last move, before a bath and before the boil.
  steps = each(3, 8, 12, 13, 26)
  tab = open_draft(steps)
  tab.set_reduced_motion(true)
  for key in ["enter", "space", "left"].map(key => Text(key)) + commands.map(it => Text(it.keys)) {
    switch_to(tab, drafting(steps))
    tab.press("up")
    var seen = Set.of([saved(tab).steps])
    tab.key_down(key)
    for _ in 0..2 {
      seen.add(saved(tab).steps)
      tab.key_repeat(key)
    }

    tab.key_up(key)
    seen.add(saved(tab).steps)
    expect seen.size <= 2
  }
}
