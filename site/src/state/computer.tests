import test_tabs { BrowserTab, css, open_tab, wait }
import ../rules/helpers { moon, sun }
import ../testing/gestures { click_patch, play }
import ../testing/samples { draft, plain, tug }
import ../testing/tabs { held_by, is_at, offer, on_offer, open_game, prompt, saved }

with test_tabs

test "the computer answers a move, and the cloth takes no click meanwhile" {
  tab = open_game(plain.against(:diamond).at(:start))
  expect prompt(tab) == "Your move"
  play(tab, "Wax Flower E5")
  expect prompt(tab) == "The apprentice's move" and tab.is_disabled("Hint")
  click_patch(tab, "D1")
  expect is_at(tab, :in_round(1, moves_made: 1))
  wait(2s)
  expect prompt(tab) == "Your move" and is_at(tab, :in_round(1, moves_made: 2))
}

test "the page makes the move that the search chooses, at the level that was set" {
  set_time_limit(120s)
  level = each(Skill.all)
  sample = plain.in_baths([:madder, :indigo, :turmeric]).against(:diamond, skill: level, seed: 3)
  before = sample.at(:in_round(1, moves_made: 3))
  moves = Skill.all.filter_map(
    skill => opponent.choose_move(before.game(), skill, before.seed_for_next_move())
  )

  // Each level would make a different move here.
  expect moves[0] != moves[1] and moves[1] != moves[2] and moves[0] != moves[2]
  tab = open_game(before)
  wait(3s)
  expect saved(tab).steps == before.steps + [:press(moves[Int(level)])]
}

test "Undo stops a move that the computer was about to make" {
  tab = open_game(plain.against(:diamond).at(:start))
  expect tab.is_disabled("Undo")
  play(tab, "Wax Flower E5")
  wait(1s)
  tab.click("Undo")
  wait(5s)
  expect prompt(tab) == "Your move" and saved(tab).steps.is_empty()
}

test "with the game open in three tabs, the computer still moves once" {
  tabs = [open_game(plain.against(:circle).at(:start)), open_tab("/"), open_tab("/")]
  wait(5s)
  expect is_at(tabs[0], :in_round(1, moves_made: 1))
  expect tabs.all(tab => prompt(tab) == "Your move")
}

test "the computer picks up its turn after a reload" {
  tab = open_game(plain.against(:diamond).at(:in_round(1, moves_made: 1)))
  wait(1s)
  tab.reload()
  wait(2s)
  expect is_at(tab, :in_round(1, moves_made: 2))
}

test "the computer and Hint both go back for patches whose short pins have come out" {
  set_time_limit(120s)
  is_hint = each(false, true)
  sample = if is_hint { tug } else { tug.against(:diamond, skill: :master) }
  before = sample.at(:in_round(2, moves_made: 3))
  move = opponent.choose_move(before.game(), :master, 0) else panic("it's Blend's move")

  // An earlier move of this round changed one of its patches, which a long pin would still hold.
  worked = tug.at(:in_round(2, moves_made: 1)).latest_change()
  expect before.game().changed_by(move).any(spot => worked.has(spot))

  tab = open_game(before)
  if is_hint { tab.click("Hint") }
  wait(3s)
  if is_hint { tab.click(css(".confirm")) }
  expect saved(tab).steps == before.steps + [:press(move)]
}

// A person has Sun, and opens.
const against_master = draft.against(moon, skill: :master)

fn pick_first_on_offer(tab: BrowserTab) { tab.click(offer(saved(tab).game().shares.on_offer()[0])) }

test "the master picks one color and then two, and the same two after Undo" {
  tab = open_game(against_master.at(:start))
  expect prompt(tab) == "The master's pick" and tab.is_disabled("Hint")
  tab.press_in(offer(:blue), "enter")
  wait(1s)
  expect saved(tab).steps.is_empty() and tab.texts(css(".offer:has(.flag) b")) == ["Yellow"]
  wait(1s)
  expect held_by(tab, moon) == "Yellow" and tab.count(css(".flag")) == 0
  expect prompt(tab) == "Your pick" and tab.is_disabled("Undo")

  for _ in 0..2 { pick_first_on_offer(tab) }
  wait(2s)
  expect is_at(tab, :after_picks(4))
  wait(2s)
  drafted = saved(tab)
  expect held_by(tab, sun) == "Red Blue Orange" and prompt(tab) == "Your move"

  tab.click("Undo")
  expect prompt(tab) == "Your pick" and on_offer(tab) == "Blue Orange Green Purple"
  pick_first_on_offer(tab)
  tab.reload()
  wait(4s)
  expect saved(tab) == drafted
}

test "with a draft open in three tabs, the computer makes just its two picks, at its own level" {
  skill = each(Skill.all)
  start = draft.against(sun, skill: skill, seed: 3).at(:after_picks(1))
  var expected = copy start
  for _ in 0..2 {
    chosen = opponent_picks.choose_pick(expected.game(), skill, expected.seed_for_next_move())
    expected.steps.push(:pick(chosen else panic("it's a pick")))
  }

  tabs = [open_game(start), open_tab("/"), open_tab("/")]
  wait(10s)
  expect saved(tabs[0]) == expected and tabs.all(tab => prompt(tab) == "Your pick")
}

test "Undo stops a pick that the computer was about to make" {
  tab = open_game(against_master.at(:after_picks(3)))
  wait(1s)
  tab.click("Undo")
  wait(5s)
  expect is_at(tab, :after_picks(2)) and tab.count(css(".flag")) == 0
}
