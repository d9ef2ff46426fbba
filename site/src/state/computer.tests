import test_tabs { BrowserTab, css, open_tab, wait }
import ../players { against, click_patch, open_game, play, prompt, saved, scripted }
import ../rules/history { Computer, Setup }

with test_tabs

test "the computer answers a move, and the cloth takes no click meanwhile" {
  tab = open_game(0, setup: against(:blend))
  expect prompt(tab) == "Your move"
  play(tab, "Wax Flower E5")
  expect prompt(tab) == "The apprentice's move" and tab.is_disabled("Hint")
  click_patch(tab, "D1")
  expect saved(tab).steps.size == 1
  wait(2s)
  expect prompt(tab) == "Your move" and saved(tab).steps.size == 2
}

test "the page makes the move that the search chooses, at the level that was set" {
  set_time_limit(120s)
  setup = Setup {
    baths: [:madder, :indigo, :turmeric],
    computer: Computer { side: :blend, skill: each(Skill.all) },
    seed: 3,
  }

  before = scripted(3, setup: setup)
  moves = Skill.all.filter_map(
    skill => opponent.choose_move(before.game(), skill, before.seed_for_next_move())
  )

  // Each level would make a different move here.
  expect moves[0] != moves[1] and moves[1] != moves[2] and moves[0] != moves[2]
  tab = open_game(3, setup: setup)
  wait(3s)
  skill = setup.computer?.skill else panic("it was set")
  expect saved(tab).steps == before.steps + [:press(moves[Int(skill)])]
}

test "Undo stops a move that the computer was about to make" {
  tab = open_game(0, setup: against(:blend))
  expect tab.is_disabled("Undo")
  play(tab, "Wax Flower E5")
  wait(1s)
  tab.click("Undo")
  wait(5s)
  expect prompt(tab) == "Your move" and saved(tab).steps.is_empty()
}

test "with the game open in three tabs, the computer still moves once" {
  tabs = [open_game(0, setup: against(:pure)), open_tab("/"), open_tab("/")]
  wait(5s)
  expect saved(tabs[0]).steps.size == 1
  expect tabs.all(tab => prompt(tab) == "Your move")
}

test "the computer picks up its turn after a reload" {
  tab = open_game(1, setup: against(:blend))
  wait(1s)
  tab.reload()
  wait(2s)
  expect saved(tab).steps.size == 2
}

test "a hint lines up a move that gains, and waits to be pressed" {
  tab = open_game(16, setup: against(:blend))
  before = tab.texts(css(".pure .points"))
  tab.click("Hint")
  wait(1s)
  expect saved(tab).steps.size == 16
  expect tab.texts(css(".pure .change")).any(change => change.starts_with("+"))
  tab.click(css(".confirm"))
  expect saved(tab).steps.size == 17 and tab.texts(css(".pure .points")) != before
}

test "someone who follows every hint beats the apprentice" {
  set_time_limit(180s)
  tab = open_game(0, setup: against(:blend))
  for moves in [4, 3, 2] {
    for _ in 0..moves {
      tab.click("Hint")
      wait(100ms)
      tab.click(css(".confirm"))
      wait(2s)
    }

    tab.click(css(".next"))
    wait(3s)
  }

  tab.click("Boil the cloth")
  wait(3s)
  expect prompt(tab).starts_with("You win") and saved(tab).steps.size == 22
}
