import json
import test_tabs { BrowserTab, css }
import ../players { click_patch, open_game, open_saved, prompt, saved, scripted }

with test_tabs

// A tab that's frozen doesn't hear what the others save.
fn move_on_unheard(tab: BrowserTab, steps: Int) {
  tab.store(:local, "game", json.encode(scripted(steps)), is_heard: false)
}

test "Undo in a tab that has fallen behind can't take back a bath" {
  tab = open_game(7)
  move_on_unheard(tab, 11)
  tab.click("Undo")
  expect saved(tab) == scripted(11)
  expect tab.texts(css(".baths [aria-current] b")) == ["Madder"]
}

test "a move in a tab that has fallen behind isn't made on the newer cloth" {
  tab = open_game(0)
  move_on_unheard(tab, 9)
  click_patch(tab, "D2")
  expect saved(tab) == scripted(9)
  expect tab.texts(css(".baths [aria-current] b")) == ["Madder"]
}

test "Play again in a tab that has fallen behind doesn't wipe the game that's under way" {
  tab = open_game(22)
  move_on_unheard(tab, 11)
  tab.click("Play again")
  expect saved(tab) == scripted(11)
}

test "a new cloth in a tab that has fallen behind warns before it replaces a game" {
  tab = open_game(0)
  tab.click("New cloth")
  move_on_unheard(tab, 11)
  tab.click("Begin")
  expect saved(tab) == scripted(11) and tab.has_text(css("dialog"), "will be lost")
  tab.click("Begin")
  expect saved(tab).steps.is_empty() and tab.count(css("dialog")) == 0
}

test "a save that repeats a bath, or has a move off the cloth, gives way to a new game" {
  (good, bad) = each(("madder", "turmeric"), (`"spot":40`, `"spot":81`))
  damaged = json.encode(scripted(12)).replace(good, bad)
  tab = open_saved(damaged)
  expect tab.texts(css(".baths b")) == ["Turmeric", "Madder", "Indigo", "Boil"]
  expect prompt(tab) == "Your move" and tab.count(css(".beads .spent")) == 0
}
