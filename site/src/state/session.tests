import json
import test_tabs { css, open_tab }
import ../rules/colors { Color }
import ../rules/helpers { moon }
import ../testing/eyes { pinned_on }
import ../testing/gestures { click_patch, play }
import ../testing/samples { draft, plain, tug }
import ../testing/tabs { held_by, offer, on_offer, open_game, open_saved, prompt, saved, switch_to }

with test_tabs

test "a game survives a reload, and is the same in a second tab" {
  tab = open_game(plain.at(:start))
  other = open_tab("/")
  play(tab, "Wax Flower E5")
  tab.reload()
  expect prompt(tab) == "Blend to move" and prompt(other) == "Blend to move"
}

test "the game goes on when the browser won't save it" {
  tab = open_tab("/")
  tab.set_storage_full(true)
  tab.click("To the cloth")
  click_patch(tab, "D1")
  expect prompt(tab) == "The apprentice's move"
}

test "a draft is shared between tabs, and one that has fallen behind only catches up" {
  tab = open_game(draft.at(:start))
  other = open_tab("/")
  tab.click(offer(:purple))
  expect prompt(other) == "Sun to pick" and held_by(other, moon) == "Purple"
  other.close()
  switch_to(tab, draft.at(:after_picks(3)), is_heard: false)
  tab.click(offer(:green))
  expect saved(tab) == draft.at(:after_picks(3)) and on_offer(tab) == "Red Blue Green"
}

test "Undo in a tab that has fallen behind can't take back a bath" {
  tab = open_game(plain.at(:before_last_move(round: 1)))
  switch_to(tab, plain.at(:in_round(2, moves_made: 2)), is_heard: false)
  tab.click("Undo")
  expect saved(tab) == plain.at(:in_round(2, moves_made: 2))
  expect tab.texts(css(".baths [aria-current] b")) == ["Madder"]
}

test "a move in a tab that has fallen behind isn't made on the newer cloth" {
  tab = open_game(plain.at(:start))
  switch_to(tab, plain.at(:start_of_round(2)), is_heard: false)
  click_patch(tab, "D2")
  expect saved(tab) == plain.at(:start_of_round(2))
  expect tab.texts(css(".baths [aria-current] b")) == ["Madder"]
}

test "Play again in a tab that has fallen behind doesn't wipe the game that's under way" {
  tab = open_game(plain.at(:boiled))
  switch_to(tab, plain.at(:in_round(2, moves_made: 2)), is_heard: false)
  tab.click("Play again")
  expect saved(tab) == plain.at(:in_round(2, moves_made: 2))
}

test "a new cloth in a tab that has fallen behind warns before it replaces a game" {
  tab = open_game(plain.at(:start))
  tab.click("New cloth")
  switch_to(tab, plain.at(:in_round(2, moves_made: 2)), is_heard: false)
  tab.click("Begin")
  expect saved(tab) == plain.at(:in_round(2, moves_made: 2))
    and tab.has_text(css("dialog"), "will be lost")
  tab.click("Begin")
  expect saved(tab).steps.is_empty() and tab.count(css("dialog")) == 0
}

test "a save that repeats a bath, or has a move off the cloth, gives way to a new game" {
  (good, bad) = each(("madder", "turmeric"), (`"spot":40`, `"spot":81`))
  damaged = json.encode(plain.at(:in_round(2, moves_made: 3))).replace(good, bad)
  tab = open_saved(damaged)
  expect tab.texts(css(".baths b")) == ["Turmeric", "Madder", "Indigo", "Boil"]
  expect prompt(tab) == "Your move" and tab.count(css(".beads .spent")) == 0
}

test "a damaged save opens without the picks that the rules refuse, and the draft goes on" {
  damaged = plain.after_draft([:purple, :purple, :cream, :yellow, :black])
  tab = open_game(damaged.at(:in_round(1, moves_made: 2)))
  expect prompt(tab) == "Sun to pick" and on_offer(tab) == "Red Blue Orange Green"
  for color in [Color.orange, :red, :blue] { tab.click(offer(color)) }
  expect saved(tab).game() == draft.at(:start_of_round(1)).game()
}

test "a save whose pins are of no known kind gives way to a new game" {
  tab = open_saved(json.encode(tug.at(:in_round(1, moves_made: 4))).replace("short", "bent"))
  expect prompt(tab) == "Your move" and tab.count(css(".beads .spent")) == 0
}

const saved_before_drafts = """
  \{"setup":\{"design":"ceplok","baths":["turmeric","madder","indigo"],"opener":"pure",
  "computer":null,"seed":0},"steps":[
  \{"press":\{"tool":"wax","motif":"flower","turns":0,"spot":40}},
  \{"press":\{"tool":"scrape","motif":"bud","turns":0,"spot":0}},
  \{"press":\{"tool":"wax","motif":"bird","turns":0,"spot":19}},
  \{"press":\{"tool":"scrape","motif":"reed","turns":0,"spot":67}},
  \{"press":\{"tool":"wax","motif":"fern","turns":0,"spot":6}},
  \{"press":\{"tool":"scrape","motif":"hook","turns":0,"spot":35}},
  \{"press":\{"tool":"wax","motif":"leaf","turns":0,"spot":55}},
  \{"press":\{"tool":"scrape","motif":"boat","turns":0,"spot":13}},"dip",
  \{"press":\{"tool":"wax","motif":"bud","turns":0,"spot":61}},
  \{"press":\{"tool":"scrape","motif":"flower","turns":0,"spot":40}},
  \{"press":\{"tool":"wax","motif":"boat","turns":0,"spot":10}},
  \{"press":\{"tool":"scrape","motif":"leaf","turns":0,"spot":46}},
  \{"press":\{"tool":"wax","motif":"hook","turns":0,"spot":69}},
  \{"press":\{"tool":"scrape","motif":"bird","turns":0,"spot":24}},"dip",
  \{"press":\{"tool":"scrape","motif":"bud","turns":0,"spot":28}},
  \{"press":\{"tool":"wax","motif":"reed","turns":0,"spot":67}},
  \{"press":\{"tool":"wax","motif":"fern","turns":0,"spot":40}},
  \{"press":\{"tool":"scrape","motif":"hook","turns":0,"spot":61}},"dip","boil"]}
  """

test "a game that was saved before there were drafts opens as it was" {
  tab = open_saved(saved_before_drafts)
  expect prompt(tab) == "Blend wins, 9 to 8"
  expect tab.texts(css(".score h2")) == ["Pure", "Blend"]
}

const saved_before_short_pins = """
  \{"setup":\{"kind":"fixed","design":"ceplok","baths":["turmeric","madder","indigo"],
  "opener":"pure","computer":null,"seed":0},"steps":[
  \{"press":\{"tool":"wax","motif":"flower","turns":0,"spot":40}},
  \{"press":\{"tool":"scrape","motif":"reed","turns":0,"spot":39}}]}
  """

test "a game that was saved before there were short pins has long ones" {
  set_time_limit(120s)
  tab = open_saved(saved_before_short_pins)
  expect pinned_on(tab) == ["E4", "D5", "E5", "F5", "E6"]
  tab.click("New cloth")
  expect tab.is_checked("Long pins")
}
