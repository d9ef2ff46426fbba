import test_tabs { wait }
import ../testing/gestures { type_keys }
import ../testing/samples { draft }
import ../testing/tabs { offer, open_game, saved }

with test_tabs

test "a whole draft and the first move can be made by keys alone" {
  tab = open_game(draft.at(:start))
  type_keys(tab, "up right right down down down enter")
  expect saved(tab) == draft.at(:after_picks(1))
  type_keys(tab, "left left up up up space right down enter up enter left down enter")

  expect saved(tab) == draft.at(:start_of_round(1))
  type_keys(tab, "up enter")
  expect saved(tab) == draft.at(:in_round(1, moves_made: 1))
}

test "the keys undo a pick, ask for a hint, and take it" {
  tab = open_game(draft.at(:start_of_round(1)))
  type_keys(tab, "u u u h")
  wait(1s)
  tab.press("enter")
  expect saved(tab).steps == draft.at(:after_picks(2)).steps + [:pick(:red)]
}

test "an arrow key finds the colors again after Undo, though the focus was last at their edge" {
  tab = open_game(draft.at(:after_picks(4)))
  tab.press_in(offer(:blue), "enter")
  type_keys(tab, "u left")
  expect tab.is_focused(offer(:blue))
}
