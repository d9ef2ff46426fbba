import test_tabs { BrowserTab, css, wait }
import ../testing/positions { Position }
import ../testing/samples { draft, plain }
import ../testing/tabs { offer, open_game, saved, switch_to }

with test_tabs

test "a whole draft and the first move can be made by keys alone" {
  tab = open_game(draft.at(:start))
  for key in "up right right down down down enter".words() { tab.press(key) }
  expect saved(tab) == draft.at(:after_picks(1))
  for key in "left left up up up space right down enter up enter left down enter".words() {
    tab.press(key)
  }

  expect saved(tab) == draft.at(:start_of_round(1))
  for key in "up enter".words() { tab.press(key) }
  expect saved(tab) == draft.at(:in_round(1, moves_made: 1))
}

test "the keys undo a pick, ask for a hint, and take it" {
  tab = open_game(draft.at(:start_of_round(1)))
  for key in "u u u h".words() { tab.press(key) }
  wait(1s)
  tab.press("enter")
  expect saved(tab).steps == draft.at(:after_picks(2)).steps + [:pick(:red)]
}

type Gesture = double_click | double_tap | hold(key: Text)

const repeated_presses: List<Gesture> = [:double_click, :double_tap, :hold("enter"), :hold("space")]

fn make(tab: BrowserTab, gesture: Gesture, target: Str) {
  match gesture {
    :double_click => tab.double_click(target)
    :double_tap => {
      box = tab.bounding_box(target)
      for _ in 0..2 {
        tab.finger_down(css("main"), box.x + box.width / 2.0, box.y + box.height / 2.0)
        tab.finger_up()
      }
    }
    :hold(key) => {
      tab.focus(target)
      tab.key_down(key)
      for _ in 0..3 { tab.key_repeat(key) }
      tab.key_up(key)
    }
  }
}

test "a double click or a held key picks once, though the same side picks next" {
  set_time_limit(120s)
  tab = open_game(draft.at(:after_picks(1)))
  make(tab, each(repeated_presses), offer(:yellow))
  wait(1s)
  expect saved(tab) == draft.at(:after_picks(2))
}

test "nor does it press what the last pick brings under it, wherever that color is" {
  set_time_limit(240s)
  (width, height) = each((320, 568), (1280, 800))
  gesture = each(repeated_presses)
  tab = open_game(draft.at(:start))
  tab.resize(width, height)
  for last in targets {
    sample = plain.after_draft(targets.filter(color => color != last)[..4] + [last])
    switch_to(tab, sample.at(:after_picks(4)))
    make(tab, gesture, offer(last))
    wait(1s)
    expect saved(tab) == sample.at(:start_of_round(1))
    expect tab.texts(css(".bench [aria-pressed=true]")) == ["Wax", "Flower"]
    expect tab.attribute(css(".stamps button:last-child rect:first-child"), "y") == "-1.46"
    expect tab.count(css(".confirm")) == 0
  }
}

test "a double click or a held key on Play again or Hint picks nothing" {
  set_time_limit(120s)
  (position, button) = each((Position.boiled, "Play again"), (:start, "Hint"))
  tab = open_game(draft.at(position))
  make(tab, each(Gesture.double_click, :hold("enter"), :hold("space")), button)
  wait(1s)
  expect saved(tab).steps.is_empty()
}

test "an arrow key finds the colors again after Undo, though the focus was last at their edge" {
  tab = open_game(draft.at(:after_picks(4)))
  tab.press_in(offer(:blue), "enter")
  for key in "u left".words() { tab.press(key) }
  expect tab.is_focused(offer(:blue))
}
