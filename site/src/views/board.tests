import test_tabs { BrowserTab, css, wait }
import ../testing/gestures { click_patch, line_up, point_at, tap_patch }
import ../testing/positions { Position }
import ../testing/samples { plain, step_of, tug }
import ../testing/tabs { is_at, open_game, prompt, saved }

with test_tabs

test "a press that slides off its patch is called off, and the right button only turns the stamp" {
  tab = open_game(plain.at(:start))
  line_up(tab, "Wax Hook D1")
  tab.pointer_down()
  point_at(tab, "E5")
  tab.pointer_up()
  tab.right_click(css("#marks"))
  expect saved(tab).steps.is_empty()
  click_patch(tab, "E5")
  expect saved(tab).steps == [step_of("Wax Hook E5 1")]
}

test "a click with Ctrl held makes no move" {
  tab = open_game(tug.at(:start))
  tab.key_down("ctrl")
  click_patch(tab, "E5")
  tab.key_up("ctrl")
  expect saved(tab).steps.is_empty()
  click_patch(tab, "E5")
  expect saved(tab) == tug.at(:in_round(1, moves_made: 1))
}

test "a finger aims with one tap and presses with another" {
  tab = open_game(plain.at(:start))
  tap_patch(tab, "D1")
  tap_patch(tab, "E4")
  expect saved(tab).steps.is_empty()
  tap_patch(tab, "E4")
  expect saved(tab).steps == [step_of("Wax Flower E4")]
}

test "the cloth takes no move while it waits for a bath" {
  tab = open_game(plain.at(:before_bath(1)))
  click_patch(tab, "D1")
  expect prompt(tab) == "Time for the turmeric bath" and is_at(tab, :before_bath(1))
  expect tab.is_visible("39 bare patches will take the dye. The wax keeps it out of the rest.")
}

type Device = mouse | finger | keyboard

// Aims at E5, where the stamp starts.
fn aim(tab: BrowserTab, device: Device) {
  match device {
    :mouse => point_at(tab, "E5")
    :finger => tap_patch(tab, "E5")
    :keyboard => tab.press("up")
  }
}

test "whatever can aim the stamp can lift it again" {
  set_time_limit(120s)
  tab = open_game(plain.at(:in_round(3, moves_made: 2)))
  device = each(Device.all)
  before = tab.screen()
  aim(tab, device)
  expect tab.texts(css(".change")) == ["+5", "−1"]
  match device {
    :mouse => tab.point_at(css("#marks"), 10.0, 10.0)
    :finger => {
      tab.finger_down(css("#marks"), 10.0, 10.0)
      tab.finger_up()
    }
    :keyboard => tab.press("escape")
  }

  expect tab.screen() == before
}

test "whatever aims the stamp, during a bath or the computer's turn, can press it afterward" {
  set_time_limit(120s)
  is_bath = each(true, false)
  position: Position = if is_bath { :before_bath(2) } else { :in_round(3, moves_made: 1) }
  tab = open_game(plain.against(:diamond).at(position))
  device = each(Device.all)
  if is_bath { tab.click("Dip in madder") } else { tab.focus("Undo") }
  aim(tab, device)
  wait(3s)
  done = saved(tab).steps.size
  match device {
    :mouse => tab.click(css("#marks"))
    :finger => tap_patch(tab, "E5")
    :keyboard => tab.press("enter")
  }

  expect saved(tab).steps.get(done) == step_of("Wax Flower E5")
}
