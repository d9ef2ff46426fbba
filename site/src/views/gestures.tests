import test_tabs { BrowserTab, css, wait }
import ../testing/gestures { point_at, tap_patch }
import ../testing/positions { Position }
import ../testing/samples { plain, step_of }
import ../testing/tabs { open_game, saved }

with test_tabs

type Device = mouse | finger | keyboard

// Aims at E5, where the stamp starts.
fn aim(tab: BrowserTab, device: Device) {
  match device {
    :mouse => point_at(tab, "E5")
    :finger => tap_patch(tab, "E5")
    :keyboard => tab.press("up")
  }
}

test "whatever can aim the stamp can lift it again" {
  set_time_limit(120s)
  tab = open_game(plain.at(:in_round(3, moves_made: 2)))
  device = each(Device.all)
  before = tab.screen()
  aim(tab, device)
  expect tab.texts(css(".change")) == ["+5", "−1"]
  match device {
    :mouse => tab.point_at(css("#marks"), 10.0, 10.0)
    :finger => {
      tab.finger_down(css("#marks"), 10.0, 10.0)
      tab.finger_up()
    }
    :keyboard => tab.press("escape")
  }

  expect tab.screen() == before
}

test "whatever aims the stamp, during a bath or the computer's turn, can press it afterward" {
  set_time_limit(120s)
  is_bath = each(true, false)
  position: Position = if is_bath { :before_bath(2) } else { :in_round(3, moves_made: 1) }
  tab = open_game(plain.against(:blend).at(position))
  device = each(Device.all)
  if is_bath { tab.click("Dip in madder") } else { tab.focus("Undo") }
  aim(tab, device)
  wait(3s)
  done = saved(tab).steps.size
  match device {
    :mouse => tab.click(css("#marks"))
    :finger => tap_patch(tab, "E5")
    :keyboard => tab.press("enter")
  }

  expect saved(tab).steps.get(done) == step_of("Wax Flower E5")
}
