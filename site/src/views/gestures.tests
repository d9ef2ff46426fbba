import test_tabs { BrowserTab, css, wait }
import ../testing/gestures { line_up, place_in, point_at, tap_patch }
import ../testing/positions { Position }
import ../testing/samples { plain, step_of }
import ../testing/tabs { open_game, saved }

with test_tabs

type Gesture = double_click(slip: F64) | double_tap | double_click_button | hold(key: Text)

const repeated_presses: List<Gesture> = [
  :double_click(0.0), :double_click(4.0), :double_click(16.0), :double_tap, :double_click_button,
  :hold("enter"), :hold("space"),
]

// The mouse has already aimed the stamp at this patch.
fn make(tab: BrowserTab, gesture: Gesture, name: Str) {
  match gesture {
    :double_click(slip) => {
      (x, y) = place_in(tab, name)
      for moved in [0.0, slip] {
        if moved > 0.0 { tab.point_at(css("#marks"), x + moved, y - moved) }
        tab.pointer_down()
        tab.pointer_up()
      }
    }
    :double_tap => for _ in 0..2 { tap_patch(tab, name) }
    :double_click_button => {
      tab.hover("Turn")
      tap_patch(tab, name)
      tab.double_click(css(".confirm"))
    }
    :hold(key) => {
      tab.focus("The cloth")
      tab.key_down(key)
      for _ in 0..2 {
        tab.key_repeat(key)

        // The other hand may be moving the mouse meanwhile.
        point_at(tab, "D4")
      }

      tab.key_up(key)
    }
  }
}

test "however the stamp is pressed, that takes one step, at the start of a round or its end" {
  set_time_limit(120s)
  position = each<Position>(:start, :before_last_move(round: 3))
  line = plain.line_at(position)
  tab = open_game(plain.at(position))
  line_up(tab, line)
  make(tab, each(repeated_presses), line.words().list()[2])
  wait(3s)
  expect saved(tab).steps == plain.at(position).steps + [step_of(line)]
}

type Device = mouse | finger | keyboard

// Aims at E5, where the stamp starts.
fn aim(tab: BrowserTab, device: Device) {
  match device {
    :mouse => point_at(tab, "E5")
    :finger => tap_patch(tab, "E5")
    :keyboard => tab.press("up")
  }
}

test "whatever can aim the stamp can lift it again" {
  set_time_limit(120s)
  tab = open_game(plain.at(:in_round(3, moves_made: 2)))
  device = each(Device.all)
  before = tab.screen()
  aim(tab, device)
  expect tab.texts(css(".change")) == ["+5", "−1"]
  match device {
    :mouse => tab.point_at(css("#marks"), 10.0, 10.0)
    :finger => {
      tab.finger_down(css("#marks"), 10.0, 10.0)
      tab.finger_up()
    }
    :keyboard => tab.press("escape")
  }

  expect tab.screen() == before
}

test "whatever aims the stamp, during a bath or the computer's turn, can press it afterward" {
  set_time_limit(120s)
  is_bath = each(true, false)
  position: Position = if is_bath { :before_bath(2) } else { :in_round(3, moves_made: 1) }
  tab = open_game(plain.against(:blend).at(position))
  device = each(Device.all)
  if is_bath { tab.click("Dip in madder") } else { tab.focus("Undo") }
  aim(tab, device)
  wait(3s)
  done = saved(tab).steps.size
  match device {
    :mouse => tab.click(css("#marks"))
    :finger => tap_patch(tab, "E5")
    :keyboard => tab.press("enter")
  }

  expect saved(tab).steps.get(done) == step_of("Wax Flower E5")
}
