import test_tabs { BrowserTab, css, wait }
import ../players { line_up, open_game, place_in, point_at, saved, script, scripted, tap_patch }

with test_tabs

type Gesture = double_click(slip: F64) | double_tap | double_click_button | hold(key: Text)

const gestures: List<Gesture> = [
  :double_click(0.0), :double_click(4.0), :double_tap, :double_click_button, :hold("enter"),
  :hold("space"),
]

// The mouse has already aimed the stamp at this patch.
fn make(tab: BrowserTab, gesture: Gesture, name: Str) {
  match gesture {
    :double_click(slip) => {
      (x, y) = place_in(tab, name)
      for moved in [0.0, slip] {
        if moved > 0.0 { tab.point_at(css("#marks"), x + moved, y - moved) }
        tab.pointer_down()
        tab.pointer_up()
      }
    }
    :double_tap => for _ in 0..2 { tap_patch(tab, name) }
    :double_click_button => {
      tab.hover("Turn")
      tap_patch(tab, name)
      tab.double_click(css(".confirm"))
    }
    :hold(key) => {
      tab.focus("The cloth")
      tab.key_down(key)
      for _ in 0..2 {
        tab.key_repeat(key)

        // The other hand may be moving the mouse meanwhile.
        point_at(tab, "D4")
      }

      tab.key_up(key)
    }
  }
}

test "however the stamp is pressed, that takes one step, at the start of a round or its end" {
  set_time_limit(120s)
  done = each(0, 19)
  tab = open_game(done)
  line_up(tab, script[done])
  make(tab, each(gestures), script[done].words().list()[2])
  wait(3s)
  expect saved(tab).steps[done..] == scripted(done + 1).steps[done..]
}
