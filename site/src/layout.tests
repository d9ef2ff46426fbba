// Whether the whole page fits its window.
import test_tabs { css }
import ./rules/colors { Side }
import ./testing/gestures { tap_patch }
import ./testing/positions { Position }
import ./testing/samples { draft, plain }
import ./testing/tabs { open_game }

with test_tabs

test "the page fits every width, and a phone shows the cloth and the stamps together" {
  tab = open_game(plain.against(:diamond).at(:in_round(2, moves_made: 3)))
  for width in [320, 390, 720, 1100, 1280] {
    tab.resize(width, 800)
    expect not tab.overflows_horizontally(css("html"))
  }

  tab.resize(390, 800)
  stamps = tab.bounding_box(css(".stamps"))
  expect stamps.y + stamps.height <= 800.0
}

test "a small phone shows what an aimed move would do to the computer's score" {
  tab = open_game(plain.against(:diamond).at(:in_round(3, moves_made: 2)))
  tab.resize(320, 640)
  tap_patch(tab, "E5")
  expect not tab.overflows_horizontally(css("html"))
}

test "no panel spills out, at any width or stage, whichever side the computer has" {
  set_time_limit(120s)
  side = each(Side.all)
  position = each<Position>(:in_round(3, moves_made: 2), :before_bath(3), :boiled)
  tab = open_game(plain.against(side).opened_by(side.other()).at(position))
  tab.press("up")
  for width in [320, 360, 390, 703, 704, 1087, 1088, 1280] {
    tab.resize(width, 800)
    expect not tab.overflows_horizontally(css("html, .panel, .baths"))
  }
}

test "nothing spills out of a draft, at any width" {
  set_time_limit(120s)
  tab = open_game(draft.at(each<Position>(:start, :after_picks(4), :boiled)))
  for width in [320, 360, 390, 703, 704, 1087, 1088, 1280] {
    tab.resize(width, 800)
    expect not tab.overflows_horizontally(css("html, .panel, .baths, .offer, .caption"))
  }
}
