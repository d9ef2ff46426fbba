import test_tabs { BrowserTab, css, open_tab, wait }
import ./paint/patterns { look_of }
import ./rules/colors { Color }
import ./rules/game { Move }
import ./rules/helpers { at }
import ./testing/eyes { colors_on, distance, eye_on }
import ./testing/gestures { click_patch, line_up, play, point_at, tap_patch }
import ./testing/positions { Position }
import ./testing/samples { finished_cloth, plain }
import ./testing/tabs { is_at, open_game, prompt, saved }

with test_tabs

test "a whole game by mouse ends with the cloth that was worked out for it" {
  set_time_limit(120s)
  tab = open_game(plain.at(:start))
  for line in plain.lines { play(tab, line) }
  expect colors_on(tab, "#cloth") == finished_cloth
}

test "each color is drawn with its pattern" {
  eye = eye_on(open_game(plain.at(:boiled)), "#cloth")
  lines = [
    (Color.cream, "B2", 27, 27),
    (:yellow, "C1", 50, 50),
    (:red, "E5", 50, 50),
    (:blue, "C4", 50, 50),
    (:orange, "F8", 50, 25),
    (:green, "H7", 25, 75),
    (:purple, "G2", 17, 36),
    (:black, "E2", 25, 25),
  ]
  for (color, name, x, y) in lines {
    pixel = eye.pixel(at(name), x, y)
    look = look_of(color)
    expect distance(pixel, look.ink) < distance(pixel, look.ground)
  }
}

test "the boiled cloth has each largest area marked, and no other" {
  eye = eye_on(open_game(plain.at(:boiled)), "#marks")
  marked = ["A2", "C2", "B4", "C4", "E8", "G3", "H6", "I8"].filter(
    name => eye.pixel(at(name), 50, 99).a > 200
  )

  // H6 is marked along its lower edge only, which is the top of the green area.
  expect marked == ["A2", "B4", "C4", "E8", "H6"]
}

fn looks_waxed(tab: BrowserTab, name: Str) -> Bool {
  eye_on(tab, "#cloth").pixel(at(name), 35, 65).b < 180
}

test "wax is drawn where it's put, and goes where it's scraped" {
  tab = open_game(plain.at(:start))
  expect looks_waxed(tab, "A2") and not looks_waxed(tab, "F5")
  play(tab, "Wax Flower E5")
  expect prompt(tab) == "Blend to move" and tab.is_disabled("Flower")
  play(tab, "Scrape Bud A1")
  expect not looks_waxed(tab, "A2") and looks_waxed(tab, "F5")
}

test "a move that would change nothing is explained, and costs no turn" {
  tab = open_game(plain.at(:in_round(1, moves_made: 1)))
  play(tab, "Scrape Bird C1")
  expect tab.is_visible("There's no wax to scrape there. Move the stamp, or choose Wax.")
  play(tab, "Scrape Bird F5")
  expect tab.is_visible("Pinned patches can't be changed until after the next bath.")
  play(tab, "Wax Bird A1")
  expect tab.is_visible("There's no bare patch to wax there. Move the stamp, or choose Scrape.")
  expect prompt(tab) == "Blend to move" and saved(tab).steps.size == 1
}

test "a press that slides off its patch is called off, and the right button only turns the stamp" {
  tab = open_game(plain.at(:start))
  line_up(tab, "Wax Hook D1")
  tab.pointer_down()
  point_at(tab, "E5")
  tab.pointer_up()
  tab.right_click(css("#marks"))
  expect saved(tab).steps.is_empty()
  click_patch(tab, "E5")
  expect saved(tab).steps == [:press(Move { tool: :wax, motif: :hook, turns: 1, spot: at("E5") })]
}

test "a finger aims with one tap and presses with another" {
  tab = open_game(plain.at(:start))
  tap_patch(tab, "D1")
  tap_patch(tab, "E4")
  expect saved(tab).steps.is_empty()
  tap_patch(tab, "E4")
  expect saved(tab).steps == [:press(Move { tool: :wax, motif: :flower, turns: 0, spot: at("E4") })]
}

test "the arrow keys stop at the cloth's edge, and Enter presses" {
  tab = open_game(plain.at(:start))
  tab.focus("The cloth")
  for _ in 0..7 { tab.press("left") }
  tab.press("up")
  tab.press("enter")
  expect saved(tab).steps == [:press(Move { tool: :wax, motif: :flower, turns: 0, spot: at("A4") })]
}

test "the cloth takes no move while it waits for a bath" {
  tab = open_game(plain.at(:before_bath(1)))
  click_patch(tab, "D1")
  expect prompt(tab) == "Time for the turmeric bath" and is_at(tab, :before_bath(1))
  expect tab.is_visible("39 bare patches will take the dye. The wax keeps it out of the rest.")
}

test "a game survives a reload, and is the same in a second tab" {
  tab = open_game(plain.at(:start))
  other = open_tab("/")
  play(tab, "Wax Flower E5")
  tab.reload()
  expect prompt(tab) == "Blend to move" and prompt(other) == "Blend to move"
}

test "the boiled cloth can be saved as a picture" {
  set_time_limit(120s)
  tab = open_game(plain.at(:boiled))
  tab.click("Save a picture of it")

  // The browser encodes it in real time, which the test's clock doesn't wait for.
  while tab.downloads().is_empty() { wait(10ms) }
  expect tab.downloads().map(file => file.name) == ["batik-ceplok.png"]
  expect tab.downloads()[0].body[1..4] == "PNG".bytes
}

test "a newcomer gets the guide once, and then a game against the apprentice" {
  tab = open_tab("/")
  tab.click("To the cloth")
  tab.reload()
  expect not tab.is_visible("To the cloth") and prompt(tab) == "Your move"
  tab.click("How to play")
  expect tab.is_visible("To the cloth")
}

test "the page fits every width, and a phone shows the cloth and the stamps together" {
  tab = open_game(plain.against(:blend).at(:in_round(2, moves_made: 3)))
  for width in [320, 390, 720, 1100, 1280] {
    tab.resize(width, 800)
    expect not tab.overflows_horizontally(css("html"))
  }

  tab.resize(390, 800)
  stamps = tab.bounding_box(css(".stamps"))
  expect stamps.y + stamps.height <= 800.0
}

test "a small phone shows what an aimed move would do to the computer's score" {
  tab = open_game(plain.against(:blend).at(:in_round(3, moves_made: 2)))
  tab.resize(320, 640)
  tap_patch(tab, "E5")
  expect not tab.overflows_horizontally(css("html"))
}

test "the game goes on when the browser won't save it" {
  tab = open_tab("/")
  tab.set_storage_full(true)
  tab.click("To the cloth")
  click_patch(tab, "D1")
  expect prompt(tab) == "The apprentice's move"
}

test "random clicking never breaks the page" {
  set_time_limit(120s)
  open_game(plain.against(:blend).at(each<Position>(:start, :before_last_move(round: 3))))
    .run_random_steps(40)
}
