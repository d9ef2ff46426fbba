// What the page tests do at the table, and one whole game whose outcome was worked out separately.
import json
import test_tabs { BrowserTab, css, open_blank_tab, wait }
import ./paint/patterns
import ./rules/cloth { Tool }
import ./rules/colors { Color, Dye, Side }
import ./rules/game { Baths, Move, Step }
import ./rules/grid { Spot }
import ./rules/helpers { at, picks }
import ./rules/history { Computer, History, Setup }
import ./rules/motifs { Motif }

// It's played on the Ceplok design, with turmeric, madder and indigo, and Pure opens.
pub const script: List<Text> = [
  "Wax Flower E5", "Scrape Bud A1", "Wax Bird B3", "Scrape Reed E8", "Wax Fern G1",
  "Scrape Hook I4", "Wax Leaf B7", "Scrape Boat E2",
  "Dip in turmeric",
  "Wax Bud H7", "Scrape Flower E5", "Wax Boat B2", "Scrape Leaf B6", "Wax Hook G8",
  "Scrape Bird G3",
  "Dip in madder",
  "Scrape Bud B4", "Wax Reed E8", "Wax Fern E5", "Scrape Hook H7",
  "Dip in indigo",
  "Boil the cloth",
]

// Each color is its first letter, except that black is k and cream is a dot.
pub const finished_cloth = """
  ykyk.....
  y.ykkkpk.
  k...k.pkk
  kbbkpk..k
  .pkrrrk.k
  kppkrk.bk
  kp..k..gy
  ..koooygb
  ..kk.ky..
  """

// Whether the script leaves a patch bare for the first, second or third bath, counted from 0.
pub fn is_bare_for(bath: Int, spot: Spot) -> Bool {
  ["yogk", "ropk", "bgpk"][bath].has(finished_cloth.replace("\n", "")[spot])
}

// The color that the script gives a patch in these baths, which may be only the first few.
pub fn color_after(baths: [Dye], spot: Spot) -> Color {
  Color.all.first_where(color => Dye.all.all(dye => {
    color.has(dye) == (baths.find(dye) is some(bath) and is_bare_for(bath, spot))
  })) else panic("every mix is a color")
}

// One patch for each way of meeting the three baths.
pub const one_of_each: List<Text> = ["B2", "C1", "E5", "C4", "F8", "H7", "G2", "E2"]

// How many steps of the script it takes to get through no bath, one, two and all three.
pub const steps_through = [0, 9, 16, 21]

// A move may end with its number of turns, as in "Wax Hook B6 1".
pub fn step_of(line: Str) -> Step {
  if line.starts_with("Dip") { return :dip }
  if line.starts_with("Boil") { return :boil }
  words = line.words().list()
  :press(Move {
    tool: Tool.from_name(words[0].lower_ascii()) else panic("no such tool"),
    motif: Motif.from_name(words[1].lower_ascii()) else panic("no such stamp"),
    turns: if words.size > 3 { Int(words[3][0] - '0') } else { 0 },
    spot: at(words[2]),
  })
}

// A game with so many of the script's steps already taken.
pub fn scripted(steps: Int, setup: Setup = Setup { computer: none }) -> History {
  History { setup, steps: script[..steps].map(line => step_of(line)) }
}

pub fn open_game(steps: Int, setup: Setup = Setup { computer: none }) -> BrowserTab {
  open_saved(json.encode(scripted(steps, setup: setup)))
}

// Two friends draft on Ceplok, the baths are turmeric, madder and indigo, and Sun opens.
pub const friends_draft = Setup { kind: :drafted, computer: none }

// A draft with so many steps already taken, of the five picks and then the script.
pub fn drafting(steps: Int, setup: Setup = friends_draft, picked: [Color] = picks) -> History {
  History { setup, steps: (picked.map(color => Step.pick(color)) + scripted(22).steps)[..steps] }
}

pub fn open_draft(steps: Int, setup: Setup = friends_draft) -> BrowserTab {
  open_saved(json.encode(drafting(steps, setup: setup)))
}

// Two friends play Pure and Blend with short pins, and the rest is as for the script.
pub const short_pins = Setup { pins: :short, computer: none }

// A game that needs short pins, since its fourth move takes back most of its first.
pub const tug_of_war: List<Text> = [
  "Wax Flower E5", "Scrape Reed D5", "Wax Bird B3", "Scrape Fern E5", "Wax Leaf B7",
  "Scrape Hook I4", "Wax Boat E5", "Scrape Bud A1",
  "Dip in turmeric",
  "Wax Bud H7", "Scrape Flower B3", "Wax Fern G1", "Scrape Leaf H7", "Wax Hook G8",
  "Scrape Boat E5",
  "Dip in madder",
  "Scrape Bud D7", "Wax Fern E5", "Scrape Bird G8", "Wax Reed G6",
  "Dip in indigo",
  "Boil the cloth",
]

// A game with so many steps of the tug of war already taken.
pub fn tugged(steps: Int, setup: Setup = short_pins) -> History {
  History { setup, steps: tug_of_war[..steps].map(line => step_of(line)) }
}

pub fn open_tug(steps: Int, setup: Setup = short_pins) -> BrowserTab {
  open_saved(json.encode(tugged(steps, setup: setup)))
}

pub fn offer(color: Color) -> Text { css("#offer-{color.name}") }

pub fn on_offer(tab: BrowserTab) -> Text { tab.texts(css(".offer:not(.taken) b")).join(" ") }

// The colors on a side's score card.
pub fn held_by(tab: BrowserTab, side: Side) -> Text {
  tab.texts(css(".score.{side.name} .name")).join(" ")
}

pub fn open_saved(text: Str, has_touch_screen: Bool = false) -> BrowserTab {
  tab = open_blank_tab()
  if has_touch_screen { tab.add_touch_screen() }
  tab.store(:local, "game", text)
  tab.store(:local, "has_read_guide", "true")
  tab.set_frame_rate(10)
  tab.visit("/")
  tab
}

// Moves an open page to another point in the script, as a second tab would.
pub fn skip_to(tab: BrowserTab, steps: Int, baths: Baths) {
  tab.store(:local, "game", json.encode(scripted(steps, setup: Setup { baths, computer: none })))
  wait(200ms)
}

pub fn against(side: Side) -> Setup { Setup { computer: Computer { side, skill: :apprentice } } }

pub fn prompt(tab: BrowserTab) -> Text { tab.texts(css(".bench h2")).join("") }

pub fn saved(tab: BrowserTab) -> History {
  json.try_decode<History>(tab.stored(:local, "game") else "") else panic("no game is saved")
}

// Where a place in a patch is on the canvas. `across` and `down` run from 0 to 1.
pub fn place_in(tab: BrowserTab, name: Str, across: F64 = 0.5, down: F64 = 0.5) -> (F64, F64) {
  place_on(tab.bounding_box(css("#cloth")).width, at(name), across, down)
}

fn place_on(width: F64, spot: Spot, across: F64, down: F64) -> (F64, F64) {
  (width * (0.5 + F64(spot % 9) + across) / 10.0, width * (0.5 + F64(spot / 9) + down) / 10.0)
}

pub fn point_at(tab: BrowserTab, name: Str) {
  (x, y) = place_in(tab, name)
  tab.point_at(css("#marks"), x, y)
}

pub fn click_patch(tab: BrowserTab, name: Str) {
  point_at(tab, name)
  tab.pointer_down()
  tab.pointer_up()
}

pub fn tap_patch(tab: BrowserTab, name: Str) {
  (x, y) = place_in(tab, name)
  tab.finger_down(css("#marks"), x, y)
  tab.finger_up()
}

// Lines up a move such as "Wax Flower E5", without making it.
pub fn line_up(tab: BrowserTab, line: Str) {
  words = line.words().list()
  tab.click(words[0])
  if tab.attribute(words[1], "aria-pressed") != "true" { tab.click(words[1]) }
  point_at(tab, words[2])
}

pub fn play(tab: BrowserTab, line: Str) {
  if step_of(line) is :press(_) {
    line_up(tab, line)
    tab.pointer_down()
    tab.pointer_up()
  } else {
    tab.click(line)
    wait(3s)
  }
}

// Reads a canvas that has no wax on it back into letters. Every pattern, and the crackle, leaves
// some of these places clear, so the pixel that's nearest to any color's ground decides.
pub fn colors_on(tab: BrowserTab, canvas: Str) -> Text {
  width = tab.bounding_box(css(canvas)).width
  letters = grid.spots.map(spot => {
    guesses = [(0.33, 0.5), (0.2, 0.35), (0.8, 0.65)].map(((across, down)) => {
      (x, y) = place_on(width, spot, across, down)
      pixel = tab.color_at(css(canvas), x, y)
      Color.all.map(color => (distance(pixel, patterns.look_of(color).ground), Int(color))).min()
        else panic("no colors")
    })

    (_, nearest) = guesses.min() else panic("no guesses")
    Text(".yrbogpk"[nearest..nearest + 1])
  })

  letters.chunks(9).map(row => row.join("")).join("\n")
}

// How far a pixel is from a color such as "#b02f2c".
pub fn distance(pixel: test_tabs.TestColor, hex: Str) -> Int {
  rgb = hex[1..].parse_digits(16) else panic("it isn't in hex")
  (pixel.r - rgb / 65536).abs() + (pixel.g - rgb / 256 % 256).abs() + (pixel.b - rgb % 256).abs()
}
