// The games that the tests play, whose outcomes were worked out separately.
import json
import test_tabs { BrowserTab }
import ../rules/cloth { Tool }
import ../rules/colors { Color, Dye, Side }
import ../rules/game { Move, Step }
import ../rules/grid { Spot }
import ../rules/helpers { at, picks }
import ../rules/history { Computer, History, Setup }
import ../rules/motifs { Motif }
import ./tabs { open_saved }

// It's played on the Ceplok design, with turmeric, madder and indigo, and Pure opens.
pub const script: List<Text> = [
  "Wax Flower E5", "Scrape Bud A1", "Wax Bird B3", "Scrape Reed E8", "Wax Fern G1",
  "Scrape Hook I4", "Wax Leaf B7", "Scrape Boat E2",
  "Dip in turmeric",
  "Wax Bud H7", "Scrape Flower E5", "Wax Boat B2", "Scrape Leaf B6", "Wax Hook G8",
  "Scrape Bird G3",
  "Dip in madder",
  "Scrape Bud B4", "Wax Reed E8", "Wax Fern E5", "Scrape Hook H7",
  "Dip in indigo",
  "Boil the cloth",
]

// Each color is its first letter, except that black is k and cream is a dot.
pub const finished_cloth = """
  ykyk.....
  y.ykkkpk.
  k...k.pkk
  kbbkpk..k
  .pkrrrk.k
  kppkrk.bk
  kp..k..gy
  ..koooygb
  ..kk.ky..
  """

// Whether the script leaves a patch bare for the first, second or third bath, counted from 0.
pub fn is_bare_for(bath: Int, spot: Spot) -> Bool {
  ["yogk", "ropk", "bgpk"][bath].has(finished_cloth.replace("\n", "")[spot])
}

// The color that the script gives a patch in these baths, which may be only the first few.
pub fn color_after(baths: [Dye], spot: Spot) -> Color {
  Color.all.first_where(color => Dye.all.all(dye => {
    color.has(dye) == (baths.find(dye) is some(bath) and is_bare_for(bath, spot))
  })) else panic("every mix is a color")
}

// One patch for each way of meeting the three baths.
pub const one_of_each: List<Text> = ["B2", "C1", "E5", "C4", "F8", "H7", "G2", "E2"]

// How many steps of the script it takes to get through no bath, one, two and all three.
pub const steps_through = [0, 9, 16, 21]

// A move may end with its number of turns, as in "Wax Hook B6 1".
pub fn step_of(line: Str) -> Step {
  if line.starts_with("Dip") { return :dip }
  if line.starts_with("Boil") { return :boil }
  words = line.words().list()
  :press(Move {
    tool: Tool.from_name(words[0].lower_ascii()) else panic("no such tool"),
    motif: Motif.from_name(words[1].lower_ascii()) else panic("no such stamp"),
    turns: if words.size > 3 { Int(words[3][0] - '0') } else { 0 },
    spot: at(words[2]),
  })
}

// A game with so many of the script's steps already taken.
pub fn scripted(steps: Int, setup: Setup = Setup { computer: none }) -> History {
  History { setup, steps: script[..steps].map(line => step_of(line)) }
}

pub fn open_game(steps: Int, setup: Setup = Setup { computer: none }) -> BrowserTab {
  open_saved(json.encode(scripted(steps, setup: setup)))
}

// Two friends draft on Ceplok, the baths are turmeric, madder and indigo, and Sun opens.
pub const friends_draft = Setup { kind: :drafted, computer: none }

// A draft with so many steps already taken, of the five picks and then the script.
pub fn drafting(steps: Int, setup: Setup = friends_draft, picked: [Color] = picks) -> History {
  History { setup, steps: (picked.map(color => Step.pick(color)) + scripted(22).steps)[..steps] }
}

pub fn open_draft(steps: Int, setup: Setup = friends_draft) -> BrowserTab {
  open_saved(json.encode(drafting(steps, setup: setup)))
}

// Two friends play Pure and Blend with short pins, and the rest is as for the script.
pub const short_pins = Setup { pins: :short, computer: none }

// A game that needs short pins, since its fourth move takes back most of its first.
pub const tug_of_war: List<Text> = [
  "Wax Flower E5", "Scrape Reed D5", "Wax Bird B3", "Scrape Fern E5", "Wax Leaf B7",
  "Scrape Hook I4", "Wax Boat E5", "Scrape Bud A1",
  "Dip in turmeric",
  "Wax Bud H7", "Scrape Flower B3", "Wax Fern G1", "Scrape Leaf H7", "Wax Hook G8",
  "Scrape Boat E5",
  "Dip in madder",
  "Scrape Bud D7", "Wax Fern E5", "Scrape Bird G8", "Wax Reed G6",
  "Dip in indigo",
  "Boil the cloth",
]

// A game with so many steps of the tug of war already taken.
pub fn tugged(steps: Int, setup: Setup = short_pins) -> History {
  History { setup, steps: tug_of_war[..steps].map(line => step_of(line)) }
}

pub fn open_tug(steps: Int, setup: Setup = short_pins) -> BrowserTab {
  open_saved(json.encode(tugged(steps, setup: setup)))
}

pub fn against(side: Side) -> Setup { Setup { computer: Computer { side, skill: :apprentice } } }
