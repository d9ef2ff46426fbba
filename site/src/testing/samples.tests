// The games that the tests play, whose outcomes were worked out separately.
import ../rules/cloth { Tool }
import ../rules/colors { Color, Dye, Side }
import ../rules/game { Baths, Move, Pins, Step }
import ../rules/grid { Spot }
import ../rules/helpers { at, picks }
import ../rules/history { Computer, History, Setup }
import ../rules/motifs { Motif }
import ../rules/opponent { Skill }
import ./positions { Position }

// A whole game. After any picks, each line is a step.
pub data Sample { setup: Setup, picks: List<Color> = [], lines: List<Text> }

// Two friends play Pure and Blend with long pins on Ceplok. The baths are turmeric, madder and
// indigo, and Pure opens.
pub const plain = Sample {
  setup: Setup { computer: none },
  lines: [
    "Wax Flower E5", "Scrape Bud A1", "Wax Bird B3", "Scrape Reed E8", "Wax Fern G1",
    "Scrape Hook I4", "Wax Leaf B7", "Scrape Boat E2",
    "Dip in turmeric",
    "Wax Bud H7", "Scrape Flower E5", "Wax Boat B2", "Scrape Leaf B6", "Wax Hook G8",
    "Scrape Bird G3",
    "Dip in madder",
    "Scrape Bud B4", "Wax Reed E8", "Wax Fern E5", "Scrape Hook H7",
    "Dip in indigo",
    "Boil the cloth",
  ],
}

// The same table with short pins, which it needs, since its fourth move takes back most of its
// first.
pub const tug = Sample {
  setup: Setup { pins: :short, computer: none },
  lines: [
    "Wax Flower E5", "Scrape Reed D5", "Wax Bird B3", "Scrape Fern E5", "Wax Leaf B7",
    "Scrape Hook I4", "Wax Boat E5", "Scrape Bud A1",
    "Dip in turmeric",
    "Wax Bud H7", "Scrape Flower B3", "Wax Fern G1", "Scrape Leaf H7", "Wax Hook G8",
    "Scrape Boat E5",
    "Dip in madder",
    "Scrape Bud D7", "Wax Fern E5", "Scrape Bird G8", "Wax Reed G6",
    "Dip in indigo",
    "Boil the cloth",
  ],
}

// The same two games after a draft, in which Sun opens.
pub const draft = plain.after_draft(picks)
pub const drafted_tug = tug.after_draft(picks)

// Its largest areas have from no patches to ten.
pub const lopsided = Sample {
  setup: Setup { design: :parang, opener: :diamond, computer: none },
  lines: [
    "Scrape Wave C8 1", "Wax Hook B6 1", "Scrape Boat C5 1", "Wax Bud C4", "Scrape Fern E5",
    "Wax Leaf F4 1", "Scrape Bird G4 3", "Wax Flower F2", "Dip",
    "Scrape Boat D3 1", "Wax Wave E7 1", "Scrape Flower C5", "Wax Leaf B8", "Scrape Fern A6 3",
    "Wax Hook G4 1", "Dip",
    "Scrape Wave E7 1", "Wax Boat B6", "Scrape Leaf B8", "Wax Reed D3 1", "Dip", "Boil",
  ],
}

pub fn Sample.at(self, position: Position) -> History {
  steps = @picks.map(color => Step.pick(color)) + @lines.map(line => step_of(line))
  History { setup: @setup, steps: steps[..position.steps(is_drafted: not @picks.is_empty())] }
}

// What's played from this position, such as "Wax Flower E5".
pub fn Sample.line_at(self, position: Position) -> Text { @lines[position.steps()] }

pub fn Sample.after_draft(self, picked: [Color]) -> Sample {
  Sample { ..self, setup: Setup { ..@setup, sharing: :drafted }, picks: picked }
}

// The computer takes this side.
pub fn Sample.against(self, side: Side, skill: Skill = :apprentice, seed: u32 = 0) -> Sample {
  Sample { ..self, setup: Setup { ..@setup, computer: Computer { side, skill }, seed } }
}

pub fn Sample.in_baths(self, baths: Baths) -> Sample {
  Sample { ..self, setup: Setup { ..@setup, baths } }
}

pub fn Sample.opened_by(self, opener: Side) -> Sample {
  Sample { ..self, setup: Setup { ..@setup, opener } }
}

pub fn Sample.with_pins(self, pins: Pins) -> Sample {
  Sample { ..self, setup: Setup { ..@setup, pins } }
}

// A move may end with its number of turns, as in "Wax Hook B6 1".
pub fn step_of(line: Str) -> Step {
  if line.starts_with("Dip") { return :dip }
  if line.starts_with("Boil") { return :boil }
  words = line.words().list()
  :press(Move {
    tool: Tool.from_name(words[0].lower_ascii()) else panic("no such tool"),
    motif: Motif.from_name(words[1].lower_ascii()) else panic("no such stamp"),
    turns: if words.size > 3 { Int(words[3][0] - '0') } else { 0 },
    spot: at(words[2]),
  })
}

// How the plain game ends. Each color is its first letter, but black is k and cream is a dot.
pub const finished_cloth = """
  ykyk.....
  y.ykkkpk.
  k...k.pkk
  kbbkpk..k
  .pkrrrk.k
  kppkrk.bk
  kp..k..gy
  ..koooygb
  ..kk.ky..
  """

// Whether the plain game leaves a patch bare for the first, second or third bath, counted from 0.
pub fn is_bare_for(bath: Int, spot: Spot) -> Bool {
  ["yogk", "ropk", "bgpk"][bath].has(finished_cloth.replace("\n", "")[spot])
}

// The color that the plain game gives a patch in these baths, which may be only the first few.
pub fn color_after(baths: [Dye], spot: Spot) -> Color {
  Color.all.first_where(color => Dye.all.all(dye => {
    color.has(dye) == (baths.find(dye) is some(bath) and is_bare_for(bath, spot))
  })) else panic("every mix is a color")
}

// One patch for each way of meeting the three baths.
pub const one_of_each: List<Text> = ["B2", "C1", "E5", "C4", "F8", "H7", "G2", "E2"]
