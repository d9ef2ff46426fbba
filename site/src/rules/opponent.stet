// The computer player. It judges a cloth by what each patch can still become.
import json { Json }
import random
import ./cloth { Cloth, Patch }
import ./colors { Color, Dye, Side }
import ./game { Game, Move }
import ./grid { Spot }
import ./hope { hope_for }
import ./motifs { Motif }
import ./score

// `whim` is the most that chance adds to a move's worth, counted in patches of a scoring area. The
// best `second_thoughts` moves are then played out a little way, to see which of them lasts.
pub table Skill | label: Str   | whim: Int | second_thoughts: Size {
  apprentice    | "Apprentice" | 16        | 0
  artisan       | "Artisan"    | 1         | 0
  master        | "Master"     | 0         | 12
}

pub Skill is Json

// A patch in a largest area counts this many times over. Areas matter more as the boil gets near.
table area_weight(baths_to_come: Size) -> Int {
  1    => 12
  2    => 4
  else => 2
}

const moves_played_out = 3

data Option { move: Move, worth: Int }

// What each kind of patch is worth to a side in this round, less what it's worth to the other.
// A search looks these up millions of times, so they're worked out once.
type Prices { next_bath: Dye, of_patch: List<Int>, in_area: List<Int> }

fn kind_of(patch: Patch) -> Int {
  Int(patch.color) * 4
    + (if patch.is_waxed { 2 } else { 0 })
    + (if patch.is_pinned { 1 } else { 0 })
}

fn patch_of(kind: Int) -> Patch {
  Patch { color: Color.all[kind / 4], is_waxed: kind % 4 >= 2, is_pinned: kind % 2 == 1 }
}

fn advantage(side: Side, patch: Patch, baths: [Dye]) -> Int {
  hope_for(side, patch, baths) - hope_for(side.other(), patch, baths)
}

fn Prices.new(side: Side, baths: [Dye]) -> Prices {
  Prices {
    next_bath: baths[0],
    of_patch: List.filled_by(Color.all.size * 4, kind => advantage(side, patch_of(kind), baths)),
    in_area: Color.all.map(color => {
      dipped = Patch { color, is_waxed: not color.has(baths[0]) }
      area_weight(baths.size) * advantage(side, dipped, baths[1..])
    }),
  }
}

// Every patch counts by itself, and so do the largest areas that the next bath would make.
fn Prices.worth_of(self, cloth: Cloth) -> Int {
  tally = score.tally(cloth.map(patch => patch.dipped(@next_bath).color))
  cloth.sum(patch => @of_patch[kind_of(patch)])
    + Color.all.sum(color => tally.largest_area(color).size * @in_area[Int(color)])
}

// Of the moves that change the same patches with the same stamp, this keeps one.
fn options_in(game: Game, prices: Prices) -> List<Option> {
  var options = List<Option>(), tried = Set<(Motif, List<Spot>)>()
  for move in game.legal_moves() {
    changed = game.changed_by(move).sorted()
    if not tried.add((move.motif, copy changed)) { continue }
    options.push(Option {
      move,
      worth: prices.worth_of(cloth.stamped(game.cloth, move.tool, changed)),
    })
  }

  options
}

// What a move comes to once both players have gone on greedily for a while.
fn lasting_worth(game: Game, move: Move, prices: Prices) -> Int {
  var ahead = game.after([:press(move)])
  for _ in 0..moves_played_out {
    sign = if ahead.phase() == game.phase() { 1 } else { -1 }
    best = options_in(ahead, prices).max_by(option => sign * option.worth) else break
    ahead = ahead.after([:press(best.move)])
  }

  prices.worth_of(ahead.cloth)
}

// This is none if it's nobody's move.
pub fn choose_move(game: Game, skill: Skill, seed: Int) -> Move? {
  :working(side) = game.phase() else return none
  baths = game.baths_to_come()
  prices = Prices(side, baths)
  whim = 1 + skill.whim * hope.on_course * area_weight(baths.size)
  var rng = random.new(seed), options = options_in(game, prices)
  for edit option in options { option.worth += rng.below(whim) }
  options.sort_by(option => -option.worth)
  shortlist = options[..min(skill.second_thoughts, options.size)]
  lasting = shortlist.max_by(option => lasting_worth(game, option.move, prices))
  (lasting else try options.first()).move
}
