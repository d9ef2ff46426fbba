// A game from the undyed cloth to the boil. Nothing else can make or change one.
import json { Json }
import ./cloth { Cloth, Mask, Patch, Tool }
import ./colors { Color, Dye, Side }
import ./grid { Spot }
import ./motifs { Motif, Turns }
import ./reach

pub const bath_count = 3

// The rounds get shorter. If the last were as long as the others, all that was built in the second
// could be stolen in it.
pub table moves_in_round(baths_done: Int) -> Int {
  0    => 8
  1    => 6
  2    => 4
  else => 0
}

pub type Baths = List<Dye>
  where it.size == bath_count and it[0] != it[1] and it[0] != it[2] and it[1] != it[2]

pub data Move { tool: Tool, motif: Motif, turns: Turns, spot: Spot }

pub Move is Json

pub type Step = press(Move) | dip | boil

pub Step is Json

pub type Phase = working(Side) | ready_to_dip(Dye) | ready_to_boil | boiled

pub type Refusal = out_of_order | stamp_is_used | changes_nothing

pub type Game {
  pub readonly baths: Baths,
  pub readonly opener: Side,
  pub readonly cloth: Cloth,
  // Where the wax was during each bath so far.
  pub readonly resists: List<Mask>,
  // The moves since the last bath.
  pub readonly moves: List<Move>,
  pub readonly is_boiled: Bool,
}
  claim @resists.size <= bath_count and @moves.size <= moves_in_round(@resists.size)
  claim if @is_boiled { @resists.size == bath_count }
  // A patch records exactly the baths that it met while unwaxed.
  claim every spot: Spot {
    every bath in 0..bath_count {
      @cloth[spot].color.has(@baths[bath]) == (bath < @resists.size and not @resists[bath][spot])
    }
  }

pub fn Game.new(baths: Baths, opener: Side, wax: Mask) -> Game {
  Game { baths, opener, cloth: cloth.undyed(wax), resists: [], moves: [], is_boiled: false }
}

pub fn Game.baths_done(self) -> Int { @resists.size }

pub fn Game.baths_to_come(self) -> [Dye] { @baths[@resists.size..] }

pub fn Game.moves_left(self) -> Int { moves_in_round(@resists.size) - @moves.size }

pub fn Game.phase(self) -> Phase {
  if @is_boiled { return :boiled }
  if @baths_done() == bath_count { return :ready_to_boil }
  if @moves_left() == 0 { return :ready_to_dip(@baths[@baths_done()]) }
  :working(@side_of_move(@moves.size))
}

// Moves are counted from 0 in each round.
pub fn Game.side_of_move(self, number: Int) -> Side {
  if number % 2 == 0 { @opener } else { @opener.other() }
}

// Each stamp can be used once between baths, by whoever takes it first.
pub fn Game.has_stamp(self, motif: Motif) -> Bool { not @moves.any(move => move.motif == motif) }

// Once a round's moves are used up, every patch is as good as pinned.
pub fn Game.standing_of(self, spot: Spot) -> Patch {
  patch = @cloth[spot]
  Patch { ..patch, is_pinned: patch.is_pinned or @moves_left() == 0 }
}

// Whether some way of playing on, by both players, would leave this patch with this color.
pub fn Game.can_reach(self, spot: Spot, target: Color) -> Bool {
  // After the last bath, a patch can reach its own color and no other.
  claim if @baths_done() == bath_count { result == (target == @cloth[spot].color) }

  reach.can_reach(@standing_of(spot), @baths_to_come(), target)
}

pub fn Game.forecast(self) -> List<Color> {
  @cloth.map(patch => reach.forecast(patch, @baths_to_come()))
}

pub fn Move.footprint(self) -> List<Spot> { @motif.footprint(@turns, @spot) }

pub fn Game.changed_by(self, move: Move) -> List<Spot> {
  move.footprint().filter(spot => @cloth[spot].takes(move.tool))
}

// This is none if the step is allowed.
pub fn Game.refusal_of(self, step: Step) -> Refusal? {
  match (step, @phase()) {
    (:press(move), :working(_)) if not @has_stamp(move.motif) => :stamp_is_used
    (:press(move), :working(_)) if @changed_by(move).is_empty() => :changes_nothing
    (:press(_), :working(_)) | (:dip, :ready_to_dip(_)) | (:boil, :ready_to_boil) => none
    else => :out_of_order
  }
}

pub fn Game.play(edit self, step: Step) {
  claim fails == ((old self).refusal_of(step) is not none)
  claim if fails { identical(self, old self) }

  // The order of the baths never changes.
  claim @baths == old @baths

  // Only a bath changes a color, so scraping never removes dye, and nor does boiling.
  claim if step != :dip {
    every spot: Spot { @cloth[spot].color == old @cloth[spot].color }
  }

  // No step of any kind takes a dye out.
  claim every spot: Spot {
    every dye: Dye {
      if old @cloth[spot].color.has(dye) { @cloth[spot].color.has(dye) }
    }
  }

  // What's on record for a bath is the wax that was really there, and it's never rewritten.
  claim @resists
    == if succeeds and step == :dip {
      old @resists + [cloth.wax_on(old @cloth)]
    } else {
      old @resists
    }

  // A color that's out of reach stays out of reach.
  claim every spot: Spot {
    every color: Color {
      if @can_reach(spot, color) { (old self).can_reach(spot, color) }
    }
  }

  // A move leaves alone whatever is pinned or isn't under its stamp.
  claim if step is :press(move) {
    every spot: Spot {
      if old @cloth[spot].is_pinned or not move.footprint().has(spot) {
        @cloth[spot] == old @cloth[spot]
      }
    }
  }

  // The players alternate.
  claim if succeeds and (old self).phase() is :working(side) { @phase() != :working(side) }

  if @refusal_of(step) is some(refusal) { fail refusal }
  match step {
    :press(move) => {
      @cloth = cloth.stamped(@cloth, move.tool, move.footprint())
      @moves.push(move)
    }
    :dip => {
      dye = @baths[@resists.size]
      @resists.push(cloth.wax_on(@cloth))
      @cloth = @cloth.map(patch => patch.dipped(dye))
      @moves.clear()
    }
    :boil => {
      @cloth = @cloth.map(patch => Patch { color: patch.color })
      @is_boiled = true
    }
  }
}

// The game after these steps, leaving out any that it refuses.
pub fn Game.after(self, steps: [Step]) -> Game {
  // However the game goes on, no patch ends with a color that was called out of its reach.
  claim if result.is_boiled {
    every spot: Spot { @can_reach(spot, result.cloth[spot].color) }
  }

  var game = copy self
  for step in steps {
    invariant every spot: Spot {
      every color: Color {
        if game.can_reach(spot, color) { @can_reach(spot, color) }
      }
    }

    game.play(step) catch _ { continue }
  }

  game
}

// Every move that the player may make. Two may have the same effect.
pub fn Game.legal_moves(self) -> List<Move> {
  var moves = List<Move>()
  if @phase() is not :working(_) { return moves }
  for motif in Motif.all.filter(motif => @has_stamp(motif)) {
    for turns in 0..4 {
      for spot in 0..grid.patch_count {
        under = motif.footprint(turns, spot)
        for tool in Tool.all {
          if under.any(at => @cloth[at].takes(tool)) {
            moves.push(Move { tool, motif, turns, spot })
          }
        }
      }
    }
  }

  moves
}
