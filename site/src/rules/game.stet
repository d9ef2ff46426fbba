// A game from the undyed cloth to the boil. Nothing else can make or change one.
import json { Json }
import ./cloth { Cloth, Mask, Patch, Tool }
import ./colors { Color, Dye, Side }
import ./grid { Spot }
import ./motifs { Motif, Turns }
import ./reach { Standing, Standings }
import ./shares { Sharing, Shares }

part laws, proofs/game

pub const bath_count = 3

// The rounds get shorter. If the last were as long as the others, all that was built in the second
// could be stolen in it.
pub table moves_in_round(baths_done: Int) -> Int {
  0    => 8
  1    => 6
  2    => 4
  else => 0
}

pub type Baths = List<Dye>
  where it.size == bath_count and it[0] != it[1] and it[0] != it[2] and it[1] != it[2]

// Long pins hold until the bath. Short ones hold only against the reply, except in the last round.
pub table Pins | label: Str   | gist: Str {
  long         | "Long pins"  | "Hold until the bath"
  short        | "Short pins" | "For a tug of war"
}

pub Pins is Json

pub data Move { tool: Tool, motif: Motif, turns: Turns, spot: Spot }

pub Move is Json

pub type Step = pick(Color) | press(Move) | dip | boil

pub Step is Json

pub type Phase = picking(Side) | working(Side) | ready_to_dip(Dye) | ready_to_boil | boiled

// The side that's to pick or to move, if either is.
pub fn Phase.turn(self) -> Side? {
  match self {
    :picking(side) | :working(side) => side
    else => none
  }
}

pub type Refusal = out_of_order | not_on_offer | stamp_is_used | changes_nothing

pub type Game {
  pub readonly baths: Baths,
  pub readonly shares: Shares,
  pub readonly pins: Pins,
  pub readonly cloth: Cloth,
  // Where the wax was during each bath so far.
  pub readonly resists: List<Mask>,
  // The moves since the last bath.
  pub readonly moves: List<Move>,
  pub readonly is_boiled: Bool,
}
  claim @resists.size <= bath_count and @moves.size <= moves_in_round(@resists.size)
  claim if @is_boiled { @resists.size == bath_count }
  // Nothing is done to the cloth until the draft is over.
  claim @shares.is_settled() or (@resists.is_empty() and @moves.is_empty())
  // No stamp pins more than five patches, so there's always room to move.
  claim @cloth.count(patch => patch.is_pinned) <= 5 * @moves.size
  // A patch records exactly the baths that it met while unwaxed.
  claim every spot: Spot {
    every bath in 0..bath_count {
      @cloth[spot].color.has(@baths[bath]) == (bath < @resists.size and not @resists[bath][spot])
    }
  }

pub fn Game.new(
  baths: Baths,
  opener: Side,
  wax: Mask,
  sharing: Sharing = :fixed,
  pins: Pins = :long,
) -> Game {
  claim result.baths == baths and result.opener() == opener and result.pins == pins
  claim result.shares.sharing == sharing and result.shares.picks.is_empty()
  claim result.phase()
    == if sharing == :fixed { :working(opener) } else { :picking(opener.other()) }
  claim result.resists.is_empty() and result.moves.is_empty()
  claim every spot: Spot {
    result.cloth[spot] == Patch { color: :cream, is_waxed: wax[spot], is_pinned: false }
  }

  Game {
    baths,
    shares: Shares(sharing, opener),
    pins,
    cloth: cloth.undyed(wax),
    resists: [],
    moves: [],
    is_boiled: false,
  }
}

// The side that makes the first move of each round.
pub fn Game.opener(self) -> Side { @shares.opener }

pub fn Game.baths_done(self) -> Int { @resists.size }

pub fn Game.baths_to_come(self) -> [Dye] { @baths[@resists.size..] }

pub fn Game.moves_left(self) -> Int { moves_in_round(@resists.size) - @moves.size }

pub fn Game.phase(self) -> Phase {
  claim every side: Side {
    (result == :picking(side)) == (@shares.side_to_pick() == side)
  }

  claim (result is :working(_))
    == (@shares.is_settled() and @resists.size < 3 and @moves.size < [8, 6, 4][@resists.size])
  claim if result is :working(side) { (side == @opener()) == (@moves.size % 2 == 0) }
  claim if result is :ready_to_dip(dye) { dye == @baths[@resists.size] }
  claim (result == :ready_to_boil) == (@resists.size == 3 and not @is_boiled)
  claim (result == :boiled) == @is_boiled

  if @shares.side_to_pick() is some(side) { return :picking(side) }
  if @is_boiled { return :boiled }
  if @baths_done() == bath_count { return :ready_to_boil }
  if @moves_left() == 0 { return :ready_to_dip(@baths[@baths_done()]) }
  :working(@side_of_move(@moves.size))
}

// Moves are counted from 0 in each round.
pub fn Game.side_of_move(self, number: Int) -> Side {
  if number % 2 == 0 { @opener() } else { @opener().other() }
}

// Each stamp can be used once between baths, by whoever takes it first.
pub fn Game.has_stamp(self, motif: Motif) -> Bool { not @moves.any(move => move.motif == motif) }

// Whether, in this round, each move takes out the pins of the one before.
pub fn Game.replies_lift_pins(self) -> Bool { @pins == :short and @baths_done() < bath_count - 1 }

// Whether what's pinned now can be worked again before the bath. That takes a move after the reply.
pub fn Game.pins_lift_in_time(self) -> Bool { @replies_lift_pins() and @moves_left() > 1 }

pub fn Game.standing_of(self, spot: Spot) -> Standing {
  patch = @cloth[spot]
  is_locked = (patch.is_pinned and not @pins_lift_in_time()) or @moves_left() == 0
  Standing { color: patch.color, is_waxed: patch.is_waxed, is_locked }
}

pub fn Game.standings(self) -> Standings {
  claim every spot: Spot { result[spot] == @standing_of(spot) }

  List.filled_by(grid.patch_count, spot => @standing_of(spot))
}

// Whether some way of playing on, by both players, would leave this patch with this color.
pub fn Game.can_reach(self, spot: Spot, target: Color) -> Bool {
  // After the last bath, a patch can reach its own color and no other.
  claim if @baths_done() == bath_count { result == (target == @cloth[spot].color) }

  reach.can_reach(@standing_of(spot), @baths_to_come(), target)
}

pub fn Game.forecast(self) -> List<Color> {
  claim result.size == grid.patch_count
  claim every spot: Spot { @can_reach(spot, result[spot]) }

  // The page scores the forecast, so in the end that has to be the cloth itself.
  claim if @baths_done() == bath_count {
    every spot: Spot { result[spot] == @cloth[spot].color }
  }

  @cloth.map(patch => reach.forecast(patch, @baths_to_come()))
}

pub fn Move.footprint(self) -> List<Spot> { @motif.footprint(@turns, @spot) }

pub fn Game.changed_by(self, move: Move) -> List<Spot> {
  claim every spot: Spot {
    result.has(spot) == (move.footprint().has(spot) and @cloth[spot].takes(move.tool))
  }

  move.footprint().filter(spot => @cloth[spot].takes(move.tool))
}

// This is none if the step is allowed.
pub fn Game.refusal_of(self, step: Step) -> Refusal? {
  // A pick needs a draft that isn't over, and one of the six colors that nobody holds.
  claim if step is :pick(color) {
    (result is none)
      == (@phase() is :picking(_)
        and color != :cream
        and color != :black
        and @shares.owner(color) is none)
  }

  // Nobody can wax, scrape, dip or boil until it's over.
  claim if result is none and step is not :pick(_) { @shares.is_settled() }

  // A move needs a turn, a stamp that's unused in this round, and a patch that it would change.
  claim if step is :press(move) {
    (result is none)
      == (@phase() is :working(_)
        and (every earlier in @moves { earlier.motif != move.motif })
        and (any spot in move.footprint() {
          not @cloth[spot].is_pinned and @cloth[spot].is_waxed != (move.tool == :wax)
        }))
  }

  // Nobody can pass, by dipping or boiling early.
  claim if step == :dip { (result is none) == (@phase() is :ready_to_dip(_)) }
  claim if step == :boil { (result is none) == (@phase() == :ready_to_boil) }

  match (step, @phase()) {
    (:pick(color), :picking(_)) => if @shares.offers(color) { none } else { :not_on_offer }
    (:press(move), :working(_)) if not @has_stamp(move.motif) => :stamp_is_used
    (:press(move), :working(_)) if @changed_by(move).is_empty() => :changes_nothing
    (:press(_), :working(_)) | (:dip, :ready_to_dip(_)) | (:boil, :ready_to_boil) => none
    else => :out_of_order
  }
}

// laws.stet has what's proved of each step that this takes.
pub fn Game.play(edit self, step: Step) {
  claim fails == ((old self).refusal_of(step) is not none)
  claim if fails { identical(self, old self) }

  if @refusal_of(step) is some(refusal) { fail refusal }
  match step {
    :pick(color) => @shares.pick(color)
    :press(move) => {
      // Short pins hold against this move, so what it changes is found before they come out.
      changed = @changed_by(move)
      if @replies_lift_pins() { @cloth = cloth.unpinned(@cloth) }
      @cloth = cloth.stamped(@cloth, move.tool, changed)
      @moves.push(move)
    }
    :dip => {
      dye = @baths[@resists.size]
      @resists.push(cloth.wax_on(@cloth))
      @cloth = @cloth.map(patch => patch.dipped(dye))
      @moves.clear()
    }
    :boil => {
      @cloth = @cloth.map(patch => Patch { color: patch.color })
      @is_boiled = true
    }
  }
}

// The game after one step, or none if that's refused.
fn Game.then(self, step: Step) -> Game? {
  claim (result is none) == (@refusal_of(step) is not none)
  claim never panics
  claim terminates

  var game = copy self
  game.play(step) catch _ { return none }
  game
}

pub spec fn Game.replayed(self, steps: [Step]) -> Game {
  last = steps.last() else return self
  before = @replayed(steps[..steps.size - 1])
  before.then(last) else before
}

// The game after these steps, leaving out any that it refuses.
pub fn Game.after(self, steps: [Step]) -> Game {
  claim result == @replayed(steps)

  // However the game goes on, no patch ends with a color that was called out of its reach.
  claim if result.is_boiled {
    every spot: Spot { @can_reach(spot, result.cloth[spot].color) }
  }

  // Nor does any color change hands after the draft.
  claim if @shares.is_settled() { result.shares == @shares }

  var game = copy self
  for done, step in steps {
    invariant game == @replayed(steps[..done])
    invariant if @shares.is_settled() { game.shares == @shares }

    // What's in reach only ever shrinks.
    invariant every spot: Spot {
      every color: Color {
        if game.can_reach(spot, color) { @can_reach(spot, color) }
      }
    }

    game.play(step) catch _ { continue }
  }

  game
}
