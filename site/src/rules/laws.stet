// What's proved of every step that a game allows, by subject: setup, picks, turns, wax and pins,
// dye, and reach. `Game.play` claims that a step that's refused changes nothing.
part of game

pub proof fn setup_never_changes(before: Game, step: Step, after: Game) {
  require before.then(step) == after
  claim after.baths == before.baths and after.pins == before.pins
  claim after.opener() == before.opener()

  // Once the draft is over, no step changes whose a color is.
  claim if before.shares.is_settled() { after.shares == before.shares }
}

// A pick gives the color to the side whose pick it was, and uses up no move.
pub proof fn pick_gives_the_color(before: Game, color: Color, after: Game) {
  require before.then(:pick(color)) == after
  claim after.shares.picks == before.shares.picks + [color]
  claim after.shares.owner(color) == before.shares.side_to_pick()
  claim identical(after, Game { ..before, shares: after.shares })
}

pub proof fn turns_come_in_order(before: Game, step: Step, after: Game) {
  require before.then(step) == after

  // A move uses up one turn and its stamp, and a bath gives the stamps back.
  claim if step is :press(move) { after.moves == before.moves + [move] }
  claim if step == :dip { after.moves.is_empty() }

  // The players alternate.
  claim if before.phase() is :working(side) { after.phase() != :working(side) }

  // Only the boil ends the game.
  claim after.is_boiled == (before.is_boiled or step == :boil)
}

// There's no passing, so whoever's turn it is has to have a move.
pub proof fn is_never_stuck(game: Game) {
  claim (game.phase() is :working(_)) == any move: Move { game.refusal_of(:press(move)) is none }

  if game.phase() is :working(_) { can_spare(game, 0) }
}

pub proof fn move_pins_what_it_changes(before: Game, move: Move, after: Game) {
  require before.then(:press(move)) == after

  spec lifts_pins = before.pins == :short and before.resists.size < 2

  // A move leaves alone whatever is pinned or isn't under its stamp, except that in the first two
  // rounds it takes short pins out.
  claim every spot: Spot {
    was = before.cloth[spot]
    if was.is_pinned or not move.footprint().has(spot) {
      after.cloth[spot] == if lifts_pins { Patch { ..was, is_pinned: false } } else { was }
    }
  }

  // The rest of what's under the stamp ends waxed or scraped, and is pinned if that changed it.
  claim every spot in move.footprint() {
    (was, now) = (before.cloth[spot], after.cloth[spot])
    if not was.is_pinned {
      now.is_waxed == (move.tool == :wax) and now.is_pinned == (now.is_waxed != was.is_waxed)
    }
  }

  // With short pins, in the first two rounds nothing is pinned but what the latest move changed.
  claim if lifts_pins {
    every spot: Spot {
      after.cloth[spot].is_pinned == (after.cloth[spot].is_waxed != before.cloth[spot].is_waxed)
    }
  }
}

// With either kind of pins, no move changes a patch that the move just before it changed.
pub proof fn reply_undoes_nothing(game: Game, move: Move, reply: Move, spot: Spot) {
  claim if game.then(:press(move)) is some(moved) and moved.then(:press(reply)) is some(replied) {
    moved.cloth[spot].is_waxed == game.cloth[spot].is_waxed
      or replied.cloth[spot].is_waxed == moved.cloth[spot].is_waxed
  }
}

// A bath takes the pins out and leaves the wax on.
pub proof fn bath_lifts_the_pins(before: Game, after: Game, spot: Spot) {
  require before.then(:dip) == after
  claim not after.cloth[spot].is_pinned
  claim after.cloth[spot].is_waxed == before.cloth[spot].is_waxed
}

pub proof fn boil_melts_the_wax(before: Game, after: Game, spot: Spot) {
  require before.then(:boil) == after
  claim not after.cloth[spot].is_waxed
}

pub proof fn dye_stays_in(before: Game, step: Step, after: Game, spot: Spot) {
  require before.then(step) == after

  // Only a bath changes a color, so scraping never removes dye, and nor does boiling.
  claim if step != :dip { after.cloth[spot].color == before.cloth[spot].color }

  // No step of any kind takes a dye out.
  claim every dye: Dye {
    if before.cloth[spot].color.has(dye) { after.cloth[spot].color.has(dye) }
  }

  // What's on record for a bath is the wax that was really there, and it's never rewritten.
  claim after.resists
    == if step == :dip { before.resists + [cloth.wax_on(before.cloth)] } else { before.resists }
}

// A color that's out of reach stays out of reach.
pub proof fn reach_only_shrinks(before: Game, step: Step, after: Game, spot: Spot, color: Color) {
  require before.then(step) == after
  claim if after.can_reach(spot, color) { before.can_reach(spot, color) }
}

// Whether some steps, all of them allowed, lead to a boiled cloth on which the patch has this
// color.
spec fn Game.can_end_with(self, spot: Spot, color: Color) -> Bool {
  decreases @steps_left()

  if @is_boiled { return @cloth[spot].color == color }
  any step: Step { @then(step) is some(next) and next.can_end_with(spot, color) }
}

// The colors that are called reachable are just those that the players can really bring about.
pub proof fn reach_is_exact(game: Game, spot: Spot, color: Color) {
  decreases game.steps_left()
  claim game.can_reach(spot, color) == game.can_end_with(spot, color)

  if not game.is_boiled {
    if game.can_reach(spot, color) { can_keep_in_reach(game, spot, color) }
    prove every step: Step {
      if game.then(step) is some(next) {
        next.can_reach(spot, color) == next.can_end_with(spot, color)
      }
    } by {
      if game.then(step) is some(next) { reach_is_exact(next, spot, color) }
    }
  }
}
