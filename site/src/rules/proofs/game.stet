// Why a game never gets stuck, why each reachable color can be reached, and why Undo keeps the dye.
part of game

spec fn Game.steps_left(self) -> Int {
  if @is_boiled {
    0
  } else {
    1 + (bath_count - @resists.size) * 9 + 8 - @moves.size + @shares.picks_left()
  }
}

// There are more stamps than moves in a round.
proof fn has_a_stamp(game: Game) {
  claim any motif in Motif.all { game.has_stamp(motif) }

  if Motif.all.all(motif => not game.has_stamp(motif)) {
    pigeonhole(Motif.all, motif => motif, game.moves.map(move => move.motif))
  }
}

// At most 35 patches are pinned before a move, and at least 42 are too far away for one stamp to
// cover both.
proof fn has_room(game: Game, spot: Spot) {
  require game.moves.size < 8
  claim any other: Spot {
    (other - spot).abs() > 19 and not game.cloth[other].is_pinned
  }

  low = max(spot - 19, 0)
  high = min(spot + 20, grid.patch_count)
  prove game.cloth[..low].count(patch => patch.is_pinned) < low
    or game.cloth[high..].count(patch => patch.is_pinned) < grid.patch_count - high
}

spec fn Game.move_on(self, spot: Spot, motif: Motif) -> Move {
  Move { tool: if @cloth[spot].is_waxed { :scrape } else { :wax }, motif, turns: 0, spot }
}

proof fn can_work(game: Game, spot: Spot) {
  require game.phase() is :working(_) and not game.cloth[spot].is_pinned
  claim any move: Move {
    game.refusal_of(:press(move)) is none
      and move.spot == spot
      and game.cloth[spot].takes(move.tool)
  }

  has_a_stamp(game)
  if Motif.all.first_where(motif => game.has_stamp(motif)) is some(motif) {
    prove game.refusal_of(:press(game.move_on(spot, motif))) is none
  }
}

proof fn can_spare(game: Game, spot: Spot) {
  require game.phase() is :working(_)
  claim any move: Move {
    game.refusal_of(:press(move)) is none and not move.footprint().has(spot)
  }

  has_room(game, spot)
  prove every other: Spot {
    if (other - spot).abs() > 19 and not game.cloth[other].is_pinned {
      any move: Move {
        game.refusal_of(:press(move)) is none and not move.footprint().has(spot)
      }
    }
  } by {
    can_work(game, other)
  }
}

spec fn keeps_in_reach(game: Game, step: Step, spot: Spot, color: Color) -> Bool {
  game.then(step) is some(next) and next.can_reach(spot, color)
}

proof fn can_keep_in_reach(game: Game, spot: Spot, color: Color) {
  require game.can_reach(spot, color) and not game.is_boiled
  claim any step: Step { keeps_in_reach(game, step, spot, color) }

  if game.phase() is :working(_) {
    // A patch that needs work while it's under a short pin waits for a move elsewhere to free it.
    if color.has(game.baths[game.resists.size]) == game.cloth[spot].is_waxed
        and not game.cloth[spot].is_pinned {
      can_work(game, spot)
      prove every move: Move {
        if game.refusal_of(:press(move)) is none
            and move.spot == spot
            and game.cloth[spot].takes(move.tool) {
          keeps_in_reach(game, :press(move), spot, color)
        }
      }
    } else {
      can_spare(game, spot)
      prove every move: Move {
        if game.refusal_of(:press(move)) is none and not move.footprint().has(spot) {
          keeps_in_reach(game, :press(move), spot, color)
        }
      }
    }
  } else if game.phase() is :picking(_) {
    prove keeps_in_reach(game, :pick(game.shares.on_offer()[0]), spot, color)
  } else if game.phase() == :ready_to_boil {
    prove keeps_in_reach(game, :boil, spot, color)
  } else {
    prove keeps_in_reach(game, :dip, spot, color)
  }
}

// Steps that include no bath change no color.
pub proof fn only_baths_dye(game: Game, steps: [Step], count: Int) {
  require 0 <= count <= steps.size

  spec earlier = game.replayed(steps[..count])
  spec later = game.replayed(steps)
  claim earlier.baths_done() <= later.baths_done()
  claim if earlier.baths_done() == later.baths_done() {
    every spot: Spot { earlier.cloth[spot].color == later.cloth[spot].color }
  }

  if count < steps.size { only_baths_dye(game, steps[..steps.size - 1], count) }
}
