// The move that a player is lining up: the tool, the stamp and where it's held.
import widgets/toasts
import ../rules/cloth { Tool }
import ../rules/game { Move }
import ../rules/grid { Spot }
import ../rules/motifs { Motif, Turns }
import ./session

pub var tool = Tool.wax
pub var turns: Turns = 0
var preferred = Motif.flower
var last_spot = grid.middle
var is_aimed = false

pub live cursor = if @is_aimed { some(@last_spot) } else { none }

// Once a stamp has been used, the hand takes the first that's left.
pub live motif = if session.game.has_stamp(@preferred) {
  @preferred
} else {
  Motif.all.first_where(motif => session.game.has_stamp(motif)) else @preferred
}

pub live move = if session.mover is not none and @cursor is some(spot) {
  some(Move { tool: @tool, motif: @motif, turns: @turns, spot })
} else {
  none
}

pub fn choose_tool(tool: Tool) { @tool = tool }
pub fn choose_motif(motif: Motif) { @preferred = motif }
pub fn turn() { @turns = (@turns + 1) % 4 }

pub fn aim(spot: Spot?) {
  @is_aimed = spot is not none
  @last_spot = spot else @last_spot
}

// The first nudge only brings the cursor back to where it last was.
pub fn nudge(right: Int, down: Int) {
  if @is_aimed {
    @last_spot = grid.shifted(@last_spot, right, down) else @last_spot
  }

  @is_aimed = true
}

pub fn press() {
  chosen = @move else return
  if session.game.changed_by(chosen).is_empty() {
    toasts.show(why_nothing_changes(chosen), duration: 3s)
    return
  }

  session.take_step(:press(chosen))
  @is_aimed = false
}

fn why_nothing_changes(move: Move) -> Str {
  if move.footprint().all(spot => session.game.cloth[spot].is_pinned) {
    return "Pinned patches can't be changed until after the next bath."
  }

  match move.tool {
    :wax => "There's no bare patch to wax there. Move the stamp, or choose Scrape."
    :scrape => "There's no wax to scrape there. Move the stamp, or choose Wax."
  }
}
