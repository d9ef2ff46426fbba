// The move that a player is lining up: the tool, the stamp and where it's held.
import widgets/toasts
import ../rules/cloth { Patch, Tool }
import ../rules/game { Game, Move }
import ../rules/grid { Spot }
import ../rules/motifs { Motif, Turns }
import ./computer
import ./offer_focus
import ./session
import ./vat

// A stamp that's resting stays where it is until it's moved or pressed. One that's hovering follows
// the mouse.
type Grip = lifted | hovering | resting

pub var tool = Tool.wax
pub var turns: Turns = 0
var preferred = Motif.flower
pub var last_spot = grid.middle
var grip = Grip.lifted

pub live cursor = if @grip == :lifted { none } else { some(@last_spot) }
pub live is_resting = @grip == :resting

// Once a stamp has been used, the hand takes the first that's left.
pub live motif = if session.game.has_stamp(@preferred) {
  @preferred
} else {
  Motif.all.first_where(motif => session.game.has_stamp(motif)) else panic("a stamp is always left")
}

pub live move = if session.person_to_move is not none
    and not vat.is_busy
    and @cursor is some(spot) {
  some(Move { tool: @tool, motif: @motif, turns: @turns, spot })
} else {
  none
}

pub fn choose_tool(tool: Tool) { @tool = tool }
pub fn choose_motif(motif: Motif) { @preferred = motif }

pub fn take_next_motif() {
  left = Motif.all.filter(motif => session.game.has_stamp(motif))
  held = left.find(@motif) else panic("the stamp in hand is unused")
  @preferred = left[(held + 1) % left.size]
}

pub fn turn() { @turns = (@turns + 1) % 4 }

pub fn lift() { @grip = :lifted }

pub fn hover_over(spot: Spot?) {
  @grip = if spot is none { :lifted } else { :hovering }
  @last_spot = spot else @last_spot
}

pub fn rest_on(spot: Spot) {
  @grip = :resting
  @last_spot = spot
}

// The first nudge only brings the cursor back to where it last was.
pub fn nudge(right: Int, down: Int) {
  rest_on(
    if @grip == :lifted {
      @last_spot
    } else {
      grid.shifted(@last_spot, right, down) else @last_spot
    }
  )
}

pub fn press() {
  chosen = @move else return
  if session.game.changed_by(chosen).is_empty() {
    toasts.show(why_nothing_changes(chosen), duration: 3s)
    return
  }

  session.take_step(:press(chosen))
  lift()
}

// Lines up the move or the pick that the master would make.
pub action suggest() {
  skip if running

  if not session.is_persons_turn { return }
  asked = session.history
  hint = (await computer.think(asked.game(), :master, 0)) else panic("it's someone's turn")
  if session.history != asked { return }
  match hint {
    :pick(color) => offer_focus.suggest(color)
    :press(move) => {
      (@tool, @preferred, @turns) = (move.tool, move.motif, move.turns)
      rest_on(move.spot)
    }
    :dip | :boil => panic("the master only picks and moves")
  }
}

// A hint that's still awaited for an earlier position would hold up the next.
task drop_hint {
  restart on session.history

  suggest.stop()
}

fn why_nothing_changes(move: Move) -> Str {
  under = move.footprint().map(spot => session.game.cloth[spot])
  is_held_by_pin = under.any(patch => Patch { ..patch, is_pinned: false }.takes(move.tool))
  if is_held_by_pin or under.all(patch => patch.is_pinned) {
    return how_long_pins_hold(session.game)
  }

  match move.tool {
    :wax => "There's no bare patch to wax there. Move the stamp, or choose Scrape."
    :scrape => "There's no wax to scrape there. Move the stamp, or choose Wax."
  }
}

fn how_long_pins_hold(game: Game) -> Str {
  if game.pins_lift_in_time() {
    "Pinned patches can't be changed by this move. Their pins come out after it."
  } else if game.replies_lift_pins() {
    "Pinned patches can't be changed by this move, which is the round's last."
  } else {
    "Pinned patches can't be changed until after the next bath."
  }
}
