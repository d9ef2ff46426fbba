// The game that's being played. It's kept in the browser, and is the same in every tab.
import random
import storage
import ../rules/colors { Dye, Side }
import ../rules/designs { Design }
import ../rules/game { Pins, Step }
import ../rules/history { Computer, History, Setup }
import ../rules/shares { Sharing }

live saved = storage.slot("game", History {})

pub live history = @saved.value
pub live setup = @history.setup
pub live game = @history.game()
pub live phase = @game.phase()

// The side that someone at this screen may move now.
pub live person_to_move = if @phase is :working(side) and @setup.is_person(side) {
  some(side)
} else {
  none
}

// The side that someone at this screen may pick a color for now.
pub live person_to_pick = if @phase is :picking(side) and @setup.is_person(side) {
  some(side)
} else {
  none
}

pub live is_persons_turn = @person_to_move is not none or @person_to_pick is not none

// The side that advice is for: a lone player's own, or else whichever picks or moves next.
pub live advised = @setup.computer.map(computer => computer.side.other())
  else @person_to_pick
  else @game.side_of_move(@game.moves.size)

// If another tab has changed the game meanwhile, this only catches up with it, and returns false.
pub fn save(next: History) -> Bool {
  seen = @history
  @saved.change(it => {
    if it != seen { return false }
    it = next
    true
  })
}

// Does nothing if the rules refuse the step.
pub fn take_step(step: Step) {
  if @game.refusal_of(step) is not none { return }
  _ = save(History { setup: @setup, steps: @history.steps + [step] })
}

pub live can_undo = @history.undone() is not none

pub fn undo() {
  earlier = @history.undone() else return
  _ = save(earlier)
}

pub live is_under_way = not @history.steps.is_empty() and not @game.is_boiled

// Returns false if this tab had fallen behind, and so hadn't shown the game that would be lost.
pub fn begin(
  sharing: Sharing,
  pins: Pins,
  design: Design,
  computer: Computer?,
  opener: Side,
) -> Bool {
  seed = u32(Random.below(1_000_000))
  var baths: List<Dye> = Dye.all, rng = random.new(seed)
  rng.shuffle(edit baths)
  save(History { setup: Setup { sharing, pins, design, baths, opener, computer, seed } })
}

// The same players go on to the next design, and the other one opens.
pub fn play_again() {
  design = Design.all[(Int(@setup.design) + 1) % Design.all.size]
  _ = begin(@setup.sharing, @setup.pins, design, @setup.computer, @setup.opener.other())
}
