// What's saved of a game: how it was set up, and every step since. The rest is found by replaying
// them, so not even a damaged save can make a cloth that the rules wouldn't.
import json { Json }
import ./colors { Side }
import ./designs { Design }
import ./game { Baths, Game, Pins, Step, only_baths_dye }
import ./grid { Spot }
import ./opponent { Skill }
import ./shares { Sharing }

pub data Computer { side: Side, skill: Skill }

// The defaults are the game that a newcomer gets.
pub data Setup {
  sharing: Sharing = :fixed,
  pins: Pins = :long,
  design: Design = :ceplok,
  baths: Baths = [:turmeric, :madder, :indigo],
  opener: Side = :circle,
  // This is none when two people share the screen.
  computer: Computer? = Computer { side: :diamond, skill: :apprentice },
  seed: u32 = 0,
}

pub data History { setup: Setup = Setup {}, steps: List<Step> = [] }

pub Computer is Json
pub Setup is Json { sharing as "kind" }
pub History is Json

pub fn Setup.new_game(self) -> Game {
  claim result.pins == @pins

  Game(@baths, @opener, @design.wax(), sharing: @sharing, pins: @pins)
}

pub fn Setup.is_person(self, side: Side) -> Bool { @computer?.side != side }

pub fn Setup.name_of(self, side: Side) -> Str { @sharing.name_of(side) }

// How a side's player is named in the middle of a sentence.
pub fn Setup.player_of(self, side: Side) -> Text {
  computer = @computer else return @name_of(side)
  if computer.side == side { "the {computer.skill.name}" } else { "you" }
}

pub fn History.game(self) -> Game { @setup.new_game().after(@steps) }

// The patches that the last move changed, until the next bath.
pub fn History.latest_change(self) -> List<Spot> {
  var game = @setup.new_game(), changed = List<Spot>()
  for step in @steps {
    changes = if step is :press(move) { game.changed_by(move) } else { [] }
    game.play(step) catch _ { continue }
    changed = changes
  }

  changed
}

// The same position always gets the same answer, whichever tab asks.
pub fn History.seed_for_next_move(self) -> Int { Int(@setup.seed) * 100 + @steps.size }

// Goes back to before the last move or pick that a person has made since the last bath, which can't
// be undone.
pub fn History.undone(self) -> History? {
  claim if result is some(earlier) {
    earlier.setup == @setup
      and earlier.steps.size < @steps.size
      and earlier.steps == @steps[..earlier.steps.size]
  }

  // Undo never takes dye out.
  claim if result is some(earlier) {
    every spot: Spot {
      earlier.game().cloth[spot].color == @game().cloth[spot].color
    }
  }

  now = @game()
  for size in reverse 0..@steps.size {
    earlier = History { setup: @setup, steps: @steps[..size] }
    game = earlier.game()
    if game.baths_done() < now.baths_done() { break }
    if (game.moves.size < now.moves.size or game.shares.picks.size < now.shares.picks.size)
        and game.phase().turn() is some(side)
        and @setup.is_person(side) {
      proof only_baths_dye(@setup.new_game(), @steps, size)
      return earlier
    }
  }

  none
}
