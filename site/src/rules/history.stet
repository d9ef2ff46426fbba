// What's saved of a game: how it was set up, and every step since. The rest is found by replaying
// them, so not even a damaged save can make a cloth that the rules wouldn't.
import json { Json }
import ./colors { Side }
import ./designs { Design }
import ./game { Baths, Game, Step }
import ./grid { Spot }

pub data Setup {
  design: Design = :ceplok,
  baths: Baths = [:turmeric, :madder, :indigo],
  opener: Side = :pure,
}

pub data History { setup: Setup = Setup {}, steps: List<Step> = [] }

pub Setup is Json
pub History is Json

pub fn Setup.new_game(self) -> Game { Game(@baths, @opener, @design.wax()) }

pub fn History.game(self) -> Game { @setup.new_game().after(@steps) }

// The patches that the last move changed, until the next bath.
pub fn History.latest_change(self) -> List<Spot> {
  some(:press(move)) = @steps.last() else return []
  @setup.new_game().after(@steps[..@steps.size - 1]).changed_by(move)
}
