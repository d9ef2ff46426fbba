// Questions that a player can ask about the whole cloth at once.
import ./colors { Color, Side }
import ./game { Game }
import ./grid { Spot }
import ./hope
import ./reach

pub type Lens = reaching(Color) | given_up_by(Side)

// The patches that a lens picks out.
pub fn spots_in(lens: Lens, game: Game) -> List<Spot> {
  claim every spot: Spot {
    result.has(spot) == match lens {
      :reaching(color) => game.can_reach(spot, color)
      :given_up_by(side) => game.shares.is_settled() and every target: Color {
        if game.shares.owner(target) == side { not game.can_reach(spot, target) }
      }
    }
  }

  // No patch is left out of the search.
  prove every spot: Spot { grid.spots.has(spot) }
  grid.spots.filter(spot => match lens {
    :reaching(color) => game.can_reach(spot, color)
    :given_up_by(side) => hope.has_given_up(side, game, spot)
  })
}

// How many times a patch has to be waxed or scraped to reach a color. This is none if it can't.
pub fn distance(game: Game, spot: Spot, color: Color) -> Int? {
  claim (result is none) == not game.can_reach(spot, color)

  if not game.can_reach(spot, color) { return none }
  reach.chores(game.standing_of(spot), game.baths_to_come(), color).size
}

// Such as "wax now, scrape before indigo", for a color that the patch can reach.
pub fn directions(game: Game, spot: Spot, color: Color) -> Text {
  baths = game.baths_to_come()
  chores = reach.chores(game.standing_of(spot), baths, color)
  if chores.is_empty() { return "leave it as it is" }

  // Nobody can work a patch during a draft, or until its short pin has come out.
  is_free = game.phase() is :working(_) and not game.cloth[spot].is_pinned
  chores
    .map(chore => if is_free and chore.before == baths[0] {
      "{chore.tool.name} now"
    } else {
      "{chore.tool.name} before {chore.before.name}"
    })
    .join(", ")
}
