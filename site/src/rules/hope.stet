// How much the computer player hopes for from each patch, and when it gives up on one.
import ./colors { Color, Dye, Side }
import ./game { Game, Step }
import ./grid { Spot }
import ./reach { Standing }
import ./shares { Shares }

// The hope for a target that a patch will reach if it's left alone.
pub const on_course = 20

// A target that takes more work is worth less, but it's never worth nothing.
table hope_after(chores: Size) -> Int {
  0    => on_course
  1    => 12
  2    => 6
  else => 2
}

fn hope_of(patch: Standing, baths: [Dye], target: Color) -> Int {
  if not reach.can_reach(patch, baths, target) { return 0 }
  hope_after(reach.chores(patch, baths, target).size)
}

// What a patch is worth to a side, when `baths` are still to come.
pub fn hope_for(side: Side, shares: Shares, patch: Standing, baths: [Dye]) -> Int {
  claim result >= 0
  claim (result == 0) == every target: Color {
    if shares.owner(target) == side { not reach.can_reach(patch, baths, target) }
  }

  Color.all.sum(color => if shares.owner(color) == side { hope_of(patch, baths, color) } else { 0 })
}

// Nothing is given up during a draft, when a side may have no color yet.
pub fn has_given_up(side: Side, game: Game, spot: Spot) -> Bool {
  claim result
    == (game.shares.is_settled() and every target: Color {
      if game.shares.owner(target) == side { not game.can_reach(spot, target) }
    })

  game.shares.is_settled()
    and hope_for(side, game.shares, game.standing_of(spot), game.baths_to_come()) == 0
}

// No way of playing on would have won a patch that was given up.
pub proof fn loses_nothing_by_giving_up(side: Side, game: Game, spot: Spot, steps: [Step]) {
  require has_given_up(side, game, spot)

  spec ending = game.after(steps)
  claim if ending.is_boiled { ending.shares.owner(ending.cloth[spot].color) != side }
}
