// Names for the points in a game, so that a test can say where it starts.

// Rounds and baths are counted from 1. In a draft, `start` is before the first pick.
pub type Position =
  | start
  | after_picks(Int)
  | start_of_round(Int)
  | in_round(Int, moves_made: Int)
  | before_last_move(round: Int)
  | before_bath(Int)
  | before_boil
  | boiled

pub const round_lengths = [8, 6, 4]

// How many steps it takes to get here.
pub fn Position.steps(self, is_drafted: Bool = false) -> Int {
  opening = if is_drafted { 5 } else { 0 }
  match self {
    :start => 0
    :after_picks(count) => count
    :start_of_round(round) => opening + steps_before(round)
    :in_round(round, moves_made) => opening + steps_before(round) + moves_made
    :before_last_move(round) => opening + steps_before(round) + round_lengths[round - 1] - 1
    :before_bath(round) => opening + steps_before(round) + round_lengths[round - 1]
    :before_boil => opening + steps_before(4)
    :boiled => opening + steps_before(4) + 1
  }
}

// Each earlier round has had its moves and its bath.
fn steps_before(round: Int) -> Int { round_lengths[..round - 1].sum(moves => moves + 1) }
