// How a finished game is announced.
import ./colors { Side }
import ./history { Setup }
import ./score { Tally }

pub data Verdict { headline: Text, detail: Text }

pub fn verdict(setup: Setup, tally: Tally) -> Verdict {
  winner = tally.leader() else return Verdict {
    headline: "A draw, {tally.score(:pure)} all",
    detail: "Both sides have the same number of patches in their colors, too.",
  }

  loser = winner.other()
  if tally.score(winner) > tally.score(loser) {
    return Verdict {
      headline: "{who_wins(setup, winner)}, {tally.score(winner)} to {tally.score(loser)}",
      detail: "The largest area of each target color is outlined on the cloth.",
    }
  }

  Verdict {
    headline: "{who_wins(setup, winner)} by a thread",
    detail: "It's {tally.score(winner)} all, but {winner.label} has more patches in its colors: "
      + "{tally.coverage(winner)} to {tally.coverage(loser)}.",
  }
}

fn who_wins(setup: Setup, side: Side) -> Text {
  computer = setup.computer else return "{side.label} wins"
  if computer.side == side { "The {computer.skill.name} wins" } else { "You win" }
}
