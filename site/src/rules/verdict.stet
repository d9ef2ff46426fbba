// How a finished game is announced.
import ./colors { Side }
import ./history { Setup }
import ./score { Tally }
import ./shares { Shares }

pub data Verdict { headline: Text, detail: Text }

pub fn verdict(setup: Setup, shares: Shares, tally: Tally) -> Verdict {
  winner = tally.leader(shares) else return Verdict {
    headline: "A draw, {tally.score(:circle, shares)} all",
    detail: "Both sides have the same number of patches in their colors, too.",
  }

  loser = winner.other()
  if tally.score(winner, shares) > tally.score(loser, shares) {
    return Verdict {
      headline: "{who_wins(setup, winner)}, {tally.score(winner, shares)} to {tally.score(loser, shares)}",
      detail: "The largest area of each target color is outlined on the cloth.",
    }
  }

  Verdict {
    headline: "{who_wins(setup, winner)} by a thread",
    detail: "It's {tally.score(winner, shares)} all, but {setup.name_of(winner)} has more patches in its colors: "
      + "{tally.coverage(winner, shares)} to {tally.coverage(loser, shares)}.",
  }
}

fn who_wins(setup: Setup, side: Side) -> Text {
  computer = setup.computer else return "{setup.name_of(side)} wins"
  if computer.side == side { "The {computer.skill.name} wins" } else { "You win" }
}
