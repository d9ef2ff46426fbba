import ./colors { Color }
import ./helpers { fixed }

fn top_row(colors: [Color]) -> Tally {
  score.tally(colors + List.filled(81 - colors.size, Color.cream))
}

test "the winner's score comes first, whoever that is" {
  expect verdict(Setup {}, fixed, top_row([:red, :red, :green])).headline == "You win, 2 to 1"
  expect verdict(Setup {}, fixed, top_row([:green])).headline == "The apprentice wins, 1 to 0"
  expect verdict(Setup { computer: none }, fixed, top_row([:green])).headline
    == "Blend wins, 1 to 0"
}

test "a tie is explained" {
  expect verdict(Setup {}, fixed, top_row([:red, :green, :red])) == Verdict {
    headline: "You win by a thread",
    detail: "It's 1 all, but Pure has more patches in its colors: 2 to 1.",
  }

  expect verdict(Setup {}, fixed, top_row([:green, :red, :green])) == Verdict {
    headline: "The apprentice wins by a thread",
    detail: "It's 1 all, but Blend has more patches in its colors: 2 to 1.",
  }

  expect verdict(Setup {}, fixed, top_row([:red, :green])).headline == "A draw, 1 all"
}
