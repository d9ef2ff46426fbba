import test_tabs
import ../testing/samples { plain }
import ../testing/tabs { caption, open_game }

with test_tabs

test "the last move is told with the patches that it really changed" {
  expect caption(open_game(plain.at(:in_round(1, moves_made: 1))))
    == "Last move: Pure waxed 4 patches with the flower at E5."
  expect caption(open_game(plain.against(:diamond).at(:in_round(1, moves_made: 2))))
    == "Last move: the apprentice scraped 3 patches with the bud at A1."
}
