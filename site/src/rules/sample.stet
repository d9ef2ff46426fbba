// A game between two artisans, from which the guide takes its pictures.
import ./cloth { Tool }
import ./game { Game, Move, Step }
import ./grid { Spot }
import ./history { Setup }
import ./motifs { Motif, Turns }

const steps: List<Step> = [
  press(:wax, :flower, 0, 40),
  press(:scrape, :wave, 1, 40),
  press(:wax, :boat, 3, 44),
  press(:scrape, :leaf, 3, 60),
  press(:wax, :hook, 2, 13),
  press(:scrape, :fern, 3, 24),
  press(:wax, :bud, 0, 28),
  press(:scrape, :reed, 1, 47),
  :dip,
  press(:wax, :wave, 1, 68),
  press(:scrape, :boat, 2, 20),
  press(:wax, :leaf, 0, 74),
  press(:scrape, :fern, 3, 22),
  press(:wax, :flower, 0, 42),
  press(:scrape, :bud, 0, 0),
  :dip,
  press(:wax, :boat, 2, 20),
  press(:scrape, :wave, 1, 68),
  press(:scrape, :leaf, 2, 64),
  press(:scrape, :bud, 0, 65),
  :dip,
  :boil,
]

fn press(tool: Tool, motif: Motif, turns: Turns, spot: Spot) -> Step {
  :press(Move { tool, motif, turns, spot })
}

pub fn after(count: Int) -> Game { Setup { design: :kawung }.new_game().after(steps[..count]) }

expect after(22).is_boiled
