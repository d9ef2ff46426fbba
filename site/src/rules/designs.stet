// The traditional designs that are already in wax when a game begins.
import json { Json }
import ./cloth { Mask }

// About half of each is waxed, since the two sides need wax and bare cloth equally.
pub table Design | label: Str | meaning: Str | rows: Str {
  ceplok         | "Ceplok"   | "Rosette"    | "##..#..## #..###..# ..##.##.. .##...##. ##..#..## .##...##. ..##.##.. #..###..# ##..#..##"
  parang         | "Parang"   | "Blades"     | "##..##..# #..##..## ..##..##. .##..##.. ##..##..# #..##..## ..##..##. .##..##.. ##..##..#"
  kawung         | "Kawung"   | "Palm fruit" | "##.....## ###...### .###.###. ..##.##.. ....#.... ..##.##.. .###.###. ###...### ##.....##"
  tumpal         | "Tumpal"   | "Peaks"      | "######### .###.###. ..#...#.. ......... ##.###.## ......... ..#...#.. .###.###. #########"
  poleng         | "Poleng"   | "Checks"     | "...###... ...###... ...###... ###...### ###.#.### ###...### ...###... ...###... ...###..."
}

pub Design is Json

pub fn Design.wax(self) -> Mask { @rows.replace(" ", "").bytes.map(mark => mark == '#') }

test "a design waxes about half of the cloth" {
  expect 37 <= each(Design.all).wax().count(is_waxed => is_waxed) <= 45
}
