// The traditional designs that are already in wax when a game begins.
import json { Json }
import ./cloth { Mask }

pub table Design | label: Str | gist: Str {
  ceplok         | "Ceplok"   | "Rosette"
  parang         | "Parang"   | "Blades"
  kawung         | "Kawung"   | "Palm fruit"
  tumpal         | "Tumpal"   | "Peaks"
  poleng         | "Poleng"   | "Checks"
}

pub Design is Json

// About half of each is waxed, since the two sides need wax and bare cloth equally.
const ceplok_rows = """
  ##..#..##
  #..###..#
  ..##.##..
  .##...##.
  ##..#..##
  .##...##.
  ..##.##..
  #..###..#
  ##..#..##
  """

const parang_rows = """
  ##..##..#
  #..##..##
  ..##..##.
  .##..##..
  ##..##..#
  #..##..##
  ..##..##.
  .##..##..
  ##..##..#
  """

const kawung_rows = """
  ##.....##
  ###...###
  .###.###.
  ..##.##..
  ....#....
  ..##.##..
  .###.###.
  ###...###
  ##.....##
  """

const tumpal_rows = """
  #########
  .###.###.
  ..#...#..
  .........
  ##.###.##
  .........
  ..#...#..
  .###.###.
  #########
  """

const poleng_rows = """
  ...###...
  ...###...
  ...###...
  ###...###
  ###.#.###
  ###...###
  ...###...
  ...###...
  ...###...
  """

table rows_of(design: Design) -> Str {
  :ceplok => ceplok_rows
  :parang => parang_rows
  :kawung => kawung_rows
  :tumpal => tumpal_rows
  :poleng => poleng_rows
}

pub fn Design.wax(self) -> Mask {
  rows_of(self).replace("\n", "").bytes.map(mark => mark == '#')
}

test "a design waxes about half of the cloth" {
  expect 37 <= each(Design.all).wax().count(is_waxed => is_waxed) <= 45
}
