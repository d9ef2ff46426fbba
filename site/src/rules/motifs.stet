// The stamps that both players share.
import json { Json }
import ./grid { Spot }

// A shape's rows are separated by spaces. The O is the part that's held over the chosen patch.
pub table Motif | label: Str | shape: Str {
  flower        | "Flower"   | ".#. #O# .#."
  leaf          | "Leaf"     | "## O# #."
  boat          | "Boat"     | "#.# #O#"
  wave          | "Wave"     | "#.. #O. .##"
  bud           | "Bud"      | "O# ##"
  fern          | "Fern"     | "#O# .#."
  hook          | "Hook"     | "#. O. ##"
  reed          | "Reed"     | "#O##"
  bird          | "Bird"     | "#. O#"
}

pub Motif is Json

// How many quarter turns a stamp has been given, clockwise.
pub type Turns = Int where 0 <= it < 4

// A part of a stamp, measured from the part that's held.
pub data Offset { right: Int, down: Int }

const turned_offsets =
  Motif.all.map(motif => List.filled_by(4, turns => read_shape(motif.shape, turns)))

fn read_shape(shape: Str, turns: Int) -> List<Offset> {
  rows = shape.split(' ').list()
  held_row = rows.find_where(row => row.has('O')) else panic("a shape needs an O")
  held_column = rows[held_row].bytes.find('O') else panic("that row has an O")
  var offsets = List<Offset>()
  for down, row in rows {
    for right, mark in row.bytes {
      if mark == '.' { continue }
      var offset = Offset { right: right - held_column, down: down - held_row }
      for _ in 0..turns { offset = Offset { right: -offset.down, down: offset.right } }
      offsets.push(offset)
    }
  }

  offsets
}

pub fn Motif.offsets(self, turns: Turns) -> [Offset] { turned_offsets[Int(self)][turns] }

// The patches under the stamp when it's held over `spot`. It may hang over the cloth's edge.
pub fn Motif.footprint(self, turns: Turns, spot: Spot) -> List<Spot> {
  // Each part lands at its own distance from the part that's held, so none wraps round an edge.
  claim every under: Spot {
    result.has(under) == @offsets(turns).has(Offset {
      right: grid.column_of(under) - grid.column_of(spot),
      down: grid.row_of(under) - grid.row_of(spot),
    })
  }

  // A stamp is small, which leaves room to work on one patch and spare another.
  claim result.size <= 5 and result.has(spot)
  claim every under in result { (under - spot).abs() <= 19 }

  @offsets(turns).filter_map(offset => grid.shifted(spot, offset.right, offset.down))
}
