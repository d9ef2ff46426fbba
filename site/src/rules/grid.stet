// Places on the cloth, which is a square of patches numbered row by row.

pub const width = 9
pub const patch_count = width * width

pub type Spot = Int where 0 <= it < patch_count

pub const middle: Spot = patch_count / 2
pub const spots: List<Spot> = List.filled_by(patch_count, spot => Spot(spot))

pub fn column_of(spot: Spot) -> Int { spot % width }
pub fn row_of(spot: Spot) -> Int { spot / width }

// This is none beyond the cloth's edge.
pub fn spot_at(column: Int, row: Int) -> Spot? {
  claim (result is not none) == (0 <= column < width and 0 <= row < width)
  claim if result is some(spot) { column_of(spot) == column and row_of(spot) == row }

  if 0 <= column < width and 0 <= row < width { row * width + column } else { none }
}

pub fn shifted(spot: Spot, right: Int, down: Int) -> Spot? {
  spot_at(column_of(spot) + right, row_of(spot) + down)
}

const neighbor_lists = List.filled_by(patch_count, spot => {
  [(0, -1), (1, 0), (0, 1), (-1, 0)].filter_map(((right, down)) => shifted(spot, right, down))
})

// The patches that share an edge with this one. Touching at a corner doesn't count.
pub fn neighbors(spot: Spot) -> [Spot] {
  claim every other: Spot { result.has(other) == share_an_edge(spot, other) }

  neighbor_lists[spot]
}

pub spec fn share_an_edge(a: Spot, b: Spot) -> Bool {
  (column_of(a) - column_of(b)).abs() + (row_of(a) - row_of(b)).abs() == 1
}

// Columns are lettered from the left and rows are numbered from the top, so the middle is E5.
pub fn name_of(spot: Spot) -> Text { "{letter_of(column_of(spot))}{row_of(spot) + 1}" }

pub fn letter_of(column: Int) -> Str { "ABCDEFGHI"[column..column + 1] }

expect name_of(0) == "A1" and name_of(11) == "C2" and name_of(80) == "I9"
expect shifted(8, 1, 0) is none and shifted(8, -1, 1) == 16
