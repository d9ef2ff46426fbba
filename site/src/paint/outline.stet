// The cloth's geometry, and the line round any set of its patches.
import ../rules/grid { Spot }

// Every picture of the cloth is drawn in these units, and scaled to its canvas.
pub const patch_size = 100.0
pub const hem = 50.0
pub const picture_size = patch_size * F64(grid.width) + 2.0 * hem

pub data Point { x: F64, y: F64 }

pub fn Point.toward(self, other: Point, share: F64) -> Point {
  Point { x: @x + (other.x - @x) * share, y: @y + (other.y - @y) * share }
}

pub fn Point.distance_to(self, other: Point) -> F64 { (other.x - @x).hypot(other.y - @y) }

pub fn center_of(spot: Spot) -> Point {
  Point {
    x: hem + patch_size * (F64(grid.column_of(spot)) + 0.5),
    y: hem + patch_size * (F64(grid.row_of(spot)) + 0.5),
  }
}

// This is none on the hem.
pub fn spot_under(point: Point) -> Spot? {
  column = try ((point.x - hem) / patch_size).floor().to_int()
  row = try ((point.y - hem) / patch_size).floor().to_int()
  grid.spot_at(column, row)
}

// One side of a patch, walked clockwise round it, in the direction (right, down).
data Edge { spot: Spot, right: Int, down: Int }

// The patch that's so many steps ahead and so many to the left, if it's one of `spots`.
fn Edge.member(self, ahead: Int, left: Int, spots: [Spot]) -> Spot? {
  found = try grid.shifted(@spot, ahead * @right + left * @down, ahead * @down - left * @right)
  if spots.has(found) { found } else { none }
}

// Turning right whenever it can keeps patches that touch only at a corner in separate loops.
fn Edge.next(self, spots: [Spot]) -> Edge {
  ahead = @member(1, 0, spots) else return Edge { spot: @spot, right: -@down, down: @right }
  beyond = @member(1, 1, spots) else return Edge { ..self, spot: ahead }
  Edge { spot: beyond, right: @down, down: -@right }
}

// Where this edge meets the next, once both have been moved inward by `inset`.
fn Edge.corner(self, next: Edge, inset: F64) -> Point {
  center = center_of(@spot)
  turn = F64(@right * next.down - @down * next.right)
  ahead = patch_size / 2.0 - turn * inset
  left = patch_size / 2.0 - inset
  Point {
    x: center.x + ahead * F64(@right) + left * F64(@down),
    y: center.y + ahead * F64(@down) - left * F64(@right),
  }
}

// Closed loops with a point at each patch's corner. Those round holes run the other way.
pub fn loops_round(spots: [Spot], inset: F64) -> List<List<Point>> {
  var loops = List<List<Point>>(), walked = Set<Edge>()
  for spot in spots {
    for (right, down) in [(1, 0), (0, 1), (-1, 0), (0, -1)] {
      var edge = Edge { spot, right, down }, points = List<Point>()
      if edge.member(0, 1, spots) is not none { continue }
      while walked.add(edge) {
        next = edge.next(spots)
        points.push(edge.corner(next, inset))
        edge = next
      }

      if not points.is_empty() { loops.push(points) }
    }
  }

  loops
}

// Nudges a point as an unsteady hand would. It's smooth, so lines that should meet still do.
pub fn Point.wavered(self) -> Point {
  Point {
    x: @x + 2.4 * (@y * 0.041 + @x * 0.013).sin() + 1.2 * (@y * 0.017 + 2.0).sin(),
    y: @y + 2.4 * (@x * 0.037 + @y * 0.011).cos() + 1.2 * (@x * 0.019 + 1.0).sin(),
  }
}
