// A side scores the largest connected area of each of its three colors.
import ./colors { Color, Side }
import ./grid { Spot, patch_count }

// The largest area of each color and its number of patches, in the order of `Color.all`.
pub type Tally { areas: List<List<Spot>>, counts: List<Int> }

// Of two areas that are equally large, this keeps the one that begins nearer the top.
pub fn tally(picture: [Color]) -> Tally {
  require picture.size == patch_count

  var areas = List.filled(Color.all.size, List<Spot>())
  var counts = List.filled(Color.all.size, 0)
  var is_seen = [false; patch_count]
  for spot, color in picture {
    if is_seen[spot] { continue }
    area = area_around(spot, picture, edit is_seen)
    counts[Int(color)] += area.size
    if area.size > areas[Int(color)].size { areas[Int(color)] = area }
  }

  Tally { areas, counts }
}

fn area_around(start: Spot, picture: [Color], edit is_seen: [Bool; patch_count]) -> List<Spot> {
  var area: List<Spot> = [start], next = 0
  is_seen[start] = true
  while next < area.size {
    for neighbor in grid.neighbors(area[next]) {
      if not is_seen[neighbor] and picture[neighbor] == picture[start] {
        is_seen[neighbor] = true
        area.push(neighbor)
      }
    }

    next += 1
  }

  area
}

pub fn Tally.largest_area(self, color: Color) -> [Spot] { @areas[Int(color)] }

pub fn Tally.score(self, side: Side) -> Int { side.targets.sum(color => @largest_area(color).size) }

// All the patches in a side's colors, joined or not.
pub fn Tally.coverage(self, side: Side) -> Int { side.targets.sum(color => @counts[Int(color)]) }

// Coverage settles a tie in the score. This is none if that's tied too.
pub fn Tally.leader(self) -> Side? {
  claim every side: Side {
    if @score(side) > @score(side.other()) { result == side }
  }

  pure = (@score(:pure), @coverage(:pure))
  blend = (@score(:blend), @coverage(:blend))
  if pure > blend { :pure } else if blend > pure { :blend } else { none }
}
