// A side scores the largest connected area of each of its three colors.
import ./colors { Color, Side }
import ./grid { Spot, patch_count }
import ./shares { Shares }

part proofs/score

// The largest area of each color and its number of patches, in the order of `Color.all`.
pub type Tally { areas: List<List<Spot>>, counts: List<Int> }
  claim @areas.size == Color.all.size and @counts.size == Color.all.size

// Of two areas that are equally large, this keeps the one that begins nearer the top.
pub fn tally(picture: [Color]) -> Tally {
  require picture.size == patch_count

  // What's found for a color is an area of it, and there's no larger one.
  claim every color: Color { is_area(result.largest_area(color), picture, color) }
  claim every color: Color {
    every spots: List<Spot> {
      if is_area(spots, picture, color) { spots.size <= result.largest_area(color).size }
    }
  }

  claim every color: Color {
    result.counts[Int(color)] == picture.count(it => it == color)
  }

  var areas = List.filled(Color.all.size, List<Spot>())
  var counts = List.filled(Color.all.size, 0)
  var is_seen = [false; patch_count]
  for spot, color in picture {
    invariant is_closed(is_seen, picture) and every earlier in 0..spot { is_seen[earlier] }

    // No area among the patches that have been seen is larger than the one that's kept.
    invariant every start: Spot {
      if is_seen[start] {
        has_no_area_above(areas[Int(picture[start])].size, start, picture)
      }
    }

    counts[Int(color)] += 1
    if is_seen[spot] { continue }
    area = area_around(spot, picture, edit is_seen)
    prove every start in area { has_no_area_above(area.size, start, picture) } by {
      bounds_its_areas(area, start, picture)
    }

    if area.size > areas[Int(color)].size { areas[Int(color)] = area }
  }

  Tally { areas, counts }
}

spec fn touches(a: Spot, b: Spot) -> Bool {
  opaque
  grid.share_an_edge(a, b)
}

// Patches of one color, each listed once, and each sharing an edge with an earlier one.
spec fn is_area(spots: [Spot], picture: [Color], color: Color) -> Bool {
  (every spot in spots { picture[spot] == color })
    and (every later in 0..spots.size {
      every earlier in 0..later { spots[earlier] != spots[later] }
    })
    and (every later in 1..spots.size {
      any earlier in 0..later { touches(spots[earlier], spots[later]) }
    })
}

fn area_around(start: Spot, picture: [Color], edit is_seen: [Bool; patch_count]) -> List<Spot> {
  proved require picture.size == patch_count and not is_seen[start] and is_closed(is_seen, picture)
  claim result.has(start) and is_area(result, picture, picture[start]) and is_whole(result, picture)
  claim has_marked(result, old is_seen, is_seen)

  spec before = is_seen
  var area: List<Spot> = [start], next = 0
  is_seen[start] = true
  while next < area.size {
    invariant has_marked(area, before, is_seen) and has_searched(area, next, picture, is_seen)

    spec here = area[next]
    for tried, neighbor in grid.neighbors(area[next]) {
      invariant next < area.size and area[next] == here
      invariant area.has(start) and is_area(area, picture, picture[start])
      invariant has_marked(area, before, is_seen) and has_searched(area, next, picture, is_seen)
      invariant every other in grid.neighbors(here)[..tried] {
        if picture[other] == picture[start] { is_seen[other] }
      }

      if not is_seen[neighbor] and picture[neighbor] == picture[start] {
        is_seen[neighbor] = true
        area.push(neighbor)
      }
    }

    next += 1
  }

  area
}

pub fn Tally.largest_area(self, color: Color) -> [Spot] { @areas[Int(color)] }

pub fn Tally.score(self, side: Side, shares: Shares) -> Int {
  claim result == Color.all.sum(color => if shares.owner(color) == side {
    @largest_area(color).size
  } else {
    0
  })

  shares.targets(side).sum(color => @largest_area(color).size)
}

// All the patches in a side's colors, joined or not.
pub fn Tally.coverage(self, side: Side, shares: Shares) -> Int {
  claim result
    == Color.all.sum(color => if shares.owner(color) == side { @counts[Int(color)] } else { 0 })

  shares.targets(side).sum(color => @counts[Int(color)])
}

// Coverage settles a tie in the score. This is none if that's tied too.
pub fn Tally.leader(self, shares: Shares) -> Side? {
  claim every side: Side {
    if @score(side, shares) > @score(side.other(), shares) { result == side }
  }

  claim if @score(:circle, shares) == @score(:diamond, shares) {
    every side: Side {
      (result == side) == (@coverage(side, shares) > @coverage(side.other(), shares))
    }
  }

  circle = (@score(:circle, shares), @coverage(:circle, shares))
  diamond = (@score(:diamond, shares), @coverage(:diamond, shares))
  if circle > diamond { :circle } else if diamond > circle { :diamond } else { none }
}
