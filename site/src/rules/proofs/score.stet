// Why the search finds each color's largest area.
part of score

// No patch of the same color touches it from outside.
spec fn is_whole(spots: [Spot], picture: [Color]) -> Bool {
  every spot in spots {
    every other: Spot {
      if touches(spot, other) and picture[other] == picture[spot] { spots.has(other) }
    }
  }
}

// Each area has been seen either whole or not at all.
spec fn is_closed(is_seen: [Bool], picture: [Color]) -> Bool {
  every spot: Spot {
    every other: Spot {
      if touches(spot, other) and picture[other] == picture[spot] {
        is_seen[spot] == is_seen[other]
      }
    }
  }
}

spec fn has_no_area_above(limit: Int, start: Spot, picture: [Color]) -> Bool {
  every spots: List<Spot> {
    if spots.first() == start and is_area(spots, picture, picture[start]) { spots.size <= limit }
  }
}

// An area that starts inside a whole one never leaves it, so it can be no larger.
proof fn bounds_its_areas(whole: [Spot], start: Spot, picture: [Color]) {
  require picture.size == patch_count and is_whole(whole, picture) and whole.has(start)
  claim has_no_area_above(whole.size, start, picture)

  prove every spots: List<Spot> {
    if spots.first() == start and is_area(spots, picture, picture[start]) {
      spots.size <= whole.size
    }
  } by {
    stays_within(whole, spots, spots.size, picture)
    pigeonhole(spots, spot => spot, whole)
  }
}

proof fn stays_within(whole: [Spot], spots: [Spot], count: Int, picture: [Color]) {
  require picture.size == patch_count and 1 <= count <= spots.size
  require is_whole(whole, picture)
    and whole.has(spots[0])
    and is_area(spots, picture, picture[spots[0]])
  claim every i in 0..count { whole.has(spots[i]) }

  if count > 1 { stays_within(whole, spots, count - 1, picture) }
}

// The area's patches, and no others, have become seen.
spec fn has_marked(area: [Spot], before: [Bool], after: [Bool]) -> Bool {
  (every spot: Spot { after[spot] == (before[spot] or area.has(spot)) })
    and every spot in area { not before[spot] }
}

// The like neighbors of its first `count` patches have been seen.
spec fn has_searched(area: [Spot], count: Int, picture: [Color], is_seen: [Bool]) -> Bool {
  0 <= count <= area.size and every i in 0..count {
    every other: Spot {
      if touches(area[i], other) and picture[other] == picture[area[i]] { is_seen[other] }
    }
  }
}
