fn corners(points: [Point]) -> Text {
  points.map(point => "{point.x.to_fixed(0)},{point.y.to_fixed(0)}").join(" ")
}

test "an inset moves outer and inner corners inward" {
  expect loops_round([0, 9, 10], 10.0).map(points => corners(points))
    == ["140,60 140,160 240,160 240,240 150,240 60,240 60,150 60,60"]
}

test "patches that touch at a corner get a loop each, and so does a hole" {
  expect loops_round([0, 10], 0.0).size == 2
  expect loops_round([0, 1, 2, 9, 11, 18, 19, 20], 0.0).map(points => points.size) == [12, 4]
}

fn signed_area(points: [Point]) -> F64 {
  var twice = 0.0
  for i, a in points {
    b = points[(i + 1) % points.size]
    twice += a.x * b.y - b.x * a.y
  }

  twice / 2.0
}

test "the loops enclose just as much as the patches cover" (spots: List<Spot>) {
  area = loops_round(spots, 0.0).sum(points => signed_area(points))
  expect area == F64(Set.of(spots).size) * patch_size * patch_size
}

test "a point finds its patch, and the hem has none" (spot: Spot) {
  expect spot_under(center_of(spot)) == spot
  expect spot_under(Point { x: 49.0, y: 500.0 }) is none
  expect spot_under(Point { x: 500.0, y: 951.0 }) is none
}
