import random
import ./helpers { drafted, fixed, moon, sun }

// Each color is its first letter, and cream is a dot.
fn picture_of(rows: Str) -> List<Color> {
  letters = rows.replace("\n", "")
  letters.bytes.map(letter => Color.all[".yrbogpk".bytes.find(letter) else panic("no such color")])
}

const sampler = """
  yyy.....r
  r.y......
  yy.bb....
  ...b.....
  ....bb...
  kkkkkkkkk
  oo.ooo...
  ....o...p
  p........
  """

test "only the largest area of a color counts, and corners and far edges don't join" {
  found = tally(picture_of(sampler))
  expect Color.all[1..].map(color => found.largest_area(color).size) == [4, 1, 3, 4, 0, 1, 9]
  expect found.score(:circle, fixed) == 8 and found.score(:diamond, fixed) == 5
  expect found.leader(fixed) == :circle
}

test "the score and the tie-break go by the colors that were drafted" {
  shares = drafted([:yellow, :purple, :red, :green, :blue])
  found = tally(picture_of(sampler))
  expect found.score(sun, shares) == 6 and found.score(moon, shares) == 7
  expect found.coverage(sun, shares) == 10 and found.coverage(moon, shares) == 11
  expect tally(picture_of("yy.rr.o" + ".".repeat(74))).leader(shares) == sun
  expect tally(picture_of("gg.pp.y" + ".".repeat(74))).leader(shares) == moon
}

test "coverage settles a tie, but doesn't outweigh the score" {
  tied = tally(picture_of("yy.oo.o" + ".".repeat(74)))
  expect tied.coverage(:circle, fixed) == 2
    and tied.coverage(:diamond, fixed) == 3
    and tied.leader(fixed) == :diamond
  expect tally(picture_of("yy.o.o.o" + ".".repeat(73))).leader(fixed) == :circle
}

test "an undyed cloth is a tie" {
  expect tally(List.filled(81, Color.cream)).leader(fixed) is none
}

// Every patch starts with its own label, and takes a like neighbor's lower one until none can.
fn labels_of(picture: [Color]) -> List<Int> {
  var labels = List.filled_by(81, spot => spot)
  loop {
    before = copy labels
    for a in 0..81 {
      for b in 0..81 {
        touches = (a % 9 - b % 9).abs() + (a / 9 - b / 9).abs() == 1
        if touches and picture[a] == picture[b] { labels[a] = min(labels[a], labels[b]) }
      }
    }

    if labels == before { return labels }
  }
}

test "the areas agree with a slow search" (seed: u32, palette: (Color, Color, Color)) {
  var rng = random.new(seed)
  picture = List.filled_by(81, _ => [palette.0, palette.1, palette.2][rng.below(3)])
  labels = labels_of(picture)
  for color in Color.all {
    sizes = grid.spots.map(label => if picture[label] == color {
      labels.count(it => it == label)
    } else {
      0
    })

    area = tally(picture).largest_area(color).sorted()
    expect area.size == sizes.max()
    if area.first() is some(first) {
      expect picture[first] == color
      expect area == grid.spots.filter(spot => labels[spot] == labels[first])
    }
  }
}
