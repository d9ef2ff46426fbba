// The cloth itself: its hem, its colors and their patterns, and its weave.
import browser
import math { pi }
import random
import ../rules/colors { Color }
import ../rules/grid { Spot }
import ./outline { hem, patch_size, picture_size }
import ./patterns { look_of }
import ./pens { Pen, apart, fill, path_round, stroke }

// The hem is never waxed, so it has the color of every bath so far.
pub fn paint_hem(pen: Pen, color: Color) {
  look = look_of(color)
  pen.fill_style = look.ground
  pen.fill_rect(0, 0, picture_size, picture_size)
  pen.fill_style = look_of(:cream).ground
  pen.fill_rect(
    hem - 5.0,
    hem - 5.0,
    picture_size - 2.0 * hem + 10.0,
    picture_size - 2.0 * hem + 10.0,
  )
  stitches = Path2D()
  stitches.rect(8, 8, picture_size - 16.0, picture_size - 16.0)
  apart(pen, () => {
    pen.set_line_dash([9, 9])
    stroke(pen, stitches, look.ink, 2.0)
  })
}

// A row of spearheads along each side of the hem, in these colors by turns.
pub fn paint_border(pen: Pen, colors: [Color]) {
  apart(pen, () => {
    for _ in 0..4 {
      for i in 0..27 {
        spearhead = Path2D("M{hem + F64(i) * patch_size / 3.0 + 4.0} 39h25l-12.5-23Z")
        fill(pen, spearhead, look_of(colors[i % colors.size]).ground)
        stroke(pen, spearhead, look_of(:cream).ground, 1.5)
      }

      pen.translate(picture_size, 0)
      pen.rotate(pi / 2.0)
    }
  })
}

// Each color stops just short of the next, which leaves the pale lines that batik is known for.
pub fn paint_colors(pen: Pen, picture: [Color]) {
  for color in Color.all {
    spots = grid.spots.filter(spot => picture[spot] == color)
    paint_color(pen, color, spots, path_round(spots, 2.5, 0.2))
  }
}

pub fn paint_color(pen: Pen, color: Color, spots: [Spot], region: Path2D) {
  look = look_of(color)
  tile = Path2D(look.pattern.path)
  tiles = Path2D()
  for spot in spots {
    center = outline.center_of(spot)
    tiles.add_path(tile, e: center.x - patch_size / 2.0, f: center.y - patch_size / 2.0)
  }

  apart(pen, () => {
    pen.clip(region)
    fill(pen, region, look.ground)
    stroke(pen, tiles, look.ink, look.pattern.line_width)

    // Dye pools along the edge of its area.
    stroke(pen, region, look.ground, 9.0)
    if color != :cream { stroke(pen, region, "rgb(30 10 0 / 0.16)", 6.0) }
  })
}

// Uneven threads and soft folds, which are the same on every cloth.
pub fn paint_weave(pen: Pen) {
  var rng = random.new(1)
  for thread in 0..250 {
    at = F64(thread) * 4.0
    pen.fill_style = "rgb(60 40 20 / {(rng.float() * 0.11).to_fixed(3)})"
    pen.fill_rect(at, 0, 1.4, picture_size)
    pen.fill_style = "rgb(255 250 235 / {(rng.float() * 0.11).to_fixed(3)})"
    pen.fill_rect(0, at, picture_size, 1.4)
  }

  folds = pen.create_linear_gradient(0, 0, picture_size, picture_size / 5.0)
  for i, depth in [0.1, 0.0, 0.05, 0.0, 0.02, 0.07, 0.0, 0.03, 0.11] {
    folds.add_color_stop(F64(i) / 8.0, "rgb(30 15 5 / {depth})")
  }

  pen.fill_style = folds
  pen.fill_rect(0, 0, picture_size, picture_size)
}

// Faint lines between the patches, and the letters and numbers that name them.
pub fn paint_guides(pen: Pen, hem_color: Color) {
  lines = Path2D()
  for i in 1..grid.width {
    at = hem + patch_size * F64(i)
    lines.rect(at, hem, 0, picture_size - 2.0 * hem)
    lines.rect(hem, at, picture_size - 2.0 * hem, 0)
  }

  stroke(pen, lines, "rgb(120 95 60 / 0.3)", 1.5)
  pen.font = "600 22px Georgia, serif"
  pen.fill_style = if hem_color is :cream | :yellow { "#5d4524" } else { "#f3ead4" }
  for i in 0..grid.width {
    at = hem + patch_size * (F64(i) + 0.5)
    pen.fill_text(grid.letter_of(i), at, 29)
    pen.fill_text("{i + 1}", 27, at)
  }
}
