// The veins that dye leaves where it seeps through cracks in the wax. They're only ornament, and
// don't change the color that a patch counts as.
import browser
import math { tau }
import random
import ../rules/colors { Dye }
import ../rules/grid { Spot }
import ./outline { Point, picture_size }
import ./patterns { look_of }
import ./pens { Pen, apart, path_round, stroke }

data Crack { from: Point, to: Point }

// The same seed gives the same cracks, so each bath runs into some that earlier ones have stained.
pub fn paint_crackle(pen: Pen, dye: Dye, waxed: [Spot], seed: Int) {
  var shape = random.new(seed), seepage = random.stream(seed, 1 + Int(dye))
  apart(pen, () => {
    pen.clip(path_round(waxed, 2.5, 0.2))
    pen.global_composite_operation = :multiply
    for (forks_across, strength) in [(13, 1.0), (27, 0.3)] {
      // Each crack is dry, damp or flooded. Those of a kind are stroked together, which is faster.
      veins = List.filled_by(3, _ => Path2D())
      for crack in web_of_cracks(forks_across, edit shape) {
        veins[seepage.below(3)].add_path(jagged(crack, edit shape))
      }

      stain(pen, veins[1], dye, strength / 2.0)
      stain(pen, veins[2], dye, strength)
    }
  })
}

// `flow` runs from 0 to 1.
fn stain(pen: Pen, veins: Path2D, dye: Dye, flow: F64) {
  ground = look_of(dye.color()).ground
  pen.global_alpha = 0.07 * flow
  stroke(pen, veins, ground, 7.0)
  pen.global_alpha = 0.18 + 0.42 * flow
  stroke(pen, veins, ground, 0.6 + 1.3 * flow)
}

// Cracks meet in threes, like the walls of a honeycomb that has been shaken out of shape.
fn web_of_cracks(across: Int, edit rng: random.Rng) -> List<Crack> {
  gap = picture_size / F64(across - 1)
  forks = List.filled_by(across * across, i => Point {
    x: gap * (F64(i % across) + rng.float() - 0.5),
    y: gap * (F64(i / across) + rng.float() - 0.5),
  })

  var cracks = List<Crack>()
  for row in 0..across - 1 {
    for column in 0..across - 1 {
      here = row * across + column
      cracks.push(Crack { from: forks[here], to: forks[here + 1] })
      if (row + column) % 2 == 0 {
        cracks.push(Crack { from: forks[here], to: forks[here + across] })
      }
    }
  }

  cracks
}

fn jagged(crack: Crack, edit rng: random.Rng) -> Path2D {
  var points: List<Point> = [crack.from, crack.to]
  for _ in 0..3 {
    for i in reverse 1..points.size {
      middle = points[i - 1].toward(points[i], 0.5)
      sway = 0.22 * points[i - 1].distance_to(points[i]) * rng.float()
      angle = rng.float() * tau
      points.insert(i, Point { x: middle.x + sway * angle.cos(), y: middle.y + sway * angle.sin() })
    }
  }

  path = Path2D()
  for point in points { path.line_to(point.x, point.y) }
  path
}
