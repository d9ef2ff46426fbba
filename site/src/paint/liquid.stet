// A bath as it rises over the cloth and drains away.
import browser
import random
import ../rules/colors { Dye }
import ./outline { Point, picture_size }
import ./patterns { look_of }
import ./pens { Pen, apart, circle, fill, stroke }

// The surface starts and ends this far beyond the cloth, so that no wave is left showing.
const clearance = 90.0

// With no dye, it's boiling water. `depth` runs from 0 to 1.
pub fn paint_liquid(pen: Pen, dye: Dye?, depth: F64, seconds: F64) {
  color = if dye is some(kind) { look_of(kind.color()).ground } else { "#c5dade" }
  level = (picture_size + 2.0 * clearance) * (1.0 - depth) - clearance
  apart(pen, () => {
    pen.global_alpha = 0.4
    fill(pen, body_below(level - 42.0, 2.0 - seconds * 3.0), color)
  })

  body = body_below(level, seconds * 4.0)
  fill(pen, body, color)
  shade = pen.create_linear_gradient(0, level, 0, level + picture_size)
  shade.add_color_stop(0, "rgb(255 255 255 / 0.14)")
  shade.add_color_stop(1, "rgb(10 5 20 / 0.45)")
  pen.fill_style = shade
  pen.fill(body)
  stroke(pen, body, "rgb(255 255 255 / 0.55)", 5.0)
  apart(pen, () => {
    pen.clip(body)
    paint_bubbles(pen, dye is none, seconds)
  })
}

fn body_below(level: F64, phase: F64) -> Path2D {
  body = Path2D()
  body.move_to(-20, picture_size + 2.0 * clearance)
  for x in -20..=1020 by 20 {
    across = F64(x)
    body.line_to(
      x,
      level + 16.0 * (across / 110.0 + phase).sin() + 8.0 * (across / 47.0 - phase * 1.7).sin(),
    )
  }

  body.line_to(1020, picture_size + 2.0 * clearance)
  body
}

// At the boil there are more of them, and every third is a drop of melted wax.
fn paint_bubbles(pen: Pen, is_boiling: Bool, seconds: F64) {
  var rng = random.new(2)
  for number in 0..(if is_boiling { 110 } else { 30 }) {
    radius = 5.0 + (if is_boiling { 30.0 } else { 14.0 }) * rng.float() * rng.float()
    risen = rng.float() + seconds * (0.15 + radius / 60.0)
    x = picture_size * rng.float() + 10.0 * (risen * 14.0).sin()
    bubble = circle(Point { x, y: (picture_size + 80.0) * (risen.ceil() - risen) - 40.0 }, radius)
    is_wax = is_boiling and number % 3 == 0
    fill(pen, bubble, if is_wax { "rgb(235 185 95 / 0.85)" } else { "rgb(255 255 255 / 0.14)" })
    stroke(pen, bubble, "rgb(255 255 255 / 0.5)", 2.0)
  }
}
