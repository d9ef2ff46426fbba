// What lies on top of the cloth until it's boiled.
import browser
import ../rules/cloth { Cloth }
import ../rules/grid { Spot }
import ./outline { Point }
import ./pens { Pen, apart, circle, fill, path_round, stroke }

// Wax tints undyed cloth and clouds dyed cloth, so it shows on both and hides neither.
pub fn paint_wax(pen: Pen, cloth: Cloth) {
  spots = grid.spots.filter(spot => cloth[spot].is_waxed)
  undyed = spots.filter(spot => cloth[spot].color == :cream)
  pool = path_round(spots, 6.0, 0.36)
  stroke_shifted(pen, pool, 3.0, "rgb(50 25 0 / 0.3)", 7.0)
  apart(pen, () => {
    pen.clip(pool)
    pen.global_composite_operation = :multiply
    fill(pen, path_round(undyed, 0.0, 0.2), "#f1d29a")
  })

  fill(pen, pool, "rgb(255 244 220 / 0.3)")
  apart(pen, () => {
    pen.clip(pool)
    for width in [34.0, 24.0, 14.0] {
      stroke_shifted(pen, pool, -3.0, "rgb(160 108 24 / 0.14)", width)
    }

    stroke_shifted(pen, pool, 6.0, "rgb(255 250 230 / 0.3)", 12.0)
    stroke_shifted(pen, pool, 6.0, "rgb(255 255 248 / 0.8)", 3.5)
  })

  stroke(pen, pool, "#8d5c1e", 3.0)
  for spot in spots { paint_gleam(pen, outline.center_of(spot)) }
}

// The light comes from the top left, so a shift makes a highlight on one side and not the other.
fn stroke_shifted(pen: Pen, path: Path2D, shift: F64, color: Str, width: F64) {
  apart(pen, () => {
    pen.translate(shift, shift)
    stroke(pen, path, color, width)
  })
}

// With a gleam on every patch, the middle of a wide pool can't be taken for bare cloth.
fn paint_gleam(pen: Pen, center: Point) {
  gleam = Path2D()
  gleam.arc(center.x, center.y, 27, 3.45, 4.3)
  stroke(pen, gleam, "rgb(255 255 248 / 0.7)", 5.0)
}

pub fn paint_pin(pen: Pen, spot: Spot) {
  center = outline.center_of(spot)
  head = Point { x: center.x + 22.0, y: center.y - 22.0 }
  shaft = Path2D()
  shaft.move_to(head.x, head.y)
  shaft.line_to(center.x - 2.0, center.y + 2.0)
  stroke(pen, shaft, "#23262e", 6.0)
  stroke(pen, shaft, "#e6ebf2", 2.5)
  fill(pen, circle(head, 11.5), "#23262e")
  fill(pen, circle(head, 9.0), "#4fd0c0")
  fill(pen, circle(Point { x: head.x - 3.0, y: head.y - 3.0 }, 3.5), "#ffffff")
}
