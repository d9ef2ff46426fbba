// Small helpers that all the painting shares.
import browser
import math { tau }
import ../rules/grid { Spot }
import ./outline { Point, picture_size }

pub type Pen = CanvasRenderingContext2D

// Wipes the canvas, and returns a pen that draws in the cloth's units.
pub fn fresh_pen(canvas: HTMLCanvasElement) -> Pen? {
  pen = try canvas.get_context("2d")
  pen.reset()
  scale = F64(canvas.width) / picture_size
  pen.scale(scale, scale)
  pen.line_cap = :round
  pen.line_join = :round
  pen.text_align = :center
  pen.text_baseline = :middle
  pen
}

// A hand-drawn line round these patches. Each corner is rounded off by a share of its sides.
pub fn path_round(spots: [Spot], inset: F64, rounding: F64) -> Path2D {
  path = Path2D()
  for points in outline.loops_round(spots, inset) {
    for i, point in points {
      from = point.toward(points[(i + points.size - 1) % points.size], rounding).wavered()
      to = point.toward(points[(i + 1) % points.size], rounding).wavered()
      corner = point.wavered()
      if i == 0 { path.move_to(from.x, from.y) } else { path.line_to(from.x, from.y) }
      path.quadratic_curve_to(corner.x, corner.y, to.x, to.y)
    }

    path.close_path()
  }

  path
}

pub fn fill(pen: Pen, path: Path2D, color: Str) {
  pen.fill_style = color
  pen.fill(path)
}

pub fn stroke(pen: Pen, path: Path2D, color: Str, width: F64) {
  pen.stroke_style = color
  pen.line_width = width
  pen.stroke(path)
}

pub fn circle(center: Point, radius: F64) -> Path2D {
  path = Path2D()
  path.arc(center.x, center.y, radius, 0, tau)
  path
}

// Whatever `draw` does to the pen's clip, place or style ends with it.
pub fn apart(pen: Pen, draw: fn()) {
  pen.save()
  draw()
  pen.restore()
}
