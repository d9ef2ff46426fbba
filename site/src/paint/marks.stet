// Marks that are laid over the cloth to help the players, and aren't part of it.
import browser
import ../rules/cloth { Tool }
import ../rules/colors { Color, targets }
import ../rules/game { Game, Move }
import ../rules/grid { Spot }
import ../rules/lens { Lens }
import ../rules/reach
import ../rules/score { Tally }
import ./fabric
import ./outline { Point }
import ./pens { Pen, apart, circle, fill, path_round, stroke }

// A pale line with a dark edge shows on every color.
pub fn paint_outline(pen: Pen, path: Path2D, width: F64) {
  stroke(pen, path, "rgb(20 16 30 / 0.85)", width + 5.0)
  stroke(pen, path, "#fffaf0", width)
}

pub fn paint_latest_change(pen: Pen, spots: [Spot]) {
  apart(pen, () => {
    pen.set_line_dash([0.1, 17.0])
    paint_outline(pen, path_round(spots, 0.0, 0.25), 5.0)
  })
}

// The whole stamp is outlined, and the patches that it would change are lit.
pub fn paint_stamp(pen: Pen, game: Game, move: Move) {
  footprint = path_round(move.footprint(), 0.0, 0.25)
  changed = game.changed_by(move)
  idle = move.footprint().filter(spot => not changed.has(spot))
  fill(pen, path_round(idle, 0.0, 0.25), "rgb(20 16 30 / 0.3)")
  fill(pen, path_round(changed, 0.0, 0.25), glow_of(move.tool))
  paint_outline(pen, footprint, 5.0)
  for spot in changed {
    heading = reach.forecast(game.cloth[spot].worked(), game.baths_to_come())
    if targets.has(heading) { paint_bead(pen, spot, heading) }
  }
}

// A bead shows the target that a patch is heading for.
fn paint_bead(pen: Pen, spot: Spot, color: Color) {
  center = outline.center_of(spot)
  bead = circle(center, 52.0)
  apart(pen, () => {
    pen.translate(center.x, center.y)
    pen.scale(0.64, 0.64)
    pen.translate(-center.x, -center.y)
    fabric.paint_color(pen, color, [spot], bead)
    stroke(pen, bead, "#fffaf0", 5.0)
  })
}

pub fn paint_largest_areas(pen: Pen, tally: Tally, width: F64) {
  for color in targets {
    paint_outline(pen, path_round(tally.largest_area(color), 1.0, 0.2), width)
  }
}

pub fn paint_area_sizes(pen: Pen, tally: Tally) {
  for color in targets {
    area = tally.largest_area(color)
    center = outline.center_of(area.get(area.size / 2) else continue)

    // A lone patch has no neighbor to show its pattern, so its badge moves to the corner.
    shift = if area.size == 1 { 44.0 } else { 0.0 }
    paint_badge(pen, Point { x: center.x + shift, y: center.y - shift }, "{area.size}")
  }
}

pub fn paint_cursor(pen: Pen, spot: Spot) { paint_outline(pen, path_round([spot], 3.0, 0.2), 3.0) }

// Shades all that the lens leaves out. For a color, each patch that's left shows how far off it is.
pub fn paint_lens(pen: Pen, game: Game, held: Lens) {
  shown = lens.spots_in(held, game)
  fill(
    pen,
    path_round(grid.spots.filter(spot => not shown.has(spot)), 0.0, 0.2),
    "rgb(26 34 84 / 0.84)",
  )
  :reaching(color) = held else return
  if game.baths_to_come().is_empty() { return }
  for spot in shown {
    distance = lens.distance(game, spot, color) else panic("the lens shows only what's in reach")
    if distance == 0 {
      paint_bead(pen, spot, color)
    } else {
      paint_badge(pen, outline.center_of(spot), "{distance}")
    }
  }
}

fn paint_badge(pen: Pen, center: Point, text: Str) {
  disc = circle(center, 26.0)
  fill(pen, disc, "#fffaf0")
  stroke(pen, disc, "#14101e", 3.0)
  pen.font = "700 34px system-ui, sans-serif"
  pen.fill_style = "#14101e"
  pen.fill_text(text, center.x, center.y + 2.0)
}

table glow_of(tool: Tool) -> Str {
  :wax    => "rgb(255 190 80 / 0.55)"
  :scrape => "rgb(190 240 240 / 0.6)"
}
