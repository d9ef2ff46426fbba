// Marks that are laid over the cloth to help the players, and aren't part of it.
import browser
import ../rules/cloth { Tool }
import ../rules/game { Game, Move }
import ../rules/grid { Spot }
import ./pen { Pen, apart, fill, path_round, stroke }

// A pale line with a dark edge shows on every color.
pub fn paint_outline(pen: Pen, path: Path2D, width: F64) {
  stroke(pen, path, "rgb(20 16 30 / 0.85)", width + 5.0)
  stroke(pen, path, "#fffaf0", width)
}

pub fn paint_latest_change(pen: Pen, spots: [Spot]) {
  apart(pen, () => {
    pen.set_line_dash([0.1, 17.0])
    paint_outline(pen, path_round(spots, 0.0, 0.25), 5.0)
  })
}

// The whole stamp is outlined, and the patches that it would change are lit.
pub fn paint_stamp(pen: Pen, game: Game, move: Move) {
  footprint = path_round(move.footprint(), 0.0, 0.25)
  changed = game.changed_by(move)
  idle = move.footprint().filter(spot => not changed.has(spot))
  fill(pen, path_round(idle, 0.0, 0.25), "rgb(20 16 30 / 0.3)")
  fill(pen, path_round(changed, 0.0, 0.25), glow_of(move.tool))
  paint_outline(pen, footprint, 5.0)
}

table glow_of(tool: Tool) -> Str {
  :wax    => "rgb(255 190 80 / 0.55)"
  :scrape => "rgb(190 240 240 / 0.6)"
}
