// Whole pictures of the cloth.
import browser
import ../rules/colors { Color }
import ../rules/game { Game }
import ../rules/grid
import ../rules/score
import ./crackle
import ./fabric
import ./marks
import ./pens { Pen, fresh_pen }
import ./wax

pub fn paint_cloth(canvas: HTMLCanvasElement, game: Game, seed: Int) {
  pen = fresh_pen(canvas) else return
  hem_color = hem_color_of(game)
  fabric.paint_hem(pen, hem_color)
  fabric.paint_colors(pen, game.cloth.map(patch => patch.color))
  if game.is_boiled { paint_finish(pen, game, seed) }
  fabric.paint_weave(pen)
  if game.is_boiled { return }
  wax.paint_wax(pen, game.cloth)
  fabric.paint_guides(pen, hem_color)
  for spot in grid.spots.filter(spot => game.cloth[spot].is_pinned) { wax.paint_pin(pen, spot) }
}

// What the boil brings out.
fn paint_finish(pen: Pen, game: Game, seed: Int) {
  fabric.paint_border(pen, game.baths.map(dye => dye.color()))
  for round, resist in game.resists {
    crackle.paint_crackle(pen, game.baths[round], grid.spots.filter(spot => resist[spot]), seed)
  }
}

pub fn paint_forecast(canvas: HTMLCanvasElement, picture: [Color]) {
  pen = fresh_pen(canvas) else return
  fabric.paint_hem(pen, :black)
  fabric.paint_colors(pen, picture)
  marks.paint_largest_areas(pen, score.tally(picture), 14.0)
}

fn hem_color_of(game: Game) -> Color {
  var color = Color.cream
  for dye in game.baths[..game.baths_done()] { color = color.dyed(dye) }
  color
}
