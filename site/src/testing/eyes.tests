// Reads colors, patterns and wax back from a canvas, as someone looking at it would. Each pixel is
// a round trip to the browser, so it reads few.
import test_tabs { BrowserTab, TestColor, css }
import ../paint/patterns { Pattern, look_of }
import ../rules/colors { Color }
import ../rules/grid { Spot }

// `width` is the canvas's on the screen. A bead is drawn at a smaller `scale` than a patch.
pub data Eye { tab: BrowserTab, canvas: Text, width: F64, scale: F64 }

pub fn eye_on(tab: BrowserTab, canvas: Str, scale: F64 = 1.0) -> Eye {
  Eye { tab, canvas, width: tab.bounding_box(css(canvas)).width, scale }
}

// A place in a patch, where x and y run from 0 to 100.
pub fn Eye.pixel(self, spot: Spot, x: Int, y: Int) -> TestColor {
  across = 100.0 * F64(spot % 9 + 1) + F64(x - 50) * @scale
  down = 100.0 * F64(spot / 9 + 1) + F64(y - 50) * @scale
  @tab.color_at(css(@canvas), across * @width / 1000.0, down * @width / 1000.0)
}

pub fn brightness(pixel: TestColor) -> Int { (3 * pixel.r + 6 * pixel.g + pixel.b) / 10 }

// How far a pixel is from a color such as "#b02f2c".
pub fn distance(pixel: TestColor, hex: Str) -> Int {
  rgb = hex[1..].parse_digits(16) else panic("it isn't in hex")
  (pixel.r - rgb / 65536).abs() + (pixel.g - rgb / 256 % 256).abs() + (pixel.b - rgb % 256).abs()
}

// The x and y of a place on one of a pattern's lines, and then of a clear place beside it. They
// keep away from the rim of the wax and its gleam, and no other pattern passes a whole row.
table probes_of(pattern: Pattern) -> List<(Int, Int, Int, Int)> {
  :crosses  => [(73, 66, 67, 60), (66, 73, 60, 67), (73, 71, 65, 65)]
  :dots     => [(53, 53, 58, 58), (47, 47, 44, 40), (53, 47, 58, 42), (47, 53, 42, 58)]
  :stripes  => [(70, 63, 74, 68), (64, 36, 59, 32), (45, 55, 55, 55), (60, 73, 56, 64)]
  :waves    => [(56, 44, 57, 53), (74, 49, 65, 51), (44, 56, 54, 56), (28, 54, 37, 52)]
  :stars    => [(63, 64, 68, 59), (64, 50, 68, 59), (39, 61, 48, 57), (50, 36, 54, 45)]
  :scales   => [(32, 74, 28, 65), (48, 60, 56, 55), (60, 70, 60, 60), (57, 49, 56, 55)]
  :petals   => [(56, 29, 61, 32), (60, 54, 64, 63), (56, 70, 61, 68), (42, 46, 50, 50)]
  :diamonds => [(65, 57, 56, 55), (48, 70, 50, 64), (63, 41, 59, 50), (35, 57, 45, 57)]
}

// How far, out of 255, a line has to differ in brightness from the cloth beside it.
const least_contrast = 15

// Goes by brightness alone, and not by hue. The lines are all lighter than the cloth, or all
// darker.
pub fn Eye.makes_out(self, pattern: Pattern, spot: Spot) -> Bool {
  contrasts = probes_of(pattern).map(((x, y, clear_x, clear_y)) => {
    brightness(@pixel(spot, x, y)) - brightness(@pixel(spot, clear_x, clear_y))
  })

  contrasts.all(it => it >= least_contrast) or contrasts.all(it => it <= -least_contrast)
}

// Each ground as it looks through wax. Black has met every bath, so it's never waxed.
const waxed_grounds = [
  (Color.cream, "#edd2a0"), (:yellow, "#f1c75a"), (:red, "#c86a61"), (:blue, "#6883a6"),
  (:orange, "#e7955a"), (:green, "#729c76"), (:purple, "#926e97"),
]

// The weave and the folds darken the cloth by up to a fifth.
pub fn shaded_distance(pixel: TestColor, hex: Str) -> Int {
  relit = [100, 93, 86, 80].map(light => {
    TestColor { r: pixel.r * 100 / light, g: pixel.g * 100 / light, b: pixel.b * 100 / light }
  })

  relit.map(it => distance(it, hex)).min() else panic("no shades")
}

// Whether a patch has this color's pattern, on a ground that's nearer to this look than any other.
pub fn Eye.sees(self, spot: Spot, color: Color, is_waxed: Bool = false) -> Bool {
  pattern = look_of(color).pattern
  (_, _, x, y) = probes_of(pattern)[0]
  pixel = @pixel(spot, x, y)
  grounds = Color.all.map(it => (shaded_distance(pixel, look_of(it).ground), it, false))
    + waxed_grounds.map(((it, hex)) => (shaded_distance(pixel, hex), it, true))
  nearest = grounds.min_by(ground => ground.0) else panic("no colors")
  (nearest.1, nearest.2) == (color, is_waxed) and @makes_out(pattern, spot)
}

pub fn Eye.sees_shade(self, spot: Spot) -> Bool { @pixel(spot, 20, 80).a >= 150 }

// Reads a canvas that has no wax on it back into letters. Every pattern, and the crackle, leaves
// some of these places clear, so the pixel that's nearest to any color's ground decides.
pub fn colors_on(tab: BrowserTab, canvas: Str) -> Text {
  eye = eye_on(tab, canvas)
  letters = grid.spots.map(spot => {
    guesses = [(33, 50), (20, 35), (80, 65)].flat_map(((x, y)) => {
      pixel = eye.pixel(spot, x, y)
      Color.all.map(color => (distance(pixel, look_of(color).ground), Int(color)))
    })

    (_, nearest) = guesses.min() else panic("no guesses")
    Text(".yrbogpk"[nearest..nearest + 1])
  })

  letters.chunks(9).map(row => row.join("")).join("\n")
}

// The names of the patches for which this is true.
pub fn patches_where(is_wanted: fn(Spot) -> Bool) -> List<Text> {
  grid.spots.filter(spot => is_wanted(spot)).map(grid.name_of)
}

// The patches that have a pin's head drawn in them.
pub fn pinned_on(tab: BrowserTab) -> List<Text> {
  eye = eye_on(tab, "#cloth")
  patches_where(spot => distance(eye.pixel(spot, 76, 31), "#4fd0c0") < 90)
}

// The patches that no lens has shaded.
pub fn unshaded_on(tab: BrowserTab) -> List<Text> {
  eye = eye_on(tab, "#marks")
  patches_where(spot => not eye.sees_shade(spot))
}
