// Reads the numbers that are painted on the cloth, by comparing their ink with plain digits.
import ../rules/grid { Spot }
import ./eyes { Eye, brightness }

// Each digit is five cells wide and seven tall.
const digit_rows = [
  ".###. .##.. ####. ####. ..##. ##### .#### ##### .###. .###.",
  "##.## ###.. ...## ...## ..##. ##... ##... ...## ##.## ##.##",
  "##.## ..#.. ...## ...## .###. ####. ####. ..##. ##.## ##.##",
  "##.## ..#.. ..##. .###. #.##. ...## ##.## ..##. .###. #####",
  "##.## ..#.. .##.. ...## ##### ...## ##.## .##.. ##.## ...##",
  "##.## ..#.. ##... ...## ..##. ...## ##.## .##.. ##.## ...##",
  ".###. ##### ##### ####. ..##. ####. .###. .#... .###. ####.",
]

// A place where there's ink, counted in samples.
data Dot { x: Int, y: Int }

// The number on a patch's badge, or none if it has no badge. `shift` looks up and to the right.
pub fn number_on(eye: Eye, spot: Spot, shift: Int = 0) -> Int? {
  rim = eye.pixel(spot, 50 + shift, 29 - shift)
  if rim.a < 255 or brightness(rim) < 240 { return none }
  var number = 0, digit = List<Dot>()
  for x in 27..=74 {
    column = List.filled_by(15, y => Dot { x, y }).filter(dot => {
      y = 37 + 2 * dot.y
      (x - 50).pow(2) + (y - 50).pow(2) < 24 * 24
        and brightness(eye.pixel(spot, x + shift, y - shift)) < 128
    })

    digit.extend(column)
    if column.is_empty() and not digit.is_empty() {
      number = 10 * number + digit_of(digit)
      digit.clear()
    }
  }

  number
}

// The digit that differs least from this ink, once it's stretched over the same box.
fn digit_of(ink: [Dot]) -> Int {
  xs = ink.map(dot => dot.x).sorted()
  ys = ink.map(dot => dot.y).sorted()
  width = xs[xs.size - 1] - xs[0] + 1
  height = ys[ys.size - 1] - ys[0] + 1
  var misses = List.filled(10, 0)
  for x in 0..width {
    for y in 0..height {
      is_inked = ink.has(Dot { x: xs[0] + x, y: ys[0] + y })
      row = digit_rows[(2 * y + 1) * 7 / (2 * height)]
      for digit, edit count in misses {
        if (row[6 * digit + (2 * x + 1) * 5 / (2 * width)] == '#') != is_inked { count += 1 }
      }
    }
  }

  misses.find(misses.min() else panic("no digits")) else panic("that's one of them")
}
