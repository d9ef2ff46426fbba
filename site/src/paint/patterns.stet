// How each color looks. The canvas and the swatches beside it both draw from these tables.
import ../rules/colors { Color }

// A path is in SVG's notation, and fills a tile of 100 by 100 that repeats without a seam.
pub table Pattern | line_width: F64 | path: Literal {
  crosses         | 3.0             | "M27 19v16M19 27h16M73 65v16M65 73h16"
  dots            | 12.0            | "M17 17h.1M50 17h.1M83 17h.1M17 50h.1M50 50h.1M83 50h.1M17 83h.1M50 83h.1M83 83h.1"
  stripes         | 6.0             | "M0 33L33 0M0 67L67 0M0 100L100 0M33 100L100 33M67 100L100 67"
  waves           | 5.0             | "M0 17q12.5-17 25 0t25 0t25 0t25 0M0 50q12.5-17 25 0t25 0t25 0t25 0M0 83q12.5-17 25 0t25 0t25 0t25 0"
  stars           | 6.5             | "M50 16v20M50 64v20M16 50h20M64 50h20M30 30l9 9M61 61l9 9M70 30l-9 9M39 61l-9 9M50 50h.1"
  scales          | 4.5             | "M0 0a25 25 0 0 0 50 0a25 25 0 0 0 50 0M0 50a25 25 0 0 0 25-25a25 25 0 0 0 50 0a25 25 0 0 0 25 25M0 50a25 25 0 0 0 50 0a25 25 0 0 0 50 0M0 100a25 25 0 0 0 25-25a25 25 0 0 0 50 0a25 25 0 0 0 25 25"
  petals          | 4.5             | "M46 46Q6 46 8 8Q46 6 46 46M54 46Q94 46 92 8Q54 6 54 46M46 54Q6 54 8 92Q46 94 46 54M54 54Q94 54 92 92Q54 94 54 54"
  diamonds        | 3.5             | "M50 0L100 50L50 100L0 50ZM50 28L72 50L50 72L28 50Z"
}

pub data Look { ground: Literal, ink: Literal, pattern: Pattern }

pub table look_of(color: Color) -> Look {
  :cream  => Look { ground: "#f3ead4", ink: "#c9b68e", pattern: :crosses }
  :yellow => Look { ground: "#ebb422", ink: "#a4650c", pattern: :dots }
  :red    => Look { ground: "#b02f2c", ink: "#eeb49c", pattern: :stripes }
  :blue   => Look { ground: "#27528f", ink: "#a9c8e8", pattern: :waves }
  :orange => Look { ground: "#dc6c22", ink: "#fde3bd", pattern: :stars }
  :green  => Look { ground: "#35764a", ink: "#b9d9a2", pattern: :scales }
  :purple => Look { ground: "#633579", ink: "#d7b6e2", pattern: :petals }
  :black  => Look { ground: "#2a201d", ink: "#75594a", pattern: :diamonds }
}

// Every color has a pattern of its own, so nobody has to tell them apart by hue.
claim every a: Color {
  every b: Color { a == b or look_of(a).pattern.path != look_of(b).pattern.path }
}
