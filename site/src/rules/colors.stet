// The three dyes, the eight colors that they make, and the two sides that want them.
import json { Json }

pub table Dye | label: Str {
  turmeric    | "Turmeric"
  madder      | "Madder"
  indigo      | "Indigo"
}

pub Dye is Json

// Each dye has one bath, so a color is also the record of the baths that a patch has met.
pub table Color | label: Str | has_turmeric: Bool | has_madder: Bool | has_indigo: Bool {
  cream         | "Cream"    | false              | false            | false
  yellow        | "Yellow"   | true               | false            | false
  red           | "Red"      | false              | true             | false
  blue          | "Blue"     | false              | false            | true
  orange        | "Orange"   | true               | true             | false
  green         | "Green"    | true               | false            | true
  purple        | "Purple"   | false              | true             | true
  black         | "Black"    | true               | true             | true
}

pub Color is Json

// No two colors are made from the same dyes.
claim every a: Color {
  every b: Color {
    a == b or (any dye: Dye { a.has(dye) != b.has(dye) })
  }
}

// Cream and black are nobody's.
pub fn Color.is_target(self) -> Bool { self != :cream and self != :black }

pub const targets = Color.all.filter(color => color.is_target())

pub fn Color.has(self, dye: Dye) -> Bool {
  match dye {
    :turmeric => @has_turmeric
    :madder => @has_madder
    :indigo => @has_indigo
  }
}

pub fn Color.dyed(self, dye: Dye) -> Color {
  claim every other: Dye { result.has(other) == (other == dye or @has(other)) }

  mix(
    @has_turmeric or dye == :turmeric,
    @has_madder or dye == :madder,
    @has_indigo or dye == :indigo,
  )
}

table mix(turmeric: Bool, madder: Bool, indigo: Bool) -> Color {
  false | false | false => :cream
  true  | false | false => :yellow
  false | true  | false => :red
  false | false | true  => :blue
  true  | true  | false => :orange
  true  | false | true  => :green
  false | true  | true  => :purple
  true  | true  | true  => :black
}

// The color that a dye gives to undyed cloth.
pub fn Dye.color(self) -> Color { Color.cream.dyed(self) }

// A side is known here by the shape of its beads, since its name and its colors depend on the game.
// Without a draft, one wants the colors of a single dye, and the other wants those of two. In a
// draft, the game's Shares say which colors they want.
pub table Side | fixed_name: Str | fixed_targets: [Color; 3]  | drafted_name: Str {
  circle       | "Pure"          | [:yellow, :red, :blue]     | "Sun"
  diamond      | "Blend"         | [:orange, :green, :purple] | "Moon"
}

pub Side is Json {
  circle as "pure"
  diamond as "blend"
}

claim every color: Color {
  Side.circle.fixed_targets.has(color) == (Dye.all.count(dye => color.has(dye)) == 1)
    and Side.diamond.fixed_targets.has(color) == (Dye.all.count(dye => color.has(dye)) == 2)
}

pub fn Side.other(self) -> Side {
  if self == :circle { :diamond } else { :circle }
}
