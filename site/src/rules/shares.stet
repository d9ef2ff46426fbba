// Whose each color is. That's either fixed, or settled by a draft.
import json { Json }
import ./colors { Color, Dye, Side }

// How the colors are shared out.
pub table Sharing | label: Str       | gist: Str {
  fixed           | "Pure and Blend" | "One dye against two"
  drafted         | "Draft"          | "Pick your own three"
}

pub Sharing is Json

pub fn Sharing.name_of(self, side: Side) -> Str {
  if self == :fixed { side.fixed_name } else { side.drafted_name }
}

// The sixth color needs no pick.
pub const pick_count = 5

pub type Shares {
  pub readonly sharing: Sharing,
  pub readonly opener: Side,
  pub readonly picks: List<Color>,
}
  claim @picks.size <= if @sharing == :drafted { pick_count } else { 0 }
  claim every color in @picks { color.is_target() }
  claim every later in 0..@picks.size {
    every earlier in 0..later { @picks[earlier] != @picks[later] }
  }

pub fn Shares.new(sharing: Sharing, opener: Side) -> Shares {
  Shares { sharing, opener, picks: [] }
}

pub fn Shares.picks_left(self) -> Int {
  if @sharing == :drafted { pick_count - @picks.size } else { 0 }
}

pub fn Shares.is_settled(self) -> Bool { @picks_left() == 0 }

// Picks are counted from 0. The other side has one, the opener two, and the other side two.
pub fn Shares.side_of_pick(self, number: Int) -> Side {
  if number is 1 | 2 { @opener } else { @opener.other() }
}

// This is none once the colors are settled.
pub fn Shares.side_to_pick(self) -> Side? {
  claim (result is none) == (@sharing == :fixed or @picks.size == 5)
  claim if result is some(side) {
    (side == @opener) == [false, true, true, false, false][@picks.size]
  }

  if @is_settled() { none } else { @side_of_pick(@picks.size) }
}

pub fn Shares.owner(self, color: Color) -> Side? {
  claim if color == :cream or color == :black { result is none }
  claim if @sharing == :fixed {
    dyes = Dye.all.count(dye => color.has(dye))
    (result == Side.circle) == (dyes == 1) and (result == Side.diamond) == (dyes == 2)
  }

  if @sharing == :fixed {
    return Side.all.first_where(side => side.fixed_targets.has(color))
  }

  if @picks.find(color) is some(number) { return @side_of_pick(number) }
  if @is_settled() and color.is_target() { @opener } else { none }
}

// The colors that a side holds so far.
pub fn Shares.targets(self, side: Side) -> List<Color> {
  claim every color: Color { result.has(color) == (@owner(color) == side) }

  Color.all.filter(color => @owner(color) == side)
}

pub fn Shares.offers(self, color: Color) -> Bool { color.is_target() and @owner(color) is none }

pub fn Shares.on_offer(self) -> List<Color> {
  claim every color: Color { result.has(color) == @offers(color) }
  claim result.is_empty() == @is_settled()

  Color.all.filter(color => @offers(color))
}

pub fn Shares.pick(edit self, color: Color) {
  proved require @offers(color)
  claim @sharing == old @sharing and @opener == old @opener and @picks == old @picks + [color]
  claim @owner(color) == (old self).side_to_pick()

  // Nobody loses a color that they hold.
  claim every held: Color {
    if (old self).owner(held) is not none { @owner(held) == (old self).owner(held) }
  }

  @picks.push(color)
}

// In the end each of the six colors belongs to one side, and each side has three.
pub proof fn shares_are_even(shares: Shares) {
  require shares.is_settled()
  claim every color: Color {
    (shares.owner(color) is none) == (color == :cream or color == :black)
  }

  claim every side: Side { Color.all.count(color => shares.owner(color) == side) == 3 }
}
