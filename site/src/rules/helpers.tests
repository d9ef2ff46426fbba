import random
import ../testing/positions { Position }
import ./colors { Color, Dye, Side }
import ./game { Baths, Game, Move, Pins, Step }
import ./grid { Spot }
import ./motifs
import ./shares { Shares, Sharing }

pub const fixed = Shares(:fixed, :circle)

pub const sun = Side.circle
pub const moon = Side.diamond

// Sun gets yellow, orange and green, and Moon gets red, blue and purple.
pub const picks: List<Color> = [:purple, :yellow, :orange, :red, :blue]

// Sun opens, so Moon picks first.
pub fn drafted(picked: [Color]) -> Shares {
  var shares = Shares(:drafted, sun)
  for color in picked { shares.pick(color) }
  shares
}

pub const bath_orders: List<Baths> = [
  [:turmeric, :madder, :indigo],
  [:turmeric, :indigo, :madder],
  [:madder, :turmeric, :indigo],
  [:madder, :indigo, :turmeric],
  [:indigo, :turmeric, :madder],
  [:indigo, :madder, :turmeric],
]

// The spot that has a name such as "E5".
pub fn at(name: Str) -> Spot { (Int(name[1]) - Int('1')) * 9 + Int(name[0]) - Int('A') }

// The baths are turmeric, madder and indigo, and Pure opens.
pub fn game_with_wax(names: Str, pins: Pins = :long) -> Game {
  waxed = names.words().list().map(name => at(name))
  Game(
    [:turmeric, :madder, :indigo],
    :circle,
    List.filled_by(81, spot => waxed.has(spot)),
    pins: pins,
  )
}

// A game before its first move. If it has a draft, the picks have been made at random.
pub fn random_game(edit rng: random.Rng, sharing: Sharing = :fixed, pins: Pins = :long) -> Game {
  var baths: List<Dye> = [:turmeric, :madder, :indigo]
  rng.shuffle(edit baths)
  opener = if rng.chance(0.5) { Side.circle } else { :diamond }
  var game =
    Game(baths, opener, List.filled_by(81, _ => rng.chance(0.5)), sharing: sharing, pins: pins)
  if sharing == :drafted { play_at_random(edit game, edit rng, picks.size) }
  game
}

// Any step that the game allows and, if it's a move, that `is_wanted` accepts.
pub fn random_step(game: Game, edit rng: random.Rng, is_wanted: fn(Move) -> Bool) -> Step {
  if game.phase() is :picking(_) {
    return :pick(rng.choice(game.shares.on_offer()) else panic("a color is left"))
  }

  if game.phase() is :ready_to_dip(_) { return :dip }
  if game.phase() is not :working(_) { return :boil }
  for _ in 0..100_000 {
    move = Move {
      tool: if rng.chance(0.5) { :wax } else { :scrape },
      motif: motifs.Motif.all[rng.below(9)],
      turns: rng.below(4),
      spot: rng.below(81),
    }

    if game.refusal_of(:press(move)) is none and is_wanted(move) { return :press(move) }
  }

  panic("there's no such move")
}

pub fn play_at_random(edit game: Game, edit rng: random.Rng, steps: Int) {
  for _ in 0..steps { game.play(random_step(game, edit rng, _ => true)) }
}

// Plays on at random from a point in a round.
pub fn play_until(edit game: Game, edit rng: random.Rng, end: Position) {
  now = Position.in_round(game.baths_done() + 1, moves_made: game.moves.size)
  play_at_random(edit game, edit rng, end.steps() - now.steps())
}

// Plays at random from the first move, and stops anywhere up to `end`.
pub fn play_part_way(edit game: Game, edit rng: random.Rng, end: Position) {
  play_at_random(edit game, edit rng, rng.below(end.steps() + 1))
}
