// A sentence or two on what a side should be doing in each round.
import ./colors { Color, Dye, Side }
import ./game { Game }
import ./grid { Spot }
import ./reach { Standing }

pub fn advice(side: Side, game: Game) -> Text {
  if game.shares.sharing == :fixed { return fixed_advice(side, game.baths, game.baths_done()) }
  var served = Map<Standing, List<Text>>()
  for color in game.shares.targets(side) {
    served.get_or_insert(need_of(color, game), []).push(color.name)
  }

  bath = game.baths[game.baths_done()]
  served
    .map((need, names) => {
      who = listed(names)
      wax = if need.is_waxed { "waxed" } else { "bare" }
      verb = if names.size == 1 { "needs" } else { "need" }
      "{who[..1].upper_ascii()}{who[1..]} {verb} {need.color.name} patches {wax} for {bath.name}."
    })
    .join(" ")
}

// How a patch has to go into the next bath, if it's to end with this color.
fn need_of(target: Color, game: Game) -> Standing {
  require game.baths_done() < 3
  claim every spot: Spot {
    locked = Standing { ..game.standing_of(spot), is_locked: true }
    reach.can_reach(locked, game.baths_to_come(), target) == (locked == result)
  }

  var color = Color.cream
  for dye in game.baths[..game.baths_done()] {
    if target.has(dye) { color = color.dyed(dye) }
  }

  Standing { color, is_waxed: not target.has(game.baths[game.baths_done()]), is_locked: true }
}

// Such as "yellow, orange and green".
fn listed(names: [Text]) -> Text {
  last = names.size - 1
  if last == 0 { names[0] } else { "{names[..last].join(", ")} and {names[last]}" }
}

pub fn fixed_advice(side: Side, baths: [Dye], baths_done: Int) -> Text {
  first = baths[0].color()
  second = baths[1].color()
  third = baths[2].color()
  first_two = first.dyed(baths[1])
  outer_two = first.dyed(baths[2])
  last_two = second.dyed(baths[2])
  match (baths_done, side) {
    (0, :circle) => "Lay the ground. Waxed patches can still end {second.name} or {third.name}, and bare ones {first.name}."
    (0, :diamond) => "Lay the ground. Bare patches can still end {first_two.name} or {outer_two.name}, and waxed ones {last_two.name}."
    (1, :circle) => "Wax {first.name} patches to keep them {first.name}. Cream that's scraped may be caught later as {second.name}."
    (1, :diamond) => "Scrape cream patches to send them toward {last_two.name}. Waxed {first.name} may be turned {outer_two.name} later."
    (_, :circle) => "Scrape cream patches to make them {third.name}, or wax {second.name} ones to keep them {second.name}."
    (_, :diamond) => "Wax {first_two.name} patches to keep them {first_two.name}, or scrape {first.name} ones to make them {outer_two.name}."
  }
}
