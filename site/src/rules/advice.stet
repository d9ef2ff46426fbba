// A sentence or two on what a side should be doing in each round.
import ./colors { Color, Dye, Side }

pub fn advice(side: Side, baths: [Dye], baths_done: Int) -> Text {
  first = baths[0].color()
  second = baths[1].color()
  third = baths[2].color()
  first_two = first.dyed(baths[1])
  outer_two = first.dyed(baths[2])
  last_two = second.dyed(baths[2])
  match (baths_done, side) {
    (0, :pure) => "Lay the ground. Waxed patches can still end {second.name} or {third.name}, and bare ones {first.name}."
    (0, :blend) => "Lay the ground. Bare patches can still end {first_two.name} or {outer_two.name}, and waxed ones {last_two.name}."
    (1, :pure) => "Wax {first.name} patches to keep them {first.name}. Cream that's scraped may be caught later as {second.name}."
    (1, :blend) => "Scrape cream patches to send them toward {last_two.name}. Waxed {first.name} may be turned {outer_two.name} later."
    (_, :pure) => "Scrape cream patches to make them {third.name}, or wax {second.name} ones to keep them {second.name}."
    (_, :blend) => "Wax {first_two.name} patches to keep them {first_two.name}, or scrape {first.name} ones to make them {outer_two.name}."
  }
}

test "the advice follows the order of the baths" {
  baths = [Dye.indigo, :turmeric, :madder]
  expect advice(:pure, baths, 0)
    == "Lay the ground. Waxed patches can still end yellow or red, and bare ones blue."
  expect advice(:blend, baths, 0)
    == "Lay the ground. Bare patches can still end green or purple, and waxed ones orange."
  expect advice(:pure, baths, 1)
    == "Wax blue patches to keep them blue. Cream that's scraped may be caught later as yellow."
  expect advice(:blend, baths, 1)
    == "Scrape cream patches to send them toward orange. Waxed blue may be turned purple later."
  expect advice(:pure, baths, 2)
    == "Scrape cream patches to make them red, or wax yellow ones to keep them yellow."
  expect advice(:blend, baths, 2)
    == "Wax green patches to keep them green, or scrape blue ones to make them purple."
}
