// Which final colors a patch can still reach, and what it would take.
import ./cloth { Patch, Tool }
import ./colors { Color, Dye }

// Something to do to a patch in the round that leads up to a bath.
pub data Chore { tool: Tool, before: Dye }

// `baths` are those to come. A pinned patch meets the first of them just as it is.
pub fn can_reach(patch: Patch, baths: [Dye], target: Color) -> Bool {
  Dye.all.all(dye => {
    if patch.color.has(dye) { return target.has(dye) }
    if not baths.has(dye) { return not target.has(dye) }
    if patch.is_pinned and baths[0] == dye { return target.has(dye) != patch.is_waxed }
    true
  })
}

// The waxing and scraping that would bring a patch to a target that it can reach.
pub fn chores(patch: Patch, baths: [Dye], target: Color) -> List<Chore> {
  var needed = List<Chore>(), is_waxed = patch.is_waxed
  for dye in baths {
    if target.has(dye) == is_waxed {
      needed.push(Chore { tool: if is_waxed { :scrape } else { :wax }, before: dye })
      is_waxed = not is_waxed
    }
  }

  needed
}

// The color that a patch ends with if nobody touches it again.
pub fn forecast(patch: Patch, baths: [Dye]) -> Color {
  claim every dye: Dye {
    result.has(dye) == (patch.color.has(dye) or (baths.has(dye) and not patch.is_waxed))
  }

  var dipped = patch
  for dye in baths {
    invariant dipped.is_waxed == patch.is_waxed

    dipped = dipped.dipped(dye)
  }

  dipped.color
}
