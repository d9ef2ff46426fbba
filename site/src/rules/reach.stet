// Which final colors a patch can still reach, and what it would take.
import ./cloth { Patch, Tool }
import ./colors { Color, Dye }
import ./grid { patch_count }

// Something to do to a patch in the round that leads up to a bath.
pub data Chore { tool: Tool, before: Dye }

// How a patch stands for the next bath. It's locked if nobody can wax or scrape it before then.
// That isn't the same as having a pin: a short pin may come out in time, and once a round's moves
// are used up, every patch is locked.
pub data Standing { color: Color = :cream, is_waxed: Bool = false, is_locked: Bool = false }

pub type Standings = List<Standing> where it.size == patch_count

// A bath unlocks it.
pub fn Standing.dipped(self, dye: Dye) -> Standing {
  Standing {
    color: Patch { color: @color, is_waxed: @is_waxed }.dipped(dye).color,
    is_waxed: @is_waxed,
  }
}

// `baths` are those to come. A locked patch meets the first of them just as it is.
pub fn can_reach(patch: Standing, baths: [Dye], target: Color) -> Bool {
  Dye.all.all(dye => {
    if patch.color.has(dye) { return target.has(dye) }
    if not baths.has(dye) { return not target.has(dye) }
    if patch.is_locked and baths[0] == dye { return target.has(dye) != patch.is_waxed }
    true
  })
}

// The waxing and scraping that would bring a patch to a target that it can reach.
pub fn chores(patch: Standing, baths: [Dye], target: Color) -> List<Chore> {
  var needed = List<Chore>(), is_waxed = patch.is_waxed
  for dye in baths {
    if target.has(dye) == is_waxed {
      needed.push(Chore { tool: if is_waxed { :scrape } else { :wax }, before: dye })
      is_waxed = not is_waxed
    }
  }

  needed
}

// The color that a patch ends with if nobody touches it again.
pub fn forecast(patch: Patch, baths: [Dye]) -> Color {
  claim every dye: Dye {
    result.has(dye) == (patch.color.has(dye) or (baths.has(dye) and not patch.is_waxed))
  }

  var dipped = patch
  for dye in baths {
    invariant dipped.is_waxed == patch.is_waxed

    dipped = dipped.dipped(dye)
  }

  dipped.color
}
