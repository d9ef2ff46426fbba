// What wax, the scraper and dye do to the cloth.
import json { Json }
import ./colors { Color, Dye }
import ./grid { Spot, patch_count }

pub table Tool | label: Str {
  wax          | "Wax"
  scrape       | "Scrape"
}

pub Tool is Json

// A patch that has been waxed or scraped is pinned, so that the other player can't simply undo the
// move.
pub data Patch { color: Color = :cream, is_waxed: Bool = false, is_pinned: Bool = false }

pub type Cloth = List<Patch> where it.size == patch_count

// Says for each patch whether it's one of some set, such as those under wax.
pub type Mask = List<Bool> where it.size == patch_count

pub fn Patch.takes(self, tool: Tool) -> Bool { not @is_pinned and @is_waxed == (tool == :scrape) }

pub fn Patch.worked(self) -> Patch {
  Patch { color: @color, is_waxed: not @is_waxed, is_pinned: true }
}

pub fn Patch.dipped(self, dye: Dye) -> Patch {
  Patch { color: if @is_waxed { @color } else { @color.dyed(dye) }, is_waxed: @is_waxed }
}

pub fn undyed(wax: Mask) -> Cloth { wax.map(is_waxed => Patch { is_waxed }) }

pub fn wax_on(cloth: Cloth) -> Mask {
  claim every spot: Spot { result[spot] == cloth[spot].is_waxed }

  cloth.map(patch => patch.is_waxed)
}

pub fn unpinned(cloth: Cloth) -> Cloth { cloth.map(patch => Patch { ..patch, is_pinned: false }) }

// Uses the tool on each of these patches that will take it.
pub fn stamped(take cloth: Cloth, tool: Tool, spots: [Spot]) -> Cloth {
  claim every spot: Spot {
    result[spot]
      == if spots.has(spot) and cloth[spot].takes(tool) {
        cloth[spot].worked()
      } else {
        cloth[spot]
      }
  }

  claim result.count(patch => patch.is_pinned) <= cloth.count(patch => patch.is_pinned) + spots.size

  var after = cloth
  for spot in spots {
    if after[spot].takes(tool) { after[spot] = after[spot].worked() }
  }

  after
}
