// The borders between neighboring items.

part proofs/borders

import ./features { unmeasurable }
import ./grid { Cell }
import ./seating { Seating }
import ./site { Site }

// Two neighboring cells that both hold an item, with `a` first in reading order, and the distance
// between those items' features.
pub data Border { a: Cell, b: Cell, difference: F64 }

// Every border, with the largest difference first. Equal ones are in reading order.
internal fn ranked_borders(seating: Seating, site: Site) -> List<Border> {
  proved require site.fits(seating)
  claim never panics except [unmeasurable]
  claim every border in result { border.is_in(seating, site) }
  claim has_every_border(result, seating, site, site.grid.open.size)
  claim is_ranked(result)
  claim result.sum(border => border.steps(seating, site)) == site.total(seating) by {
    borders_add_up(result, seating, site, site.grid.open.size)
  }

  grid = site.grid
  var borders = List<Border>()
  for a, occupant in seating.occupants {
    item = occupant else continue
    neighbors = site.neighbors[a]
    for done, b in neighbors {
      invariant every border in borders {
        border.is_in(seating, site)
          and (grid.index_of(border.a) < a
            or (grid.index_of(border.a) == a
              and done > 0
              and grid.index_of(border.b) <= neighbors[done - 1]))
      }

      invariant has_every_border(borders, seating, site, a)
      invariant every seen in neighbors[..done] {
        if seen > a and seating.occupants[seen] is not none {
          has_border(borders, grid.cell_at(a), grid.cell_at(seen))
        }
      }

      invariant is_in_reading_order(borders)

      if b > a and seating.occupants[b] is some(other) {
        difference = site.features.in_callers_units(site.features.difference(item, other))
        borders.push(Border { a: grid.cell_at(a), b: grid.cell_at(b), difference })
      }
    }
  }

  borders.sort_by(border => -border.difference)
  borders
}

// Whether the seating has this border: its cells are side by side, and their items differ by this
// much.
internal spec fn Border.is_in(self, seating: Seating, site: Site) -> Bool {
  grid = site.grid
  if not (grid.has(@a) and grid.has(@b) and seating.occupants.size == grid.open.size) {
    return false
  }

  (a, b) = (grid.index_of(@a), grid.index_of(@b))
  a < b
    and grid.touch(a, b)
    and seating.occupants[a] is not none
    and seating.occupants[b] is not none
    and identical(@difference, site.features.in_callers_units(@steps(seating, site)))
}

// The difference between the items on either side of this border, in steps.
internal spec fn Border.steps(self, seating: Seating, site: Site) -> Int {
  if not (site.grid.has(@a) and site.grid.has(@b)) { return 0 }
  site.across(seating.occupants, site.grid.index_of(@a), site.grid.index_of(@b))
}

// Whether the list has each border from one of the first `count` cells to a later cell.
internal spec fn has_every_border(
  borders: [Border],
  seating: Seating,
  site: Site,
  count: Int,
) -> Bool {
  grid = site.grid
  seating.occupants.size == grid.open.size and every a in 0..count {
    every b in a + 1..grid.open.size {
      if grid.touch(a, b)
          and seating.occupants[a] is not none
          and seating.occupants[b] is not none {
        has_border(borders, grid.cell_at(a), grid.cell_at(b))
      }
    }
  }
}

spec fn has_border(borders: [Border], a: Cell, b: Cell) -> Bool {
  any border in borders { border.a == a and border.b == b }
}

// Whether no border is listed twice or follows a smaller one, and equal ones are in reading order.
internal spec fn is_ranked(borders: [Border]) -> Bool {
  every i, later in borders {
    every j in 0..i {
      not borders[j].difference < later.difference
        and (borders[j].is_read_before(later)
          or (later.is_read_before(borders[j]) and borders[j].difference != later.difference))
    }
  }
}

spec fn is_in_reading_order(borders: [Border]) -> Bool {
  every i, later in borders {
    every j in 0..i { borders[j].is_read_before(later) }
  }
}

spec fn Border.is_read_before(self, other: Border) -> Bool {
  @a.is_read_before(other.a) or (@a == other.a and @b.is_read_before(other.b))
}
