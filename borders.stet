// The borders between neighboring items.

import ./features { Features }
import ./grid { Cell, Grid }
import ./seating { Seating }

// Two neighboring cells that both hold an item, with `a` first in reading order, and the distance
// between those items' features.
pub data Border { a: Cell, b: Cell, difference: F64 }

// Every border, with the largest difference first. Equal ones are in reading order.
internal fn ranked_borders(seating: Seating, features: Features, grid: Grid) -> List<Border> {
  var borders = List<Border>()
  for index, a in grid.cells() {
    item = seating.occupants[index] else continue
    for b in grid.neighbors(a) {
      if grid.index_of(b) > index and seating.occupants[grid.index_of(b)] is some(other) {
        difference = features.in_callers_units(features.difference(item, other))
        borders.push(Border { a, b, difference })
      }
    }
  }

  borders.sort_by(border => -border.difference)
  borders
}
