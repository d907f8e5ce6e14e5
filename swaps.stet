// Improves a seating by swapping pairs of items, until no swap within reach would lower the total
// difference between neighbors.

import ./features { Features }
import ./grid { Cell, Grid }
import ./request { Pin }
import ./seating { Seating }

// Two items are within reach if they're at most `reach` columns and `reach` rows apart.
internal fn improve(
  edit seating: Seating,
  features: Features,
  grid: Grid,
  pins: [Pin],
  reach: Size,
) {
  proved require seating.is_complete(features.count, grid, pins)
  claim seating.is_complete(features.count, grid, pins)

  neighbors = grid.cells().map(cell => grid.neighbors(cell).map(other => grid.index_of(other)))

  // An empty cell takes no part in swaps. It differs from nothing, so the total would be lowest
  // with the items scattered and none of them touching.
  var movable = seating.occupants.map(item => item is not none)
  for done, pin in pins {
    invariant movable.size == grid.open.size
    invariant every cell, can_move in movable {
      if can_move { grid.open[cell] }
    }

    invariant every seen in pins[..done] { not movable[grid.index_of(seen.cell)] }

    movable[grid.index_of(pin.cell)] = false
  }

  // What a swap would gain only changes when one of its cells or their neighbors does, so a cell
  // that has tried all its partners is settled until then.
  var settled = List.filled(movable.size, false)
  while settled.has(false) {
    invariant seating.is_complete(features.count, grid, pins)

    for a in 0..movable.size {
      invariant seating.is_complete(features.count, grid, pins)

      if replace(edit settled[a], true) or not movable[a] { continue }
      for b in within_reach(grid, grid.cell_at(a), reach) {
        invariant seating.is_complete(features.count, grid, pins)

        if a != b and movable[b] and swap_if_better(edit seating, features, neighbors, a, b) {
          for changed in [a, b] {
            settled[changed] = false
            for neighbor in neighbors[changed] { settled[neighbor] = false }
          }
        }
      }
    }
  }
}

fn within_reach(grid: Grid, cell: Cell, reach: Size) -> List<Int> {
  var found = List<Int>()
  for row in max(cell.row - reach, 0)..min(cell.row + reach + 1, grid.rows) {
    for column in max(cell.column - reach, 0)..min(cell.column + reach + 1, grid.columns) {
      found.push(grid.index_of(Cell { column, row }))
    }
  }

  found
}

// Swaps the items in two cells, and keeps the swap only if it lowers the total difference. Only the
// borders of those cells change, so only they are added up. One that they share is counted twice,
// but is the same before and after.
fn swap_if_better(
  edit seating: Seating,
  features: Features,
  neighbors: [List<Int>],
  a: Int,
  b: Int,
) -> Bool {
  before = strain(seating.occupants, features, neighbors, a)
    + strain(seating.occupants, features, neighbors, b)
  seating.swap(a, b)
  after = strain(seating.occupants, features, neighbors, a)
    + strain(seating.occupants, features, neighbors, b)
  if after >= before { seating.swap(a, b) }
  after < before
}

// The total difference between the item in a cell and the items around it.
fn strain(occupants: [Int?], features: Features, neighbors: [List<Int>], cell: Int) -> Int {
  item = occupants[cell] else return 0
  var total = 0
  for neighbor in neighbors[cell] {
    if occupants[neighbor] is some(other) { total += features.difference(item, other) }
  }

  total
}
