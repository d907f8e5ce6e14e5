// Improves a seating by swapping pairs of items, until no swap within reach would lower the total
// difference between neighbors.

part proofs/swaps

import ./features { Features }
import ./grid { Cell, Grid, is_rising }
import ./request { Pin }
import ./seating { Seating }

// A swap's gain comes from up to 24 differences, each rounded to a whole step. A gain of no more
// than this could be a tie, or even a loss.
const rounding_margin = 24

// All that stays the same while items change places. Each cell's neighbors are worked out once.
internal type Site { features: read Features, grid: read Grid, neighbors: List<List<Int>> }
  claim @neighbors.size == @grid.open.size
  claim every cell, listed in @neighbors { @grid.are_adjacent_to(cell, listed) }

internal fn Site.new(features: Features, grid: Grid) -> Site {
  Site { features, grid, neighbors: List.filled_by(grid.open.size, cell => grid.adjacent(cell)) }
}

// Two items are within reach if they're at most `reach` columns and `reach` rows apart.
internal fn improve(edit seating: Seating, site: Site, pins: [Pin], reach: Size) {
  proved require seating.is_complete(site.features.count, site.grid, pins)
  claim seating.is_complete(site.features.count, site.grid, pins)

  // If swaps change anything, they lower the total difference.
  claim site.is_same_or_smoother(old seating, seating)

  grid = site.grid

  // An empty cell takes no part in swaps. It differs from nothing, so the total would be lowest
  // with the items scattered and none of them touching.
  var movable = seating.occupants.map(item => item is not none)
  for done, pin in pins {
    invariant every cell, can_move in movable {
      if can_move { grid.open[cell] }
    }

    invariant every seen in pins[..done] { not movable[grid.index_of(seen.cell)] }

    movable[grid.index_of(pin.cell)] = false
  }

  // What a swap would gain only changes when one of its cells or their neighbors does, so a cell
  // that has tried all its partners is settled until then.
  var settled = List.filled(movable.size, false)
  while settled.has(false) {
    invariant seating.is_complete(site.features.count, grid, pins)

    for a in 0..movable.size {
      if replace(edit settled[a], true) or not movable[a] { continue }
      for b in within_reach(grid, grid.cell_at(a), reach) {
        invariant seating.is_complete(site.features.count, grid, pins)

        if a != b and movable[b] and site.swap_if_better(edit seating, a, b) {
          for changed in [a, b] {
            settled[changed] = false
            for neighbor in site.neighbors[changed] { settled[neighbor] = false }
          }
        }
      }
    }
  }
}

fn within_reach(grid: Grid, cell: Cell, reach: Size) -> List<Int> {
  var found = List<Int>()
  for row in max(cell.row - reach, 0)..min(cell.row + reach + 1, grid.rows) {
    for column in max(cell.column - reach, 0)..min(cell.column + reach + 1, grid.columns) {
      found.push(grid.index_of(Cell { column, row }))
    }
  }

  found
}

// Swaps the items in two cells, and keeps the swap only if it lowers the total difference. Only the
// borders of those cells change, so only they are added up. One that they share is counted twice,
// but is the same before and after.
fn Site.swap_if_better(self, edit seating: Seating, a: Int, b: Int) -> Bool {
  proved require a != b and seating.occupants.size == @grid.open.size

  // A swap that's kept lowers the whole grid's total, and one that isn't leaves no trace.
  claim if result { @total(seating) < @total(old seating) } else { identical(seating, old seating) }

  before = @strain(seating.occupants, a) + @strain(seating.occupants, b)
  seating.swap(a, b)
  after = @strain(seating.occupants, a) + @strain(seating.occupants, b)
  proof swap_is_local(self, old seating.occupants, seating.occupants, a, b, @grid.open.size)
  is_better = before - after > rounding_margin
  if not is_better { seating.swap(a, b) }
  is_better
}

// The total difference between the item in a cell and the items around it.
fn Site.strain(self, occupants: [Int?], cell: Int) -> Int {
  proved require occupants.size == @grid.open.size
  claim result == @around(occupants, cell, occupants.size)

  neighbors = @neighbors[cell]
  proof listed_is_all(self, occupants, neighbors, cell, occupants.size)
  item = occupants[cell] else return 0
  var sum = 0
  for done, neighbor in neighbors {
    invariant sum == neighbors[..done].sum(other => if other < occupants.size {
      @across(occupants, cell, other)
    } else {
      0
    })

    if occupants[neighbor] is some(other) { sum += @features.difference(item, other) }
  }

  sum
}

// The claims are written in these terms, which look at every pair of cells on the grid, and don't
// use the lists of neighbors.

spec fn Site.is_same_or_smoother(self, before: Seating, after: Seating) -> Bool {
  identical(after, before) or @total(after) < @total(before)
}

// The total difference between neighbors, with each pair counted once.
spec fn Site.total(self, seating: Seating) -> Int {
  @total_among(seating.occupants, @grid.open.size)
}

// The same, for just the first `count` cells.
spec fn Site.total_among(self, occupants: [Int?], count: Int) -> Int {
  if count <= 0 { return 0 }
  @total_among(occupants, count - 1) + @around(occupants, count - 1, count - 1)
}

// The total difference between a cell and its neighbors among the first `count` cells.
spec fn Site.around(self, occupants: [Int?], cell: Int, count: Int) -> Int {
  if count <= 0 { return 0 }
  @around(occupants, cell, count - 1) + @across(occupants, cell, count - 1)
}

// The difference between the items in two cells, or 0 if they aren't neighbors or one is empty.
spec fn Site.across(self, occupants: [Int?], a: Int, b: Int) -> Int {
  if not (@grid.touch(a, b) and occupants.size == @grid.open.size) { return 0 }
  @features.gap(occupants[a], occupants[b])
}
