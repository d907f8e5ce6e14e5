// Improves a seating by swapping pairs of items, until no swap that's within reach and fits the
// allowance would lower the total difference between neighbors.

part proofs/swaps

import ./move_limit { MoveLimit, cost_is_right }
import ./features { unmeasurable }
import ./grid { Cell, Grid, max_neighbors }
import ./request { Pin }
import ./seating { Seating }
import ./site { Site }

// Two items are within reach if they're at most `reach` columns and `reach` rows apart.
internal fn improve(
  edit seating: Seating,
  site: Site,
  pins: [Pin],
  reach: Size,
  limit: MoveLimit = MoveLimit {},
) {
  proved require seating.is_complete(site.features.count, site.grid, pins)
  proved require limit.used_by(seating) <= limit.allowance
  claim seating.is_complete(site.features.count, site.grid, pins)
  claim never panics except [unmeasurable]
  claim terminates

  // If swaps change anything, they lower the total difference.
  claim site.is_same_or_smoother(old seating, seating)

  // They only ever exchange two items, which are within reach of each other.
  claim seating.fills_same_cells(old seating)
  claim before swap_if_better(_, _, a, b) {
    is_near(site.grid.cell_at(a), site.grid.cell_at(b), reach)
  }

  // No more items end up away from home than are allowed.
  claim limit.used_by(seating) <= limit.allowance

  grid = site.grid

  // An empty cell takes no part in swaps. It differs from nothing, so the total would be lowest
  // with the items scattered and none of them touching.
  movable = seating.movable_cells(grid, pins)

  // What a swap would gain only changes when one of its cells or their neighbors does, so a cell
  // that has tried all its partners is done until then.
  var done = List.filled(movable.size, false), away = limit.count_away(seating)
  while done.has(false) {
    invariant seating.is_complete(site.features.count, grid, pins)
    invariant seating.fills_same_cells(old seating)
    invariant site.is_same_or_smoother(old seating, seating)
    invariant away == limit.used_by(seating)
      and 0 <= away <= seating.seats.size
      and away <= limit.allowance

    // Each pass either lowers the total, or leaves every cell done.
    decreases site.total(seating) + Int(done.has(false))

    spec total = site.total(seating)
    for a in 0..movable.size {
      invariant site.total(seating) < total
        or (site.total(seating) == total and every cell in 0..a { done[cell] })

      if replace(edit done[a], true) or not movable[a] { continue }
      for b in within_reach(grid, grid.cell_at(a), reach) {
        invariant seating.is_complete(site.features.count, grid, pins)
        invariant seating.fills_same_cells(old seating)
        invariant site.is_same_or_smoother(old seating, seating)
        invariant away == limit.used_by(seating)
          and 0 <= away <= seating.seats.size
          and away <= limit.allowance

        if a == b or not movable[b] { continue }
        cost = limit.cost_of_swap(seating, a, b)
        spec was = seating
        if away + cost <= limit.allowance and swap_if_better(edit seating, site, a, b) {
          proof cost_is_right(limit, was, seating, a, b)
          away += cost
          for changed in [a, b] {
            done[changed] = false
            for neighbor in site.neighbors[changed] { done[neighbor] = false }
          }

          // An item that's back home makes room for swaps that didn't fit, anywhere on the grid.
          if cost < 0 { done = List.filled(movable.size, false) }
        }
      }
    }
  }
}

fn within_reach(grid: Grid, cell: Cell, reach: Size) -> List<Int> {
  proved require grid.has(cell)
  claim every index in result {
    0 <= index < grid.open.size and is_near(grid.cell_at(index), cell, reach)
  }

  claim every other: Cell {
    if grid.has(other) and is_near(other, cell, reach) { result.has(grid.index_of(other)) }
  }

  claim never panics

  var found = List<Int>()
  for row in max(cell.row - reach, 0)..min(cell.row + reach + 1, grid.rows) {
    for column in max(cell.column - reach, 0)..min(cell.column + reach + 1, grid.columns) {
      invariant every other: Cell {
        if grid.has(other)
            and is_near(other, cell, reach)
            and other.is_read_before(Cell { column, row }) {
          found.has(grid.index_of(other))
        }
      }

      found.push(grid.index_of(Cell { column, row }))
    }
  }

  found
}

spec fn is_near(a: Cell, b: Cell, reach: Int) -> Bool {
  (a.column - b.column).abs() <= reach and (a.row - b.row).abs() <= reach
}

// Swaps the items in two cells, and keeps the swap only if it lowers the total difference. Only the
// borders of those cells change, so only they are added up. One that they share is counted twice,
// but is the same before and after.
internal fn swap_if_better(edit seating: Seating, site: Site, a: Int, b: Int) -> Bool {
  proved require site.fits(seating)
  proved require a != b and 0 <= a < site.grid.open.size and 0 <= b < site.grid.open.size
  claim never panics except [unmeasurable]

  // A swap that's kept lowers the whole grid's total, and one that isn't leaves no trace.
  claim if result {
    site.total(seating) < site.total(old seating)
  } else {
    identical(seating, old seating)
  }

  // It's kept whenever it gains more than rounding could explain.
  spec swapped = (old seating.occupants)
    .with_item_at(a, old seating.occupants[b])
    .with_item_at(b, old seating.occupants[a])
  claim result
    == (site.total(old seating) - site.total_among(swapped, site.grid.open.size)
      > rounding_margin(site))

  before = site.strain(seating, a) + site.strain(seating, b)
  seating.swap(a, b)
  proof swap_is_local(site, old seating.occupants, seating.occupants, a, b, site.grid.open.size)

  // Among identical items, most swaps have nothing to gain, and needn't be measured again.
  is_better = before > 0
    and before - site.strain(seating, a) - site.strain(seating, b) > rounding_margin(site)
  if not is_better { seating.swap(a, b) }
  is_better
}

// A swap's gain comes from the borders of two cells, before and after. A gain of no more than their
// errors could be a tie, or even a loss.
fn rounding_margin(site: Site) -> i128 { 4 * max_neighbors * site.features.error }
