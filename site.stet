// The grid and the items' features together, and the total difference between neighbors there.

part proofs/site

import ./features { Features, unmeasurable }
import ./grid { Grid, is_rising, max_neighbors }
import ./seating { Seating }

// All that stays the same while items change places. Each cell's neighbors are worked out once.
internal type Site {
  internal readonly features: read Features,
  internal readonly grid: read Grid,
  internal readonly neighbors: List<List<Int>>,
}
  claim @neighbors.size == @grid.open.size
  claim every cell, listed in @neighbors { @grid.are_adjacent_to(cell, listed) }

internal fn Site.new(features: Features, grid: Grid) -> Site {
  Site { features, grid, neighbors: List.filled_by(grid.open.size, cell => grid.adjacent(cell)) }
}

// The total difference between the item in a cell and the items around it.
internal fn Site.strain(self, seating: Seating, cell: Int) -> i128 {
  proved require @fits(seating) and 0 <= cell < @grid.open.size
  claim result == @around(seating.occupants, cell, @grid.open.size)
  claim 0 <= result <= max_neighbors * Int.max_value()
  claim never panics except [unmeasurable]

  occupants = seating.occupants
  neighbors = @neighbors[cell]
  proof listed_is_all(self, occupants, neighbors, cell, occupants.size)
  item = occupants[cell] else return 0
  var sum: i128 = 0
  for done, neighbor in neighbors {
    invariant sum == neighbors[..done].sum(other => if other < occupants.size {
      @across(occupants, cell, other)
    } else {
      0
    })

    invariant 0 <= sum <= done * Int.max_value()

    if occupants[neighbor] is some(other) { sum += @features.difference(item, other) }
  }

  sum
}

// The total difference between neighbors, in steps. Each border strains both of its cells.
internal fn Site.total_steps(self, seating: Seating) -> i128 {
  proved require @fits(seating)
  claim result == @total(seating)
  claim never panics except [unmeasurable]

  var twice: i128 = 0
  for cell in 0..@grid.open.size {
    // So far, it has the strain of each earlier cell.
    invariant twice == around_each(self, seating.occupants, cell, @grid.open.size)
    invariant 0 <= twice <= cell * max_neighbors * Int.max_value()

    twice += @strain(seating, cell)
  }

  proof each_pair_counts_twice(self, seating.occupants, @grid.open.size)
  twice / 2
}

// Whether this is a seating of the site's items on its grid.
internal spec fn Site.fits(self, seating: Seating) -> Bool {
  seating.seats.size == @features.count and seating.occupants.size == @grid.open.size
}

// The claims are written in these terms, which look at every pair of cells on the grid, and don't
// use the lists of neighbors.

internal spec fn Site.is_same_or_smoother(self, before: Seating, after: Seating) -> Bool {
  identical(after, before) or @total(after) < @total(before)
}

// The total difference between neighbors, with each pair counted once.
internal spec fn Site.total(self, seating: Seating) -> Int {
  @total_among(seating.occupants, @grid.open.size)
}

// The same, for just the first `count` cells.
internal spec fn Site.total_among(self, occupants: [Int?], count: Int) -> Int {
  claim result >= 0

  if count <= 0 { return 0 }
  @total_among(occupants, count - 1) + @around(occupants, count - 1, count - 1)
}

// The total difference between a cell and its neighbors among the first `count` cells.
internal spec fn Site.around(self, occupants: [Int?], cell: Int, count: Int) -> Int {
  claim result >= 0

  if count <= 0 { return 0 }
  @around(occupants, cell, count - 1) + @across(occupants, cell, count - 1)
}

// The difference between the items in two cells, or 0 if they aren't neighbors or one is empty.
internal spec fn Site.across(self, occupants: [Int?], a: Int, b: Int) -> Int {
  if not (@grid.touch(a, b) and occupants.size == @grid.open.size) { return 0 }
  @features.difference_or_zero(occupants[a], occupants[b])
}
