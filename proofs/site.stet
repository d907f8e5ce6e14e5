// Why the cells' lists of neighbors give the same totals as looking at every pair of cells.
part of site

// A cell's differences from its listed neighbors add up to its differences from all the cells.
proof fn listed_is_all(site: Site, occupants: [Int?], listed: [Int], cell: Int, count: Int) {
  require count >= 0, site.grid.are_adjacent_to(cell, listed)
  claim site.around(occupants, cell, count)
    == listed.sum(other => if other < count { site.across(occupants, cell, other) } else { 0 })
  decreases count

  if count > 0 {
    listed_is_all(site, occupants, listed, cell, count - 1)
    one_more_cell(site, occupants, listed, cell, count - 1)
  }
}

proof fn one_more_cell(site: Site, occupants: [Int?], listed: [Int], cell: Int, next: Int) {
  require is_rising(listed)
  claim listed.sum(other => if other < next + 1 { site.across(occupants, cell, other) } else { 0 })
    == listed.sum(other => if other < next { site.across(occupants, cell, other) } else { 0 })
      + if listed.has(next) { site.across(occupants, cell, next) } else { 0 }
  decreases listed.size

  if listed.size > 0 {
    one_more_cell(site, occupants, listed[..listed.size - 1], cell, next)
  }
}

// The differences of each of the first `cells` cells from its neighbors among the first `count`.
spec fn around_each(site: Site, occupants: [Int?], cells: Int, count: Int) -> Int {
  if cells <= 0 { return 0 }
  around_each(site, occupants, cells - 1, count) + site.around(occupants, cells - 1, count)
}

proof fn each_pair_counts_twice(site: Site, occupants: [Int?], count: Int) {
  require count >= 0
  claim around_each(site, occupants, count, count) == 2 * site.total_among(occupants, count)
  decreases count

  if count > 0 {
    each_pair_counts_twice(site, occupants, count - 1)
    one_more_neighbor(site, occupants, count - 1, count - 1)
  }
}

proof fn one_more_neighbor(site: Site, occupants: [Int?], cells: Int, next: Int) {
  require cells >= 0, next >= 0
  claim around_each(site, occupants, cells, next + 1)
    == around_each(site, occupants, cells, next) + site.around(occupants, next, cells)
  decreases cells

  if cells > 0 {
    one_more_neighbor(site, occupants, cells - 1, next)

    // A border is the same from either side.
    prove site.across(occupants, cells - 1, next) == site.across(occupants, next, cells - 1)
  }
}
