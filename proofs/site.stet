// Why a cell's list of neighbors can stand in for the whole grid.
part of site

// A cell's differences from its listed neighbors add up to its differences from all the cells.
proof fn listed_is_all(site: Site, occupants: [Int?], listed: [Int], cell: Int, count: Int) {
  require count >= 0, site.grid.are_adjacent_to(cell, listed)
  claim site.around(occupants, cell, count)
    == listed.sum(other => if other < count { site.across(occupants, cell, other) } else { 0 })
  decreases count

  if count > 0 {
    listed_is_all(site, occupants, listed, cell, count - 1)
    one_more_cell(site, occupants, listed, cell, count - 1)
  }
}

proof fn one_more_cell(site: Site, occupants: [Int?], listed: [Int], cell: Int, next: Int) {
  require is_rising(listed)
  claim listed.sum(other => if other < next + 1 { site.across(occupants, cell, other) } else { 0 })
    == listed.sum(other => if other < next { site.across(occupants, cell, other) } else { 0 })
      + if listed.has(next) { site.across(occupants, cell, next) } else { 0 }
  decreases listed.size

  if listed.size > 0 {
    one_more_cell(site, occupants, listed[..listed.size - 1], cell, next)
  }
}
