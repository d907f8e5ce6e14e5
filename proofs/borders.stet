// Why a list that has each border once adds up to the total over every pair of cells.
part of borders

spec fn lists_each_once(borders: [Border], seating: Seating, site: Site) -> Bool {
  (every border in borders { border.is_in(seating, site) })
    and has_every_border(borders, seating, site, site.grid.open.size)
    and is_ranked(borders)
}

// The total takes the pairs of cells by their later cell, and then their earlier one. This is what
// a border has added to it by the time that it reaches the pair `a`, `b`.
spec fn Border.share(self, seating: Seating, site: Site, a: Int, b: Int) -> Int {
  if not (site.grid.has(@a) and site.grid.has(@b)) { return 0 }
  (earlier, later) = (site.grid.index_of(@a), site.grid.index_of(@b))
  if later < b or (later == b and earlier < a) { @steps(seating, site) } else { 0 }
}

proof fn borders_add_up(borders: [Border], seating: Seating, site: Site, count: Int) {
  require lists_each_once(borders, seating, site), 0 <= count <= site.grid.open.size
  claim borders.sum(border => border.share(seating, site, 0, count))
    == site.total_among(seating.occupants, count)
  decreases count

  if count > 0 {
    last = count - 1
    borders_add_up(borders, seating, site, last)
    borders_of_cell(borders, seating, site, last, last)
    sum_same(
      borders,
      border => border.share(seating, site, 0, count),
      border => border.share(seating, site, last, last),
    )
  }
}

proof fn borders_of_cell(borders: [Border], seating: Seating, site: Site, count: Int, b: Int) {
  require lists_each_once(borders, seating, site), 0 <= count <= b < site.grid.open.size
  claim borders.sum(border => border.share(seating, site, count, b))
    == borders.sum(border => border.share(seating, site, 0, b))
      + site.around(seating.occupants, b, count)
  decreases count

  if count > 0 {
    borders_of_cell(borders, seating, site, count - 1, b)
    one_more_pair(borders, seating, site, count - 1, b)
  }
}

proof fn one_more_pair(borders: [Border], seating: Seating, site: Site, a: Int, b: Int) {
  require lists_each_once(borders, seating, site), 0 <= a < b < site.grid.open.size
  claim borders.sum(border => border.share(seating, site, a + 1, b))
    == borders.sum(border => border.share(seating, site, a, b))
      + site.across(seating.occupants, b, a)

  grid = site.grid
  prove site.across(seating.occupants, b, a) == site.across(seating.occupants, a, b)
  if borders.find_where(border => border.a == grid.cell_at(a) and border.b == grid.cell_at(b))
      is some(at) {
    prove every i, border in borders {
      i == at or border.a != grid.cell_at(a) or border.b != grid.cell_at(b)
    }

    sum_differs_at(
      borders,
      at,
      border => border.share(seating, site, a + 1, b),
      border => border.share(seating, site, a, b),
    )
  } else {
    prove site.across(seating.occupants, a, b) == 0
  }
}
