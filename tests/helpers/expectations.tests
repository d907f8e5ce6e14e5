// What the tests of fresh, updated and packed galleries all expect.

import lookalikes { Gallery, MoveCount }

import ./plain { most_rounding, plain_borders, settled_items, useful_swaps }
import ./requests { Change, Request }

pub fn expect_everyone_seated(asked: Request, gallery: Gallery) {
  expect gallery.seats.size == asked.items.size
  expect gallery.seats.all(cell => asked.grid.is_open(cell))
  expect Set.of(gallery.seats).size == asked.items.size
  expect asked.pins.all(pin => gallery.seats[pin.item] == pin.cell)
  expect asked.grid.cells().all(cell => gallery.item_at(cell) == gallery.seats.find(cell))
}

// The gallery has the plain model's borders and total, to within rounding, and they're ranked.
pub fn expect_plain_borders(asked: Request, gallery: Gallery) {
  rounding = most_rounding(asked)
  var expected = plain_borders(asked, gallery.seats), total = 0.0
  for border in gallery.borders {
    difference = expected.swap_remove((border.a, border.b)) else F64.nan()
    expect (border.difference - difference).abs() <= rounding
    total += difference
  }

  expect expected.is_empty()
  expect (gallery.total_difference() - total).abs() <= rounding * F64(gallery.borders.size)
  expect gallery.borders
    .map(
      border => (-border.difference, border.a.row, border.a.column, border.b.row, border.b.column)
    )
    .is_sorted()
}

pub fn expect_allowance_used_up(change: Change, allowance: MoveCount) {
  gallery = change.run(allowance).gallery
  settled = settled_items(change)
  expect settled.count(item => gallery.seats[item] != change.earlier[item]) <= allowance
  for (i, j) in useful_swaps(change.asked, gallery) {
    var swapped = copy gallery.seats
    swapped.swap(i, j)
    expect settled.count(item => swapped[item] != change.earlier[item]) > allowance
  }
}
