// What the tests of fresh, updated and packed galleries all expect.

import lookalikes { Gallery, MoveCount }

import ./plain { plain_borders, plain_total, settled_items, useful_swaps }
import ./requests { Change, Request }

pub fn expect_everyone_seated(asked: Request, gallery: Gallery) {
  expect gallery.seats.size == asked.items.size
  expect gallery.seats.all(cell => asked.grid.is_open(cell))
  expect Set.of(gallery.seats).size == asked.items.size
  expect asked.pins.all(pin => gallery.seats[pin.item] == pin.cell)
  expect asked.grid.cells().all(cell => gallery.item_at(cell) == gallery.seats.find(cell))
}

pub fn expect_plain_borders(asked: Request, gallery: Gallery) {
  var expected = plain_borders(asked, gallery.seats)
  for border in gallery.borders {
    expect expected.swap_remove((border.a, border.b)) is some(difference)
      and (border.difference - difference).abs() < 1e-10
  }

  expect expected.is_empty()
  expect gallery.borders.map(border => -border.difference).is_sorted()
  expect (gallery.total_difference() - plain_total(asked, gallery.seats)).abs() < 1e-9
}

pub fn expect_allowance_used_up(change: Change, allowance: MoveCount) {
  gallery = change.run(allowance).gallery
  settled = settled_items(change)
  expect settled.count(item => gallery.seats[item] != change.earlier[item]) <= allowance
  for (i, j) in useful_swaps(change.asked, gallery) {
    var swapped = copy gallery.seats
    swapped.swap(i, j)
    expect settled.count(item => swapped[item] != change.earlier[item]) > allowance
  }
}
