fn pin(item: Int, column: Int, row: Int) -> Pin { Pin { item, cell: Cell { column, row } } }

// The grid is two by two, with its last cell blocked.
fn verdict(items: [List<F64>], pins: [Pin] = []) -> Text {
  grid = Grid.new(:square, 2, 2, blocked: [Cell { column: 1, row: 1 }])
  check_request(items, grid, pins) catch problem { return "{problem}" }
  "accepted"
}

const two_items: List<List<F64>> = [[0.0], [1.0]]

test "the grid takes as many items as it has open cells, and no more" {
  expect verdict([]) == "accepted"
  expect verdict([[1.0], [2.0], [3.0]]) == "accepted"
  expect verdict([[1.0], [2.0], [3.0], [4.0]]) == "the grid has 3 open cells, too few for 4 items"
}

test "features have to be finite, and as many for each item" {
  expect verdict([[1.0], [2.0, 3.0]]) == "item 1 doesn't have as many features as item 0"
  expect verdict([[1.0], [each(F64.nan(), F64.infinity(), -F64.infinity())]])
    == "item 1 has a feature that isn't a finite number"
}

test "a pin has to name an item and an open cell" {
  item = each(-1, 2)
  expect verdict(two_items, [pin(item, 0, 0)]) == "item {item} is pinned, but there's no such item"
  column = each(-1, 1, 2)
  expect verdict(two_items, [pin(0, column, 1)])
    == "item 0 is pinned to column {column}, row 1, which isn't an open cell"
}

test "pins may repeat, but not disagree" {
  expect verdict(two_items, [pin(0, 0, 0), pin(1, 1, 0), pin(0, 0, 0)]) == "accepted"
  expect verdict(two_items, [pin(0, 0, 0), pin(0, 1, 0)])
    == "item 0 can't be pinned to column 0, row 0 while item 0 is pinned to column 1, row 0"
  expect verdict(two_items, [pin(0, 0, 0), pin(1, 0, 0)])
    == "item 0 can't be pinned to column 0, row 0 while item 1 is pinned to column 0, row 0"
}
