fn at(column: Int, row: Int) -> Cell { Cell { column, row } }

fn verdict(earlier: [Cell?], item_count: Int) -> Text {
  check_earlier(earlier, item_count) catch problem { return "{problem}" }
  "accepted"
}

test "there's exactly one entry for each item, and any number may be new" {
  expect verdict([], 0) == "accepted"
  expect verdict([none, at(0, 0), none], 3) == "accepted"
  expect verdict([at(0, 0), at(1, 0)], 3) == "the earlier cells have 2 entries for 3 items"
  expect verdict([none], 0) == "the earlier cells have 1 entry for 0 items"
}

test "two items can't give the same cell, wherever it is" {
  cell = each(at(0, 0), at(-1, Int.max_value()))
  expect verdict([cell, at(1, 0), cell], 3) == "items 0 and 2 can't both have been at {cell}"
}

test "a wrong count is reported first, and then the first item to repeat a cell" {
  earlier: List<Cell?> = [at(0, 0), at(1, 0), at(1, 0), at(0, 0)]
  expect check_earlier(earlier, 5) fails :wrong_count(4, 5)
  expect check_earlier(earlier, 4) fails :same_cell(1, 2, Cell { column: 1, row: 0 })
}
