// Where the items were before an update. Each has an earlier cell, or none if it's new.

import ./grid { Cell }

pub type EarlierCellsError =
  | wrong_count(Int, Int)      // The number of entries, and the number of items.
  | same_cell(Int, Int, Cell)  // Two items, in order, and the earlier cell that both give.

EarlierCellsError is Shown {
  fn text(self) -> Text {
    match self {
      :wrong_count(entries, items) => "the earlier cells have {entries.with_noun("entry", "entries")} for {items.with_noun("item", "items")}"
      :same_cell(a, b, cell) => "items {a} and {b} can't both have been at {cell}"
    }
  }
}

// The earlier cells that have to be accepted. They needn't be on today's grid.
internal spec fn could_have_been(earlier: [Cell?], item_count: Int) -> Bool {
  earlier.size == item_count and every i in 0..earlier.size {
    every j in 0..i { earlier[i] is none or earlier[j] != earlier[i] }
  }
}

// Whether the earlier cells have the fault that this error names. A wrong count comes first.
internal spec fn EarlierCellsError.explains(self, earlier: [Cell?], item_count: Int) -> Bool {
  match self {
    :wrong_count(entries, items) =>
      entries == earlier.size and items == item_count and entries != items
    :same_cell(a, b, cell) => 0 <= a < b < earlier.size
      and earlier.size == item_count
      and earlier[a] == cell
      and earlier[b] == cell
  }
}

internal fn check_earlier(earlier: [Cell?], item_count: Int) fails EarlierCellsError {
  claim succeeds == could_have_been(earlier, item_count)
  claim if fails error { error.explains(earlier, item_count) }
  claim never panics

  if earlier.size != item_count { fail :wrong_count(earlier.size, item_count) }
  var by_cell = Map<Cell, Int>()
  for item, entry in earlier {
    invariant could_have_been(earlier[..item], item)
    invariant every cell, seen in by_cell { 0 <= seen < item and earlier[seen] == cell }
    invariant every seen in 0..item {
      if earlier[seen] is some(cell) { by_cell.has(cell) }
    }

    cell = entry else continue
    if by_cell.get(cell) is some(first) { fail :same_cell(first, item, cell) }
    by_cell[cell] = item
  }
}
