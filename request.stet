// What a caller asks for, and the reasons that it can be refused.

import ./grid { Cell, Grid }

// Keeps an item, which is a position in the caller's list, in one cell.
pub data Pin { item: Int, cell: Cell }

pub type ArrangeError =
  | too_many_items(Int, Int)  // The number of items, and the number of open cells.
  | uneven_features(Int)      // This item's vector isn't as long as the first item's.
  | not_finite(Int)           // This item has a feature that's infinite or NaN.
  | unknown_item(Pin)
  | cell_not_open(Pin)          // The cell is blocked, or outside the grid.
  | conflicting_pins(Pin, Pin)  // They put one item in two cells, or two items in one.

ArrangeError is Shown {
  fn text(self) -> Text {
    match self {
      :too_many_items(items, cells) => "the grid has {cells.with_noun("open cell", "open cells")}, too few for {items.with_noun("item", "items")}"
      :uneven_features(item) => "item {item} doesn't have as many features as item 0"
      :not_finite(item) => "item {item} has a feature that isn't a finite number"
      :unknown_item(pin) => "item {pin.item} is pinned, but there's no such item"
      :cell_not_open(pin) => "item {pin.item} is pinned to {pin.cell}, which isn't an open cell"
      :conflicting_pins(a, b) =>
        "item {a.item} can't be pinned to {a.cell} while item {b.item} is pinned to {b.cell}"
    }
  }
}

// The requests that have to be accepted.
internal spec fn makes_sense(items: [List<F64>], grid: Grid, pins: [Pin]) -> Bool {
  items.size <= grid.capacity() and can_be_compared(items) and pins_can_hold(items.size, grid, pins)
}

spec fn can_be_compared(items: [List<F64>]) -> Bool {
  every vector in items {
    vector.size == items[0].size and vector.all(value => value.is_finite())
  }
}

internal spec fn pins_can_hold(item_count: Int, grid: Grid, pins: [Pin]) -> Bool {
  (every pin in pins { 0 <= pin.item < item_count and grid.is_open(pin.cell) })
    and every a in pins {
      every b in pins { (a.item == b.item) == (a.cell == b.cell) }
    }
}

// Whether the request has the fault that this error names, and none of a kind that's reported
// first.
internal spec fn ArrangeError.explains(self, items: [List<F64>], grid: Grid, pins: [Pin]) -> Bool {
  fits = items.size <= grid.capacity()
  items_are_fine = fits and can_be_compared(items)
  match self {
    :too_many_items(count, cells) => not fits and count == items.size and cells == grid.capacity()
    :uneven_features(item) =>
      fits and items.get(item) is some(vector) and vector.size != items[0].size
    :not_finite(item) =>
      fits and items.get(item) is some(vector) and vector.any(value => not value.is_finite())
    :unknown_item(pin) => items_are_fine and pins.has(pin) and not 0 <= pin.item < items.size
    :cell_not_open(pin) => items_are_fine and pins.has(pin) and not grid.is_open(pin.cell)
    :conflicting_pins(a, b) =>
      items_are_fine and pins.has(a) and pins.has(b) and (a.item == b.item) != (a.cell == b.cell)
  }
}

internal fn check_request(items: [List<F64>], grid: Grid, pins: [Pin]) fails ArrangeError {
  claim succeeds == makes_sense(items, grid, pins)
  claim if fails error { error.explains(items, grid, pins) }

  capacity = grid.capacity()
  if items.size > capacity { fail :too_many_items(items.size, capacity) }
  for item, vector in items {
    if vector.size != items[0].size { fail :uneven_features(item) }
    if not vector.all(value => value.is_finite()) { fail :not_finite(item) }
  }

  check_pins(items.size, grid, pins)
}

// A pin that's given twice has only one meaning, so it's accepted.
fn check_pins(item_count: Int, grid: Grid, pins: [Pin]) fails ArrangeError {
  claim succeeds == pins_can_hold(item_count, grid, pins)

  var by_item = Map<Int, Pin>(), by_cell = Map<Cell, Pin>()
  for done, pin in pins {
    invariant pins_can_hold(item_count, grid, pins[..done])
    invariant every seen in pins[..done] {
      by_item.get(seen.item) == seen and by_cell.get(seen.cell) == seen
    }

    invariant every item, seen in by_item { seen.item == item and pins[..done].has(seen) }
    invariant every cell, seen in by_cell { seen.cell == cell and pins[..done].has(seen) }

    if not 0 <= pin.item < item_count { fail :unknown_item(pin) }
    if not grid.is_open(pin.cell) { fail :cell_not_open(pin) }
    if (by_item.get(pin.item) else by_cell.get(pin.cell)) is some(earlier) and earlier != pin {
      fail :conflicting_pins(earlier, pin)
    }

    by_item[pin.item] = pin
    by_cell[pin.cell] = pin
  }
}
