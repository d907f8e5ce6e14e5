// Where the items were before an update. Each has an earlier cell, or none if it's new.

import ./grid { Cell, Grid }
import ./request { Pin, pins_can_hold }

// An item that had an earlier cell and is now elsewhere. The move was forced if the item wasn't
// settled.
pub data Move { item: Int, from: Cell, to: Cell, is_forced: Bool }

pub type EarlierCellsError =
  | wrong_count(Int, Int)      // The number of entries, and the number of items.
  | same_cell(Int, Int, Cell)  // Two items, in order, and the earlier cell that both give.

EarlierCellsError is Shown {
  fn text(self) -> Text {
    match self {
      :wrong_count(entries, items) => "the earlier cells have {entries.with_noun("entry", "entries")} for {items.with_noun("item", "items")}"
      :same_cell(a, b, cell) => "items {a} and {b} can't both have been at {cell}"
    }
  }
}

// The earlier cells that have to be accepted. They needn't be on today's grid.
internal spec fn could_have_been(earlier: [Cell?], item_count: Int) -> Bool {
  earlier.size == item_count and every i in 0..earlier.size {
    every j in 0..i { earlier[i] is none or earlier[j] != earlier[i] }
  }
}

// Whether the earlier cells have the fault that this error names. A wrong count comes first.
internal spec fn EarlierCellsError.explains(self, earlier: [Cell?], item_count: Int) -> Bool {
  match self {
    :wrong_count(entries, items) =>
      entries == earlier.size and items == item_count and entries != items
    :same_cell(a, b, cell) => 0 <= a < b < earlier.size
      and earlier.size == item_count
      and earlier[a] == cell
      and earlier[b] == cell
  }
}

internal fn check_earlier(earlier: [Cell?], item_count: Int) fails EarlierCellsError {
  claim succeeds == could_have_been(earlier, item_count)
  claim if fails error { error.explains(earlier, item_count) }
  claim never panics

  if earlier.size != item_count { fail :wrong_count(earlier.size, item_count) }
  var by_cell = Map<Cell, Int>()
  for item, entry in earlier {
    invariant every cell, seen in by_cell { 0 <= seen < item and earlier[seen] == cell }
    invariant every seen in 0..item {
      if earlier[seen] is some(cell) { by_cell.has(cell) }
    }

    cell = entry else continue
    if by_cell.get(cell) is some(first) { fail :same_cell(first, item, cell) }
    by_cell[cell] = item
  }
}

// Whether an item may keep its earlier cell: that's open, and there's no pin on either of them.
internal spec fn is_settled(item: Int, earlier: [Cell?], grid: Grid, pins: [Pin]) -> Bool {
  0 <= item < earlier.size
    and earlier[item] is some(cell)
    and grid.is_open(cell)
    and every pin in pins { pin.item != item and pin.cell != cell }
}

// How many settled items aren't in their earlier cells.
internal spec fn count_settled_moves(
  seats: [Cell],
  earlier: [Cell?],
  grid: Grid,
  pins: [Pin],
) -> Int {
  range_list(0, earlier.size).count(item => {
    is_settled(item, earlier, grid, pins) and earlier[item] != seats.get(item)
  })
}

// Each item's home, which is the index of its earlier cell if it's settled, and otherwise none.
internal fn homes_of(earlier: [Cell?], grid: Grid, pins: [Pin]) -> List<Int?> {
  claim are_homes(result, earlier, grid, pins)
  claim never panics

  pinned_items = Set.of(pins.map(pin => pin.item))
  pinned_cells = Set.of(pins.map(pin => pin.cell))
  List.filled_by(earlier.size, item => {
    cell = try earlier[item]
    if not grid.is_open(cell) or pinned_items.has(item) or pinned_cells.has(cell) { return none }
    grid.index_of(cell)
  })
}

internal spec fn are_homes(homes: [Int?], earlier: [Cell?], grid: Grid, pins: [Pin]) -> Bool {
  homes.size == earlier.size and every item, home in homes {
    if is_settled(item, earlier, grid, pins) {
      earlier[item] is some(cell) and home == grid.index_of(cell)
    } else {
      home is none
    }
  }
}

// The caller's pins, and one more to hold each settled item at home.
internal fn with_settled_pinned(
  pins: [Pin],
  earlier: [Cell?],
  homes: [Int?],
  grid: Grid,
) -> List<Pin> {
  proved require could_have_been(earlier, homes.size) and are_homes(homes, earlier, grid, pins)
  proved require pins_can_hold(homes.size, grid, pins)
  claim pins_can_hold(homes.size, grid, result)
  claim holds_the_settled(result, earlier, grid, pins)

  var held = copy pins
  for item, home in homes {
    invariant every pin in held {
      pins.has(pin)
        or (0 <= pin.item < item
          and earlier[pin.item] == pin.cell
          and is_settled(pin.item, earlier, grid, pins))
    }

    if home is not none and earlier[item] is some(cell) { held.push(Pin { item, cell }) }
  }

  held
}

// Whether `held` has the caller's pins, one on each settled item's earlier cell, and no others.
internal spec fn holds_the_settled(held: [Pin], earlier: [Cell?], grid: Grid, pins: [Pin]) -> Bool {
  (every pin in pins { held.has(pin) })
    and (every item, entry in earlier {
      if is_settled(item, earlier, grid, pins) and entry is some(cell) {
        held.has(Pin { item, cell })
      }
    })
    and every pin in held {
      pins.has(pin) or (is_settled(pin.item, earlier, grid, pins) and earlier[pin.item] == pin.cell)
    }
}

internal fn list_moves(earlier: [Cell?], homes: [Int?], seats: [Cell]) -> List<Move> {
  proved require earlier.size == seats.size and homes.size == seats.size
  claim lists_the_moves(result, earlier, seats)
  claim every move in result { move.is_forced == (homes[move.item] is none) }
  claim never panics

  var moves = List<Move>()
  for item, to in seats {
    if earlier[item] is some(from) and from != to {
      moves.push(Move { item, from, to, is_forced: homes[item] is none })
    }
  }

  moves
}

// Whether the list has exactly the items that moved, in order, each with both of its cells.
internal spec fn lists_the_moves(moves: [Move], earlier: [Cell?], seats: [Cell]) -> Bool {
  earlier.size == seats.size
    and (every move in moves {
      0 <= move.item < seats.size
        and earlier[move.item] == move.from
        and seats[move.item] == move.to
        and move.from != move.to
    })
    and (every item, seat in seats {
      earlier[item] is none or earlier[item] == seat or any move in moves { move.item == item }
    })
    and every i in 0..moves.size {
      every j in 0..i { moves[j].item < moves[i].item }
    }
}
