// Who sits where. Items and cells both go by their indexes here.

part proofs/seating

import ./grid { Grid }
import ./request { Pin, pins_can_hold }

// Only this module can change a seating, and it keeps the two lists in agreement.
internal type Seating {
  internal readonly seats: List<Int?>,
  internal readonly occupants: List<Int?>,
}
  // So an item is in at most one cell, and a cell holds at most one item.
  claim every item, seat in @seats {
    if seat is some(cell) { 0 <= cell < @occupants.size and @occupants[cell] == item }
  }
  claim every cell, occupant in @occupants {
    if occupant is some(item) { 0 <= item < @seats.size and @seats[item] == cell }
  }

// Whether every item has an open cell, and every pinned item has its own.
internal spec fn Seating.is_complete(self, item_count: Int, grid: Grid, pins: [Pin]) -> Bool {
  @is_partial(item_count, grid, pins) and every seat in @seats { seat is not none }
}

// The same, except that an item that isn't pinned may have no seat yet.
internal spec fn Seating.is_partial(self, item_count: Int, grid: Grid, pins: [Pin]) -> Bool {
  @seats.size == item_count
    and @occupants.size == grid.open.size
    and (every seat in @seats {
      if seat is some(cell) { grid.open[cell] }
    })
    and @keeps(grid, pins)
}

spec fn Seating.keeps(self, grid: Grid, pins: [Pin]) -> Bool {
  every pin in pins {
    0 <= pin.item < @seats.size
      and grid.has(pin.cell)
      and @seats[pin.item] == grid.index_of(pin.cell)
  }
}

internal spec fn Seating.fills_same_cells(self, other: Seating) -> Bool {
  @occupants.size == other.occupants.size
    and every cell, item in @occupants { (item is none) == (other.occupants[cell] is none) }
}

// Makes a seating in which nobody has a seat yet.
internal fn Seating.new(item_count: Size, cell_count: Size) -> Seating {
  Seating { seats: List.filled(item_count, none), occupants: List.filled(cell_count, none) }
}

// Makes a seating in which only the pinned items have seats.
internal fn seat_pins(item_count: Size, grid: Grid, pins: [Pin]) -> Seating {
  proved require pins_can_hold(item_count, grid, pins)
  claim result.is_partial(item_count, grid, pins)
  claim never panics

  var seating = Seating.new(item_count, grid.open.size)
  for pin in pins {
    invariant every item, seat in seating.seats {
      if seat is some(cell) {
        grid.open[cell] and pins.has(Pin { item, cell: grid.cell_at(cell) })
      }
    }

    if seating.seats[pin.item] is none { seating.seat(pin.item, grid.index_of(pin.cell)) }
  }

  seating
}

// Whether a cell is open and empty.
internal fn Seating.is_free(self, grid: Grid, cell: Int) -> Bool {
  grid.open[cell] and @occupants[cell] is none
}

// Gives an empty cell to an item that has no seat.
internal fn Seating.seat(edit self, item: Int, cell: Int) {
  require @seats[item] is none, @occupants[cell] is none

  @seats[item] = cell
  @occupants[cell] = item
}

// Says of each cell whether it holds an item that isn't pinned.
internal fn Seating.movable_cells(self, grid: Grid, pins: [Pin]) -> List<Bool> {
  proved require @is_complete(@seats.size, grid, pins)
  claim result.size == @occupants.size
  claim every cell, can_move in result {
    can_move
      == (@occupants[cell] is not none and every pin in pins { grid.index_of(pin.cell) != cell })
  }

  claim never panics

  var movable = @occupants.map(item => item is not none)
  for pin in pins { movable[grid.index_of(pin.cell)] = false }

  movable
}

// Has the items in two cells change places.
internal fn Seating.swap(edit self, a: Int, b: Int) {
  @occupants.swap(a, b)
  if @occupants[a] is some(item) { @seats[item] = a }
  if @occupants[b] is some(item) { @seats[item] = b }
}
