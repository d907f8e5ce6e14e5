// The terms in which it's proved that sales leave everyone a seat, and the pins in place.
part of auction

spec fn is_filled(cell: Int, seating: Seating) -> Bool {
  0 <= cell < seating.occupants.size and seating.occupants[cell] is not none
}

spec fn can_be_sold(cell: Int, seating: Seating, grid: Grid, pins: [Pin]) -> Bool {
  is_filled(cell, seating)
    and every pin in pins { grid.has(pin.cell) and grid.index_of(pin.cell) != cell }
}

spec fn sits_among(cells: [Int], item: Int, seating: Seating) -> Bool {
  0 <= item < seating.seats.size and seating.seats[item] is some(seat) and cells.has(seat)
}

// Whether the items in these cells have at most changed places with each other.
spec fn moves_only_among(cells: [Int], was: Seating, now: Seating) -> Bool {
  now.fills_same_cells(was) and now.seats.size == was.seats.size and every item, seat in was.seats {
    now.seats[item] == seat or (sits_among(cells, item, was) and sits_among(cells, item, now))
  }
}
