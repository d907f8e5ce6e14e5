// Why an item that has no seat always has a cell to go to.
part of seating

// If every open cell were taken, that would take all the items, and this one too.
internal proof fn there_is_room(seating: Seating, grid: Grid, item: Int) {
  require seating.occupants.size == grid.open.size, seating.seats.size <= grid.capacity()
  require 0 <= item < seating.seats.size, seating.seats[item] is none
  claim any cell in 0..grid.open.size { seating.is_free(grid, cell) }

  open_cells = range_list(0, grid.open.size).filter(cell => grid.open[cell])
  prove open_cells.size == grid.capacity()
  prove every cell in open_cells { 0 <= cell < grid.open.size and grid.open[cell] }
  if every cell in open_cells { seating.occupants[cell] is not none } {
    pigeonhole_in_range(open_cells, cell => occupant(seating, cell), 0, seating.seats.size)
  }
}

// The item in a cell, or -1.
spec fn occupant(seating: Seating, cell: Int) -> Int {
  if 0 <= cell < seating.occupants.size and seating.occupants[cell] is some(item) {
    item
  } else {
    -1
  }
}
