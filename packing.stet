// Keeps a packed gallery's spare cells at the end.

import ./grid { Grid }
import ./request { Pin }

// The grid with its spare cells blocked, so that any seating on it is packed. Those are the last
// open cells that have no pin on them.
internal fn without_spare_cells(grid: Grid, item_count: Size, pins: [Pin]) -> Grid {
  pinned_cells = Set.of(pins.map(pin => pin.cell))
  var room = copy grid, spare = grid.capacity() - item_count
  for cell in reverse 0..grid.open.size {
    if spare > 0 and grid.open[cell] and not pinned_cells.has(grid.cell_at(cell)) {
      room.block(cell)
      spare -= 1
    }
  }

  room
}
