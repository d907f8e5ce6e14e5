// Keeps a packed gallery's spare cells at the end.

import ./auction { is_free }
import ./grid { Grid }
import ./request { Pin }
import ./seating { Seating }

// The grid with its spare cells blocked, so that any seating on it is packed. Those are the last
// open cells that have no pin on them.
internal fn without_spare_cells(grid: Grid, item_count: Size, pins: [Pin]) -> Grid {
  pinned_cells = Set.of(pins.map(pin => pin.cell))
  var room = copy grid, spare = grid.capacity() - item_count
  for cell in reverse 0..grid.open.size {
    if spare > 0 and grid.open[cell] and not pinned_cells.has(grid.cell_at(cell)) {
      room.block(cell)
      spare -= 1
    }
  }

  room
}

// Moves the last unpinned items up into the first gaps, until there's no gap left or `most` have
// moved.
internal fn close_gaps(edit seating: Seating, grid: Grid, pins: [Pin], most: Int) {
  movable = seating.movable_cells(grid, pins)
  var gap = 0, last = movable.size - 1, moved = 0
  while gap < last and moved < most {
    if not is_free(seating, grid, gap) {
      gap += 1
    } else if not movable[last] {
      last -= 1
    } else {
      seating.swap(gap, last)
      (gap, last, moved) = (gap + 1, last - 1, moved + 1)
    }
  }
}
