// Keeps a packed gallery's spare cells at the end.

part proofs/packing

import ./move_limit { MoveLimit }
import ./grid { Grid }
import ./request { Pin, pins_can_hold }
import ./seating { Seating }

// The grid with its spare cells blocked, so that any seating on it is packed. Those are the last
// open cells that have no pin on them.
internal fn without_spare_cells(grid: Grid, item_count: Size, pins: [Pin]) -> Grid {
  proved require item_count <= grid.capacity() and pins_can_hold(item_count, grid, pins)
  claim is_room_for(result, item_count, grid, pins)
  claim item_count <= result.capacity() and pins_can_hold(item_count, result, pins)
  claim never panics

  pinned_cells = Set.of(pins.map(pin => pin.cell))
  var room = copy grid, spare = grid.capacity() - item_count
  for cell in reverse 0..grid.open.size {
    invariant is_cut_from(room, grid, pins)
    invariant spare >= 0 and room.capacity() == item_count + spare
    invariant every other in 0..cell { room.open[other] == grid.open[other] }
    invariant spare == 0
      or every other in cell..grid.open.size { not room.open[other] or has_pin(grid, pins, other) }

    if spare > 0 and grid.open[cell] and not pinned_cells.has(grid.cell_at(cell)) {
      room.block(cell)
      spare -= 1
    }
  }

  room
}

// Moves the last unpinned items up into the first gaps, until there's no gap left or the allowance
// is used up.
internal fn with_gaps_closed(
  take seating: Seating,
  grid: Grid,
  pins: [Pin],
  limit: MoveLimit,
) -> Seating {
  proved require seating.is_complete(seating.seats.size, grid, pins)
  proved require limit.used_by(seating) == 0 and limit.allowance >= 0
  proved require only_settled_follow_gaps(seating, grid, pins, limit)
  claim result.is_complete((old seating).seats.size, grid, pins)
  claim limit.used_by(result) <= limit.allowance
  claim is_packed_within(result, grid, pins, limit)
  claim left_homes_empty(result, limit)
  claim never panics

  movable = seating.movable_cells(grid, pins)
  var gap = 0, last = movable.size - 1, moved = 0
  while gap < last and moved < limit.allowance {
    invariant seating.is_complete((old seating).seats.size, grid, pins)
    invariant 0 <= gap <= last + 1 <= movable.size
    invariant moved == limit.used_by(seating) and 0 <= moved <= limit.allowance
    invariant every cell in 0..gap { not seating.is_free(grid, cell) }
    invariant every cell in gap..last + 1 {
      seating.occupants[cell] == (old seating).occupants[cell]
    }

    invariant every cell in last + 1..movable.size {
      seating.occupants[cell] is none or has_pin(grid, pins, cell)
    }

    invariant every item, seat in seating.seats {
      if limit.is_away(item, seat) {
        limit.homes[item] is some(home)
          and last < home < movable.size
          and seating.occupants[home] is none
      }
    }

    decreases last - gap

    if not seating.is_free(grid, gap) {
      gap += 1
    } else if not movable[last] {
      last -= 1
    } else {
      spec was = seating
      prove follows_a_gap(old seating, grid, last)
      seating.swap(gap, last)
      proof one_more_away(limit, was, seating, last, gap)
      (gap, last, moved) = (gap + 1, last - 1, moved + 1)
    }
  }

  seating
}

// Whether a cell has an item, and an open cell before it has none.
internal spec fn follows_a_gap(seating: Seating, grid: Grid, cell: Int) -> Bool {
  seating.occupants.size == grid.open.size
    and 0 <= cell < grid.open.size
    and seating.occupants[cell] is not none
    and any gap in 0..cell { grid.open[gap] and seating.occupants[gap] is none }
}

internal spec fn has_pin(grid: Grid, pins: [Pin], cell: Int) -> Bool {
  any pin in pins { grid.has(pin.cell) and grid.index_of(pin.cell) == cell }
}

// Whether only pinned items follow a gap.
internal spec fn is_packed(seating: Seating, grid: Grid, pins: [Pin]) -> Bool {
  every cell in 0..grid.open.size {
    if follows_a_gap(seating, grid, cell) { has_pin(grid, pins, cell) }
  }
}

// The same, except for items that are at home.
internal spec fn only_settled_follow_gaps(
  seating: Seating,
  grid: Grid,
  pins: [Pin],
  limit: MoveLimit,
) -> Bool {
  every cell in 0..grid.open.size {
    if follows_a_gap(seating, grid, cell) and seating.occupants[cell] is some(item) {
      has_pin(grid, pins, cell) or limit.homes.get(item) is some(home) and home == cell
    }
  }
}

// The same, and those only if the allowance is used up.
internal spec fn is_packed_within(
  seating: Seating,
  grid: Grid,
  pins: [Pin],
  limit: MoveLimit,
) -> Bool {
  only_settled_follow_gaps(seating, grid, pins, limit)
    and (is_packed(seating, grid, pins) or limit.used_by(seating) == limit.allowance)
}
