// Why a seating that fills the room is packed, and why swaps leave it so.
part of packing

// Whether the room is the grid with some of its last unpinned cells blocked.
spec fn is_cut_from(room: Grid, grid: Grid, pins: [Pin]) -> Bool {
  room.columns == grid.columns
    and room.rows == grid.rows
    and room.open.size == grid.open.size
    and (every cell in 0..grid.open.size {
      if room.open[cell] { grid.open[cell] }
    })
    and (every pin in pins { room.is_open(pin.cell) })
    and every later in 0..grid.open.size {
      every cell in 0..later {
        if grid.open[cell] and not room.open[cell] and room.open[later] {
          has_pin(grid, pins, later)
        }
      }
    }
}

// The same, with so many blocked that the items and the pins leave no cell to spare.
internal spec fn is_room_for(room: Grid, item_count: Int, grid: Grid, pins: [Pin]) -> Bool {
  is_cut_from(room, grid, pins)
    and (room.capacity() == item_count
      or every cell in 0..grid.open.size { not room.open[cell] or has_pin(grid, pins, cell) })
}

// There are as many items as cells in the room, so they fill it.
internal proof fn full_room_is_packed(seating: Seating, room: Grid, grid: Grid, pins: [Pin]) {
  require is_room_for(room, seating.seats.size, grid, pins)
  require seating.is_complete(seating.seats.size, room, pins)
  claim seating.is_complete(seating.seats.size, grid, pins)
  claim is_packed(seating, grid, pins)

  if room.capacity() == seating.seats.size {
    open_cells = range_list(0, room.open.size).filter(cell => room.open[cell])
    prove open_cells.size == room.capacity()
    prove every cell in 0..room.open.size {
      if room.open[cell] { open_cells.has(cell) }
    }

    pigeonhole(range_list(0, seating.seats.size), item => seat_of(seating, item), open_cells)
    prove every cell in 0..room.open.size {
      if room.open[cell] { open_cells.has(cell) and seating.occupants[cell] is not none }
    }
  }
}

// An item's cell, or -1.
spec fn seat_of(seating: Seating, item: Int) -> Int {
  if 0 <= item < seating.seats.size and seating.seats[item] is some(cell) { cell } else { -1 }
}

// Moving an item from its home to an empty cell uses one of the allowance.
proof fn one_more_away(limit: MoveLimit, was: Seating, now: Seating, from: Int, to: Int) {
  require from != to, 0 <= from < was.occupants.size
  require was.occupants[from] is some(item) and limit.homes.get(item) is some(home) and home == from
  require now.seats.size == was.seats.size
  require every item, seat in was.seats {
    now.seats[item] == if seat == from { to } else { seat }
  }

  claim limit.used_by(now) == limit.used_by(was) + 1

  if was.occupants[from] is some(mover) {
    count_differs_at(
      range_list(0, was.seats.size),
      mover,
      item => limit.is_away(item, was.seats[item]),
      item => limit.is_away(item, now.seats[item]),
    )
  }
}

// Whether each item that's away has left its home empty.
internal spec fn left_homes_empty(seating: Seating, limit: MoveLimit) -> Bool {
  every item, seat in seating.seats {
    if limit.is_away(item, seat) {
      limit.homes[item] is some(home)
        and 0 <= home < seating.occupants.size
        and seating.occupants[home] is none
    }
  }
}

// No swap can take an item home to an empty cell. So if moving up used all of the allowance, swaps
// took nobody else away.
internal proof fn swaps_keep_packed(
  was: Seating,
  now: Seating,
  grid: Grid,
  pins: [Pin],
  limit: MoveLimit,
) {
  require was.is_complete(was.seats.size, grid, pins), now.is_complete(was.seats.size, grid, pins)
  require is_packed_within(was, grid, pins, limit), left_homes_empty(was, limit)
  require now.fills_same_cells(was), limit.used_by(now) <= limit.allowance
  claim is_packed_within(now, grid, pins, limit)

  count_grows(limit, was, now, was.seats.size)
}

// If no item comes home, no fewer are away. And if there are just as many, they're the same ones.
proof fn count_grows(limit: MoveLimit, was: Seating, now: Seating, count: Int) {
  require 0 <= count <= was.seats.size, now.seats.size == was.seats.size
  require every item in 0..count {
    if limit.is_away(item, was.seats[item]) { limit.is_away(item, now.seats[item]) }
  }

  spec before = range_list(0, count).count(item => limit.is_away(item, was.seats[item]))
  spec after = range_list(0, count).count(item => limit.is_away(item, now.seats[item]))
  claim before <= after
  claim if before == after {
    every item in 0..count {
      limit.is_away(item, was.seats[item]) == limit.is_away(item, now.seats[item])
    }
  }

  decreases count

  if count > 0 { count_grows(limit, was, now, count - 1) }
}
