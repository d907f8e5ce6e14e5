// Why what's proved of a packed seating is true of the caller's items, pins and cells.
part of lookalikes

// The pins that hold the settled items leave none away from home, and are the only extra ones.
proof fn held_are_home(
  seating: Seating,
  grid: Grid,
  pins: [Pin],
  earlier: [Cell?],
  held: [Pin],
  limit: MoveLimit,
) {
  require earlier_cells.are_homes(limit.homes, earlier, grid, pins)
  require earlier_cells.holds_the_settled(held, earlier, grid, pins)
  require seating.is_complete(earlier.size, grid, held)
  claim seating.is_complete(earlier.size, grid, pins) and limit.used_by(seating) == 0
  claim if packing.is_packed(seating, grid, held) {
    packing.only_settled_follow_gaps(seating, grid, pins, limit)
  }

  prove every item in 0..earlier.size { not limit.is_away(item, seating.seats[item]) }
}

// A gap that a caller can see is one in the seating, and an item that's at home is a settled one.
proof fn who_follows_gaps(gallery: Gallery, pins: [Pin], earlier: [Cell?], limit: MoveLimit) {
  spec grid = gallery.grid

  require gallery.seats_everyone(earlier.size, grid, pins)
  require earlier_cells.are_homes(limit.homes, earlier, grid, pins)
  require packing.is_packed_within(gallery.seating, grid, pins, limit)

  claim every later in 0..earlier.size {
    if gallery.has_gap_before(later) and every pin in pins { pin.item != later } {
      is_settled(later, earlier, grid, pins)
        and earlier[later] == gallery.seats[later]
        and limit.used_by(gallery.seating) == limit.allowance
    }
  }
}
