// Why what's proved of an updated seating is true of the caller's items, pins and cells.
part of lookalikes

// The pins that hold the settled items leave none away from home, and are the only extra ones.
proof fn held_are_home(
  seating: Seating,
  grid: Grid,
  pins: [Pin],
  earlier: [Cell?],
  held: [Pin],
  limit: MoveLimit,
) {
  require earlier_cells.are_homes(limit.homes, earlier, grid, pins)
  require earlier_cells.holds_the_settled(held, earlier, grid, pins)
  require seating.is_complete(earlier.size, grid, held)
  claim seating.is_complete(earlier.size, grid, pins) and limit.used_by(seating) == 0
  claim if packing.is_packed(seating, grid, held) {
    packing.only_settled_follow_gaps(seating, grid, pins, limit)
  }

  prove every item in 0..earlier.size { not limit.is_away(item, seating.seats[item]) }
}

// The items that are away from home are the settled ones that the caller sees move, and only
// settled ones follow a gap.
proof fn limit_in_callers_terms(
  gallery: Gallery,
  earlier: [Cell?],
  grid: Grid,
  pins: [Pin],
  limit: MoveLimit,
) {
  require gallery.seats_everyone(earlier.size, grid, pins)
  require earlier_cells.are_homes(limit.homes, earlier, grid, pins)
  require gallery.seating.seats.size == earlier.size

  claim count_settled_moves(gallery.seats, earlier, grid, pins) == limit.used_by(gallery.seating)
  claim if limit.settled_count() == 0 { limit.used_by(gallery.seating) == 0 }
  claim if packing.is_packed_within(gallery.seating, grid, pins, limit) {
    every later in 0..earlier.size {
      if gallery.has_gap_before(later) and every pin in pins { pin.item != later } {
        is_settled(later, earlier, grid, pins)
          and earlier[later] == gallery.seats[later]
          and limit.used_by(gallery.seating) == limit.allowance
      }
    }
  }

  items = range_list(0, earlier.size)
  count_same(
    items,
    item => is_settled(item, earlier, grid, pins) and earlier[item] != gallery.seats.get(item),
    item => limit.is_away(item, gallery.seating.seats[item]),
  )

  if packing.is_packed_within(gallery.seating, grid, pins, limit) {
    who_follows_gaps(gallery, pins, earlier, limit)
  }
}

// A gap that a caller can see is one in the seating, and an item that's at home is a settled one.
proof fn who_follows_gaps(gallery: Gallery, pins: [Pin], earlier: [Cell?], limit: MoveLimit) {
  spec grid = gallery.grid

  require gallery.seats_everyone(earlier.size, grid, pins)
  require earlier_cells.are_homes(limit.homes, earlier, grid, pins)
  require packing.is_packed_within(gallery.seating, grid, pins, limit)

  claim every later in 0..earlier.size {
    if gallery.has_gap_before(later) and every pin in pins { pin.item != later } {
      is_settled(later, earlier, grid, pins)
        and earlier[later] == gallery.seats[later]
        and limit.used_by(gallery.seating) == limit.allowance
    }
  }
}
