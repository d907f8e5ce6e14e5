// Arranges items on a grid so that similar ones sit together.

pub module

part proofs/lookalikes

import ./move_limit { MoveLimit }
import ./auction { seat_items }
import ./borders { has_every_border, is_ranked, ranked_borders }
import ./earlier as earlier_cells {
  check_earlier, count_settled_moves, homes_of, is_settled, list_moves, with_settled_pinned,
}
import ./features { Features, unmeasurable }
import ./grid as grids
import ./newcomers { seat_newcomers }
import ./packing { full_room_is_packed, swaps_keep_packed, with_gaps_closed, without_spare_cells }
import ./request { check_request }
import ./seating { Seating }
import ./site { Site }
import ./swaps { improve }
import ./training { train }

pub type Grid = grids.Grid
pub type GridError = grids.GridError
pub type Shape = grids.Shape
pub type Cell = grids.Cell
pub type Point = grids.Point
pub type Border = borders.Border
pub type Pin = request.Pin
pub type Move = earlier_cells.Move
pub type ArrangeError = request.ArrangeError
pub type EarlierCellsError = earlier_cells.EarlierCellsError

pub data Options {
  // Another seed gives another arrangement of the same items.
  seed: Int = 0,
  // How many times the map is shown each item.
  rounds: Int where it >= 1 = 20,
  // How many columns and rows apart two items may be, for a swap to be tried. With 0, none is.
  // This doesn't limit seating, in which the items that are being placed, such as an update's
  // newcomers, may still trade cells at any distance.
  swap_reach: Size = 3,
  // Whether items take the earliest open cells in reading order, so that spare cells come last.
  packed: Bool = false,
}

// An item goes by its position in the list that was given to `arrange`.
pub type Gallery {
  pub readonly grid: Grid,
  // The cell of each item.
  pub readonly seats: List<Cell>,
  // Every border between two items, with the largest difference first.
  pub readonly borders: List<Border>,
  seating: Seating,
  total: F64,
}
  // No border is listed twice. The largest difference is first, and equal ones are in reading
  // order.
  claim is_ranked(@borders)
  claim @seating.occupants.size == @grid.open.size

pub type MoveCount = Int where it >= 0

// An updated gallery, and the items that moved, in item order.
pub data Update { gallery: Gallery, moves: List<Move> }

// Gives every item a cell of its own, near items like it. Each item is a vector of features, such
// as a color's coordinates, and two items differ by the straight-line distance between theirs.
pub fn arrange(
  items: [List<F64>],
  grid: Grid,
  pins: [Pin] = [],
  options: Options = Options {},
) -> Gallery fails ArrangeError uses nothing {
  // Every call ends, and can only panic if two items' difference can't be measured.
  claim terminates
  claim never panics except [unmeasurable]

  // A request is refused exactly when it makes no sense, and then nothing has been trained.
  claim succeeds == request.makes_sense(items, grid, pins)
  claim if fails { train never called }

  // The error is true of the request. Too many items comes first, then features, then pins.
  claim if fails error { error.explains(items, grid, pins) }

  // The map is trained as the options say, and swaps reach as far as they say.
  claim before train(_, _, _, rounds, seed) { rounds == options.rounds and seed == options.seed }
  claim before improve(_, _, _, reach, _) { reach == options.swap_reach }

  // Every item has an open cell of its own, and pinned items are where they were put.
  claim if succeeds { result.seats_everyone(items.size, grid, pins) }

  // In a packed gallery, only a pinned item comes after an empty cell.
  claim if succeeds and options.packed {
    every item in 0..items.size {
      if result.has_gap_before(item) {
        any pin in pins { pin.item == item }
      }
    }
  }

  // The borders are those of the seating, and none is missing.
  claim if succeeds { result.has_borders_of(Features.of(items)) }

  // The total is the sum over those borders, and is the one that swaps lower.
  claim if succeeds { result.has_total_of(Features.of(items)) }
  claim if succeeds {
    last seat_items returned seated
      and Site.new(Features.of(items), grid).is_same_or_smoother(seated, result.seating)
  }

  check_request(items, grid, pins)
  features = Features.of(items)
  room = if options.packed { without_spare_cells(grid, items.size, pins) } else { grid }
  models = train(features, room, pins, options.rounds, options.seed)
  var seating = seat_items(features, room, pins, models)
  proof if options.packed { full_room_is_packed(seating, room, grid, pins) }
  site = Site.new(features, grid)
  improve(edit seating, site, pins, options.swap_reach)
  Gallery.of(seating, site)
}

// Arranges today's items so that they stay where they were. `earlier` has each item's earlier cell,
// or none for a new item. An item is settled if it isn't pinned, and its earlier cell is open and
// has no pin on it. The other unpinned items are newcomers, and take free cells near their
// lookalikes. Up to `allowance` settled items may end up in other cells. In a packed update, the
// last ones move up into any gaps, and swaps that make the gallery smoother get what's left.
pub fn update(
  items: [List<F64>],
  grid: Grid,
  earlier: [Cell?],
  pins: [Pin] = [],
  options: Options = Options {},
  allowance: MoveCount = 0,
) -> Update fails ArrangeError | EarlierCellsError uses nothing {
  claim terminates
  claim never panics except [unmeasurable]

  // An update is refused exactly when it makes no sense, and then nothing has been trained.
  spec could_be_arranged = request.makes_sense(items, grid, pins)
  claim succeeds == (could_be_arranged and earlier_cells.could_have_been(earlier, items.size))
  claim if fails { train never called }

  // The error is true of the request, and the faults that `arrange` refuses come first.
  claim if fails ArrangeError(error) { error.explains(items, grid, pins) }
  claim if fails EarlierCellsError(error) {
    could_be_arranged and error.explains(earlier, items.size)
  }

  // Any map is trained as the options say, and swaps reach as far as they say.
  claim before train(_, _, _, rounds, seed) { rounds == options.rounds and seed == options.seed }
  claim before improve(_, _, _, reach, _) { reach == options.swap_reach }

  // The gallery keeps the rules of a fresh one.
  claim if succeeds { result.gallery.seats_everyone(items.size, grid, pins) }
  claim if succeeds { result.gallery.has_borders_of(Features.of(items)) }
  claim if succeeds { result.gallery.has_total_of(Features.of(items)) }

  // Once the newcomers are seated, swaps only lower the total, and the same cells stay filled.
  claim if succeeds and not options.packed {
    every seat_newcomers(_, _, _, _, _, _) returned seated {
      Site.new(Features.of(items), grid).is_same_or_smoother(seated, result.gallery.seating)
        and result.gallery.seating.fills_same_cells(seated)
    }
  }

  // In a packed update, that's once the last items have moved up.
  claim if succeeds {
    every with_gaps_closed(_, _, _, _) returned closed {
      Site.new(Features.of(items), grid).is_same_or_smoother(closed, result.gallery.seating)
        and result.gallery.seating.fills_same_cells(closed)
    }
  }

  // If no item is settled, the gallery is the one that arranging afresh gives.
  claim if succeeds and every item in 0..items.size { not is_settled(item, earlier, grid, pins) } {
    identical(result.gallery, arrange(items, grid, pins, options))
  }

  // No more settled items leave their earlier cells than were allowed to.
  claim if succeeds {
    count_settled_moves(result.gallery.seats, earlier, grid, pins) <= allowance
  }

  // In a packed gallery, no gap is left that a later item could have filled. That item is pinned,
  // or else it's settled in its earlier cell, and to move it would go over the allowance.
  claim if succeeds and options.packed {
    every later in 0..items.size {
      if result.gallery.has_gap_before(later) and every pin in pins { pin.item != later } {
        is_settled(later, earlier, grid, pins)
          and earlier[later] == result.gallery.seats[later]
          and count_settled_moves(result.gallery.seats, earlier, grid, pins) == allowance
      }
    }
  }

  // The moves are exactly the items that moved, and those of settled items aren't forced.
  claim if succeeds {
    earlier_cells.lists_the_moves(result.moves, earlier, result.gallery.seats)
      and every move in result.moves {
        move.is_forced == not is_settled(move.item, earlier, grid, pins)
      }
  }

  check_request(items, grid, pins)
  check_earlier(earlier, items.size)
  limit = MoveLimit { homes: homes_of(earlier, grid, pins), allowance }
  gallery = if limit.settled_count() == 0 {
    arrange(items, grid, pins, options)
  } else {
    features = Features.of(items)
    site = Site.new(features, grid)
    var seating = seat_around_settled(site, earlier, pins, options, limit)
    spend_allowance(edit seating, site, pins, options, limit)
    Gallery.of(seating, site)
  }

  proof limit_in_callers_terms(gallery, earlier, grid, pins, limit)
  Update { gallery, moves: list_moves(earlier, limit.homes, gallery.seats) }
}

// Seats the newcomers while the settled items stay at home, and lets them swap among themselves. So
// every allowance starts from this same seating.
fn seat_around_settled(
  site: Site,
  earlier: [Cell?],
  pins: [Pin],
  options: Options,
  limit: MoveLimit,
) -> Seating {
  spec count = site.features.count

  proved require count <= site.grid.capacity() and request.pins_can_hold(count, site.grid, pins)
  proved require earlier_cells.could_have_been(earlier, count)
  proved require earlier_cells.are_homes(limit.homes, earlier, site.grid, pins)
  claim result.is_complete(count, site.grid, pins) and limit.used_by(result) == 0
  claim every seat_newcomers(_, _, _, _, _, _) returned seated {
    site.is_same_or_smoother(seated, result) and result.fills_same_cells(seated)
  }

  claim if options.packed {
    packing.only_settled_follow_gaps(result, site.grid, pins, limit)
  }

  claim never panics except [unmeasurable]

  grid = site.grid
  held = with_settled_pinned(pins, earlier, limit.homes, grid)
  room = if options.packed { without_spare_cells(grid, site.features.count, held) } else { grid }
  var seating =
    seat_newcomers(site, room, held, limit.settled_count(), options.rounds, options.seed)
  proof if options.packed { full_room_is_packed(seating, room, grid, held) }
  improve(edit seating, site, held, options.swap_reach)
  prove if options.packed { packing.is_packed(seating, grid, held) }
  proof held_are_home(seating, grid, pins, earlier, held, limit)
  seating
}

// In a packed update, the last settled items first move up into any gaps. Swaps get what's left.
fn spend_allowance(
  edit seating: Seating,
  site: Site,
  pins: [Pin],
  options: Options,
  limit: MoveLimit,
) {
  proved require seating.is_complete(site.features.count, site.grid, pins)
  proved require limit.used_by(seating) == 0 and limit.allowance >= 0
  proved require if options.packed {
    packing.only_settled_follow_gaps(seating, site.grid, pins, limit)
  }

  claim seating.is_complete(site.features.count, site.grid, pins)
  claim limit.used_by(seating) <= limit.allowance
  claim if not options.packed {
    site.is_same_or_smoother(old seating, seating) and seating.fills_same_cells(old seating)
  }

  claim if options.packed { packing.is_packed_within(seating, site.grid, pins, limit) }
  claim never panics except [unmeasurable]

  if options.packed { seating = with_gaps_closed(seating, site.grid, pins, limit) }
  spec closed = seating
  improve(edit seating, site, pins, options.swap_reach, limit)
  proof if options.packed { swaps_keep_packed(closed, seating, site.grid, pins, limit) }
}

fn Gallery.of(take seating: Seating, site: Site) -> Gallery {
  proved require seating.is_complete(site.features.count, site.grid, [])

  grid = site.grid
  prove every seat in seating.seats { seat is some(cell) and 0 <= cell < grid.open.size }
  seats = seating.seats.map(seat => grid.cell_at(seat else panic("every item has a seat")))
  total = site.features.in_callers_units(site.total_steps(seating))
  Gallery { grid, seats, borders: ranked_borders(seating, site), seating, total }
}

// The item in a cell, or none if the cell is empty, blocked or outside the grid.
pub fn Gallery.item_at(self, cell: Cell) -> Int? {
  claim never panics

  if @grid.has(cell) { @seating.occupants[@grid.index_of(cell)] } else { none }
}

// The borders where neighbors differ most, up to `count` of them. Items that are the same have no
// edge to show between them, so there may be fewer.
pub fn Gallery.sharpest_borders(self, count: Size) -> List<Border> {
  claim never panics
  claim result.size <= count and is_ranked(result)
  claim every border in result { border.difference > 0.0 and @borders.has(border) }

  // A border that's left out is no sharper than any that's given.
  claim every other in @borders {
    result.has(other) or every border in result { not border.difference < other.difference }
  }

  // There are as many as were asked for, if the gallery has them. That no difference is NaN is only
  // tested.
  claim if every border in @borders { not border.difference.is_nan() } {
    result.size == count
      or every border in @borders { result.has(border) == (border.difference > 0.0) }
  }

  @borders.first_items(count).filter(border => border.difference > 0.0)
}

// The sum of the differences at all the borders, which is what swaps lower. Of two galleries with
// the same cells filled, the one with the lower total is smoother.
pub fn Gallery.total_difference(self) -> F64 { @total }

spec fn Gallery.seats_everyone(self, item_count: Int, grid: Grid, pins: [Pin]) -> Bool {
  // Every item has one open cell, which it shares with no other.
  identical(@grid, grid)
    and @seats.size == item_count
    and (every cell in @seats { grid.is_open(cell) })
    and (every i in 0..item_count {
      every j in 0..i { @seats[i] != @seats[j] }
    })
    // Pinned items are where they were put.
    and (every pin in pins { @seats.get(pin.item) == pin.cell })
    // Looking up a cell finds the item that was seated there, and no other.
    and (every item, cell in @seats { @item_at(cell) == item })
    and every cell: Cell {
      if @item_at(cell) is some(item) { @seats.get(item) == cell }
    }
}

// Whether an open cell that's read before this item's is empty.
spec fn Gallery.has_gap_before(self, item: Int) -> Bool {
  @seats.get(item) is some(seat) and any cell: Cell {
    @grid.is_open(cell) and @item_at(cell) is none and cell.is_read_before(seat)
  }
}

spec fn Gallery.has_borders_of(self, features: Features) -> Bool {
  site = Site.new(features, @grid)
  (every border in @borders { border.is_in(@seating, site) })
    and has_every_border(@borders, @seating, site, @grid.open.size)
}

spec fn Gallery.has_total_of(self, features: Features) -> Bool {
  site = Site.new(features, @grid)
  steps = site.total(@seating)
  steps == @borders.sum(border => border.steps(@seating, site))
    and i128.min_value() <= steps <= i128.max_value()
    and identical(@total_difference(), features.in_callers_units(steps))
}
