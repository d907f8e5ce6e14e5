// Seats the items, one per cell, each near a model that it resembles.
//
// Many items can match the same cell best. Serving them in turn settles which cells are filled, but
// leaves the last items whatever holes remain, anywhere on the grid. So they then bid for those
// cells, as in Bertsekas's auction algorithm, and a crowd spreads by nudging its neighbors along.

part proofs/auction

import ./features { Features }
import ./grid { Grid }
import ./models { Distances, Models, Spacing, spacings_of }
import ./request { Pin, pins_can_hold }
import ./seating { Seating, seat_pins, there_is_room }

// Each bid raises a price by the increment. A large one soon prices a crowd out of the cells that
// it wants, but can't tell close cells apart. So the cells are sold again and again, each time from
// the prices that they last fetched and with a smaller increment.
//
// Bertsekas also adds the bidder's margin over its next best cell. But a loner's margin can be
// thousands of increments, and a crowd with no margins then has to match it one at a time.
const increment_divisor = 3.0

// What two items gain by trading cells goes with their distance times their models'. So an item
// keeps its cell for good once the increment is a small share of that product, and the finer sales
// are left to the crowds that need them.
const last_increment_share = 0.2

// In any more sales, the increment would be lost in rounding the prices.
const most_sales = 30

// A sale seldom takes more than a few dozen bids for each lot, but in theory could take more for
// each than there are lots. So one that drags on is left for the next to finish.
const most_bids_per_lot = 1000
type BidsPerLot = Int where 0 <= it <= most_bids_per_lot

internal fn seat_items(features: Features, grid: Grid, pins: [Pin], models: Models) -> Seating {
  proved require features.count <= grid.capacity() and pins_can_hold(features.count, grid, pins)
  proved require models.count == grid.open.size and models.width == features.width
  claim result.is_complete(features.count, grid, pins)

  var seating = serve_in_turn(features, grid, pins, models)
  hold_auction(edit seating, features, grid, pins, models)
  seating
}

// Seats the pinned items, and then gives each of the others the best cell that's still free.
fn serve_in_turn(features: Features, grid: Grid, pins: [Pin], models: Models) -> Seating {
  proved require features.count <= grid.capacity() and pins_can_hold(features.count, grid, pins)
  proved require models.count == grid.open.size and models.width == features.width
  claim result.is_complete(features.count, grid, pins)
  claim never panics

  var seating = seat_pins(features.count, grid, pins)
  var handicaps = List.filled_by(grid.open.size, cell => {
    if seating.is_free(grid, cell) { 0.0 } else { F64.infinity() }
  })

  for item in 0..features.count {
    invariant every cell, handicap in handicaps {
      (handicap < F64.infinity()) == seating.is_free(grid, cell)
    }

    if seating.seats[item] is none {
      proof there_is_room(seating, grid, item)
      cell = models.best_match(features.vector(item), handicaps)
      seating.seat(item, cell)
      handicaps[cell] = F64.infinity()
    }
  }

  seating
}

// The items that aren't pinned bid for each other's cells, which are the lots, in a series of
// sales.
fn hold_auction(
  edit seating: Seating,
  features: Features,
  grid: Grid,
  pins: [Pin],
  models: Models,
  bids_per_lot: BidsPerLot = most_bids_per_lot,
) {
  proved require seating.is_complete(features.count, grid, pins)
  proved require models.count == grid.open.size and models.width == features.width
  claim seating.is_complete(features.count, grid, pins)
  claim seating.fills_same_cells(old seating)
  claim never panics
  claim terminates

  var lots = list_lots(seating, grid, pins, models)
  item_spacings = spacings_of(features.vectors(), features.width)

  // Each feature adds at most 4 to a squared distance, so this is near the largest there can be.
  var increment = F64(max(features.width, 1))
  for _ in 0..most_sales {
    invariant seating.is_complete(features.count, grid, pins)
    invariant seating.fills_same_cells(old seating)
    invariant every lot in lots { can_be_sold(lot.cell, seating, grid, pins) }

    if lots.size < 2 { break }
    all_sold = hold_sale(edit seating, edit lots, features, models, increment, bids_per_lot)
    if all_sold {
      lots.retain(lot => lot.is_contested(seating, item_spacings, increment))
    }

    increment /= increment_divisor
  }
}

// A cell that's for sale. `spacing` is that of its model among those of all the lots.
data Lot { cell: Int, spacing: Spacing, price: F64 = 0.0 }

fn list_lots(seating: Seating, grid: Grid, pins: [Pin], models: Models) -> List<Lot> {
  proved require seating.is_complete(seating.seats.size, grid, pins)
  proved require models.count == grid.open.size
  claim every lot in result { can_be_sold(lot.cell, seating, grid, pins) }
  claim never panics

  movable = seating.movable_cells(grid, pins)
  cells = List.filled_by(movable.size, cell => cell).filter(cell => movable[cell])
  spacings = spacings_of(cells.map(cell => models.vector(cell)), models.width)
  List.filled_by(cells.size, at => Lot { cell: cells[at], spacing: spacings[at] })
}

// Whether the increment is still too coarse for the lot's item to keep it for good.
fn Lot.is_contested(self, seating: Seating, item_spacings: [Spacing], increment: F64) -> Bool {
  item = occupant_of(seating, @cell)
  increment > last_increment_share * @spacing.to_nearest * item_spacings[item].to_nearest
}

// Each waiting item bids for the lot that suits it best at its price, and whoever held that lot
// waits to bid again. A waiting item sits in a lot that's unsold, so everyone has a seat
// throughout. Returns whether every lot was sold before the bids ran out.
fn hold_sale(
  edit seating: Seating,
  edit lots: List<Lot>,
  features: Features,
  models: Models,
  increment: F64,
  bids_per_lot: BidsPerLot,
) -> Bool {
  proved require seating.seats.size == features.count and models.width == features.width
  proved require seating.occupants.size == models.count
  proved require every lot in lots { is_filled(lot.cell, seating) }
  claim lots.size == old lots.size and every at, lot in lots { lot.cell == (old lots)[at].cell }
  claim moves_only_among(old lots.map(lot => lot.cell), old seating, seating)
  claim never panics
  claim terminates

  cells = lots.map(lot => lot.cell)
  on_offer = Models.of(cells.map(cell => models.vector(cell)), features.width)
  var prices = lots.map(lot => lot.price), sold = List.filled(lots.size, false)
  var waiting = Deque<Int>(), last_bidder = LastBidder {}
  for cell in cells {
    invariant every item in waiting { sits_among(cells, item, seating) }

    waiting.push_back(occupant_of(seating, cell))
  }

  for _ in 0..bids_per_lot * lots.size {
    invariant moves_only_among(cells, old seating, seating)
    invariant every item in waiting { sits_among(cells, item, seating) }
    invariant last_bidder.fits(on_offer)

    item = waiting.pop_front() else break
    best = last_bidder.best_lot(features.vector(item), on_offer, prices)
    prices[best] += increment
    if replace(edit sold[best], true) { waiting.push_back(occupant_of(seating, cells[best])) }
    seating.swap(seating.seats[item] else panic("a bidder has a seat"), cells[best])
  }

  for at, edit lot in lots { lot.price = prices[at] }
  waiting.is_empty()
}

fn occupant_of(seating: Seating, cell: Int) -> Int {
  seating.occupants[cell] else panic("a lot has an occupant")
}

// Copies of one item often bid one after another, so they share their distances from the lots.
type LastBidder { vector: List<F64> = [], distances: Distances? = none }

spec fn LastBidder.fits(self, on_offer: Models) -> Bool {
  if @distances is some(known) { known.count == on_offer.count } else { true }
}

fn LastBidder.best_lot(edit self, vector: [F64], on_offer: Models, prices: [F64]) -> Int {
  proved require @fits(on_offer) and vector.size == on_offer.width
  proved require prices.size == on_offer.count and prices.size > 0
  claim @fits(on_offer) and 0 <= result < prices.size
  claim never panics

  // One feature is already as quick to search as the distances would be.
  if vector.size <= 1 or vector != @vector {
    (@vector, @distances) = (copy vector, none)
  } else if @distances is none {
    @distances = on_offer.distances_from(vector)
  }

  if @distances is some(known) {
    known.best_match(prices)
  } else {
    on_offer.best_match(vector, prices)
  }
}
