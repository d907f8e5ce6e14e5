// Seats the items, one per cell, each near a model that it resembles.
//
// Many items can match the same cell best. Serving them in turn settles which cells are filled, but
// leaves the last items whatever holes remain, anywhere on the grid. So they then bid for those
// cells, as in Bertsekas's auction algorithm, and a crowd spreads by nudging its neighbors along.

import ./features { Features }
import ./grid { Grid }
import ./models { Distances, Models, spacings_of }
import ./request { Pin, pins_can_hold }
import ./seating { Seating, seat_pins, there_is_room }

// Each bid raises a price by the increment. A large one soon prices a crowd out of the cells that
// it wants, but can't tell close cells apart. So the cells are sold again and again, each time from
// the prices that they last fetched and with a smaller increment.
//
// Bertsekas also adds the bidder's margin over its next best cell. But a loner's margin can be
// thousands of increments, and a crowd with no margins then has to match it one at a time.
const increment_divisor = 3.0

// What two items gain by trading cells goes with their distance times their models'. So an item
// keeps its cell for good once the increment is a small share of that product, and the finer sales
// are left to the crowds that need them.
const last_increment_share = 0.2

// In any more sales, the increment would be lost in rounding the prices.
const most_sales = 30

// A sale seldom takes more than a few dozen bids for each lot, but in theory could take more for
// each than there are lots. So one that drags on is left for the next to finish.
const most_bids_per_lot = 1000
type BidsPerLot = Int where 0 <= it <= most_bids_per_lot

internal fn seat_items(features: Features, grid: Grid, pins: [Pin], models: Models) -> Seating {
  proved require features.count <= grid.capacity() and pins_can_hold(features.count, grid, pins)
  proved require models.count == grid.open.size and models.width == features.width
  claim result.is_complete(features.count, grid, pins)

  var seating = serve_in_turn(features, grid, pins, models)
  hold_auction(edit seating, features, grid, pins, models)
  seating
}

// Seats the pinned items, and then gives each of the others the best cell that's still free.
fn serve_in_turn(features: Features, grid: Grid, pins: [Pin], models: Models) -> Seating {
  proved require features.count <= grid.capacity() and pins_can_hold(features.count, grid, pins)
  proved require models.count == grid.open.size and models.width == features.width
  claim result.is_complete(features.count, grid, pins)
  claim never panics

  var seating = seat_pins(features.count, grid, pins)
  var handicaps = List.filled_by(grid.open.size, cell => {
    if seating.is_free(grid, cell) { 0.0 } else { F64.infinity() }
  })

  for item in 0..features.count {
    invariant every cell, handicap in handicaps {
      (handicap < F64.infinity()) == seating.is_free(grid, cell)
    }

    if seating.seats[item] is none {
      proof there_is_room(seating, grid, item)
      cell = models.best_match(features.vector(item), handicaps)
      seating.seat(item, cell)
      handicaps[cell] = F64.infinity()
    }
  }

  seating
}

// The items that aren't pinned bid for each other's cells, which are the lots. An item that's
// waiting to bid sits in a lot that's unsold, so everyone has a seat throughout.
fn hold_auction(
  edit seating: Seating,
  features: Features,
  grid: Grid,
  pins: [Pin],
  models: Models,
  bids_per_lot: BidsPerLot = most_bids_per_lot,
) {
  proved require seating.is_complete(features.count, grid, pins)
  proved require models.count == grid.open.size and models.width == features.width
  claim seating.is_complete(features.count, grid, pins)
  claim seating.fills_same_cells(old seating)
  claim never panics
  claim terminates

  movable = seating.movable_cells(grid, pins)
  var lots = List<Int>()
  for cell, can_move in movable {
    invariant every lot in lots { 0 <= lot < grid.open.size and movable[lot] }

    if can_move { lots.push(cell) }
  }

  item_spacings = spacings_of(features.vectors(), features.width)
  var lot_spacings = spacings_of(lots.map(cell => models.vector(cell)), features.width)

  // Each feature adds at most 4 to a squared distance, so this is near the largest there can be.
  var increment = F64(max(features.width, 1)), prices = List.filled(lots.size, 0.0)
  for _ in 0..most_sales {
    invariant seating.is_complete(features.count, grid, pins)
    invariant seating.fills_same_cells(old seating)
    invariant every lot in lots { 0 <= lot < grid.open.size and movable[lot] }
    invariant prices.size == lots.size and lot_spacings.size == lots.size

    if lots.size < 2 { break }
    on_offer = Models.of(lots.map(cell => models.vector(cell)), features.width)
    var sold = List.filled(lots.size, false), waiting = Deque<Int>()
    for cell in lots {
      invariant every item in waiting { is_loose(item, features.count, pins) }

      waiting.push_back(seating.occupants[cell] else panic("a lot has an occupant"))
    }

    var last_bidder = LastBidder {}
    for _ in 0..bids_per_lot * lots.size {
      invariant seating.is_complete(features.count, grid, pins)
      invariant seating.fills_same_cells(old seating)
      invariant every item in waiting { is_loose(item, features.count, pins) }
      invariant last_bidder.fits(on_offer)

      item = waiting.pop_front() else break
      best = last_bidder.best_lot(features.vector(item), on_offer, prices)
      prices[best] += increment
      cell = lots[best]
      if replace(edit sold[best], true) {
        waiting.push_back(seating.occupants[cell] else panic("a lot has an occupant"))
      }

      from = seating.seats[item] else panic("everyone has a seat")
      prove 0 <= from < grid.open.size and 0 <= cell < grid.open.size
      seating.swap(from, cell)
    }

    if waiting.is_empty() {
      contested = List.filled_by(lots.size, lot => lot).filter(lot => {
        item = seating.occupants[lots[lot]] else panic("a lot has an occupant")
        increment
          > last_increment_share * lot_spacings[lot].to_nearest * item_spacings[item].to_nearest
      })

      lots = contested.map(lot => lots[lot])
      lot_spacings = contested.map(lot => lot_spacings[lot])
      prices = contested.map(lot => prices[lot])
    }

    increment /= increment_divisor
  }
}

// Copies of one item often bid one after another, so they share their distances from the lots.
type LastBidder { vector: List<F64> = [], distances: Distances? = none }

spec fn LastBidder.fits(self, on_offer: Models) -> Bool {
  if @distances is some(known) { known.count == on_offer.count } else { true }
}

fn LastBidder.best_lot(edit self, vector: [F64], on_offer: Models, prices: [F64]) -> Int {
  proved require @fits(on_offer) and vector.size == on_offer.width
  proved require prices.size == on_offer.count and prices.size > 0
  claim @fits(on_offer) and 0 <= result < prices.size
  claim never panics

  // One feature is already as quick to search as the distances would be.
  if vector.size <= 1 or vector != @vector {
    (@vector, @distances) = (copy vector, none)
  } else if @distances is none {
    @distances = on_offer.distances_from(vector)
  }

  if @distances is some(known) {
    known.best_match(prices)
  } else {
    on_offer.best_match(vector, prices)
  }
}

// Whether this is one of the items, and isn't pinned.
spec fn is_loose(item: Int, item_count: Int, pins: [Pin]) -> Bool {
  0 <= item < item_count and every pin in pins { pin.item != item }
}
