// Seats the items, one per cell, each near a model that it resembles.
//
// Many items can match the same cell best. Serving them in turn would leave the last ones whatever
// holes remain, anywhere on the grid. So they bid for cells, as in Bertsekas's auction algorithm,
// and a crowd spreads outward by nudging its neighbors along.

part proofs/auction

import ./features { Features, squared_distance }
import ./grid { Grid }
import ./models { Models }
import ./request { Pin, pins_can_hold }
import ./seating { Seating }

// Each bid raises a price by at least the increment. A small one gives a closer match, and a large
// one a shorter auction. So it starts as a share of the usual gap between one model and the next,
// and grows after every round of as many bids as there are items. Once it's larger than any
// distance, a cell that nobody has bid for is always the best buy, so the auction ends.
const first_increment_share = 0.05
const increment_growth = 1.5
const least_increment = 1e-24

// Even the least increment passes any distance in 222 rounds, however many features a list holds,
// and one more round seats everyone. That rests on floats that no proof follows, so the bidding
// stops after this many anyway.
const most_rounds = 250

internal fn seat_items(features: Features, grid: Grid, pins: [Pin], models: Models) -> Seating {
  proved require features.count <= grid.capacity() and pins_can_hold(features.count, grid, pins)
  proved require models.count == grid.open.size and models.width == features.width
  claim result.is_complete(features.count, grid, pins)

  var seating = hold_auction(features, grid, pins, models)
  seat_the_rest(edit seating, grid, pins)
  seating
}

fn hold_auction(features: Features, grid: Grid, pins: [Pin], models: Models) -> Seating {
  proved require features.count <= grid.capacity() and pins_can_hold(features.count, grid, pins)
  proved require models.count == grid.open.size and models.width == features.width
  claim result.is_partial(features.count, grid, pins)
  claim never panics
  claim terminates

  var seating = seat_pins(features.count, grid, pins)
  spec pinned = seating
  var lots = List<Int>(), waiting = Deque<Int>()
  for cell in 0..grid.open.size {
    invariant every lot in lots { 0 <= lot < grid.open.size and is_free(pinned, grid, lot) }

    invariant lots.size > 0 or every earlier in 0..cell { not is_free(pinned, grid, earlier) }

    if is_free(seating, grid, cell) { lots.push(cell) }
  }

  for item, seat in seating.seats {
    invariant are_unseated(waiting.items(), seating)
    invariant every other in waiting { other < item }

    if seat is none { waiting.push_back(item) }
  }

  prove if waiting.size > 0 { lots.size > 0 } by { there_is_room(pinned, grid, waiting[0]) }

  vectors = lots.map(cell => models.vector(cell))
  on_offer = Models.of(vectors, features.width)
  var prices = List.filled(lots.size, 0.0), round = 0, bids = 0
  var increment = max(first_increment_share * usual_gap(vectors), least_increment)
  while round < most_rounds and waiting.pop_front() is some(item) {
    invariant seating.is_partial(features.count, grid, pins)
    invariant are_unseated(waiting.items(), seating)
    invariant lots.size > 0 or waiting.is_empty()
    invariant bids == 0 or 0 < bids < features.count
    decreases (most_rounds - round, features.count - bids)

    best = on_offer.best_match(features.vector(item), prices)
    prices[best.index] += best.margin + increment
    prove 0 <= lots[best.index] < grid.open.size
    if seating.seat(item, lots[best.index]) is some(outbid) { waiting.push_back(outbid) }
    bids += 1
    if bids == features.count {
      (round, bids) = (round + 1, 0)
      increment *= increment_growth
    }
  }

  seating
}

// Gives each item that has no seat the first cell that's free.
fn seat_the_rest(edit seating: Seating, grid: Grid, pins: [Pin]) {
  proved require seating.seats.size <= grid.capacity()
    and seating.is_partial(seating.seats.size, grid, pins)
  claim seating.is_complete(old seating.seats.size, grid, pins)
  claim never panics

  item_count = seating.seats.size
  for item in 0..item_count {
    if seating.seats[item] is none {
      proof there_is_room(seating, grid, item)
      _ = seating.seat(item, first_free_cell(seating, grid))
    }
  }
}

fn first_free_cell(seating: Seating, grid: Grid) -> Int {
  proved require seating.occupants.size == grid.open.size
  proved require any cell in 0..grid.open.size { is_free(seating, grid, cell) }
  claim 0 <= result < grid.open.size and is_free(seating, grid, result)
  claim never panics

  for cell in 0..grid.open.size {
    if is_free(seating, grid, cell) { return cell }
  }

  panic("there are as many open cells as items")
}

fn is_free(seating: Seating, grid: Grid, cell: Int) -> Bool {
  grid.open[cell] and seating.occupants[cell] is none
}

fn seat_pins(item_count: Size, grid: Grid, pins: [Pin]) -> Seating {
  proved require pins_can_hold(item_count, grid, pins)
  claim result.is_partial(item_count, grid, pins)
  claim never panics

  var seating = Seating.new(item_count, grid.open.size)
  for pin in pins {
    invariant every item, seat in seating.seats {
      if seat is some(cell) {
        grid.open[cell] and pins.has(Pin { item, cell: grid.cell_at(cell) })
      }
    }

    if seating.seats[pin.item] is none { _ = seating.seat(pin.item, grid.index_of(pin.cell)) }
  }

  seating
}

// The median of the squared distances from each vector to the next.
fn usual_gap(vectors: [List<F64>]) -> F64 {
  proved require every vector in vectors { vector.size == vectors[0].size }
  claim never panics

  if vectors.size < 2 { return 0.0 }
  var gaps = List.filled_by(vectors.size - 1, at => squared_distance(vectors[at], vectors[at + 1]))
  gaps.sort_by(gap => gap)
  gaps[gaps.size / 2]
}
