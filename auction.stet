// Seats the items, one per cell, each near a model that it resembles.
//
// Many items can match the same cell best. Serving them in turn would leave the last ones whatever
// holes remain, anywhere on the grid. So they bid for cells, as in Bertsekas's auction algorithm,
// and a crowd spreads outward by nudging its neighbors along.

import ./features { Features, squared_distance }
import ./grid { Grid }
import ./models { Models }
import ./request { Pin, pins_can_hold }
import ./seating { Seating }

// Each bid raises a price by at least the increment. A small one gives a closer match, and a large
// one a shorter auction. So it starts as a share of the usual gap between one model and the next,
// and grows after every round of as many bids as there are items. Once it's larger than any
// distance, a cell that nobody has bid for is always the best buy, so the auction ends.
const first_increment_share = 0.05
const increment_growth = 1.5
const least_increment = 1e-24

internal fn seat_items(features: Features, grid: Grid, pins: [Pin], models: Models) -> Seating {
  proved require pins_can_hold(features.count, grid, pins)
  proved require models.count == grid.open.size and models.width == features.width
  claim result.is_complete(features.count, grid, pins)

  var seating = seat_pins(features.count, grid, pins)
  spec pinned = seating
  var lots = List<Int>(), waiting = Deque<Int>()
  for cell, is_open in grid.open {
    invariant every lot in lots {
      0 <= lot < grid.open.size and grid.open[lot] and pinned.occupants[lot] is none
    }

    if is_open and seating.occupants[cell] is none { lots.push(cell) }
  }

  for item, seat in seating.seats {
    invariant every other in 0..item {
      if seating.seats[other] is none { waiting.items().has(other) }
    }

    if seat is none { waiting.push_back(item) }
  }

  vectors = lots.map(cell => models.vector(cell))
  on_offer = Models.of(vectors, features.width)
  var prices = List.filled(lots.size, 0.0), bids = 0
  var increment = max(first_increment_share * usual_gap(vectors), least_increment)
  while waiting.pop_front() is some(item) {
    invariant every other, seat in seating.seats {
      if seat is some(cell) { grid.open[cell] } else { waiting.items().has(other) }
    }

    invariant seating.keeps(grid, pins)
    invariant every other in waiting { 0 <= other < features.count }

    best = on_offer.best_match(features.vector(item), prices)
    prices[best.index] += best.margin + increment
    if seating.seat(item, lots[best.index]) is some(outbid) { waiting.push_back(outbid) }
    bids += 1
    if bids % features.count == 0 { increment *= increment_growth }
  }

  seating
}

fn seat_pins(item_count: Size, grid: Grid, pins: [Pin]) -> Seating {
  proved require pins_can_hold(item_count, grid, pins)
  claim result.seats.size == item_count and result.occupants.size == grid.open.size
  claim result.keeps(grid, pins)
  claim every seat in result.seats {
    if seat is some(cell) { grid.open[cell] }
  }

  var seating = Seating.new(item_count, grid.open.size)
  for pin in pins {
    invariant every item, seat in seating.seats {
      if seat is some(cell) {
        grid.open[cell] and pins.has(Pin { item, cell: grid.cell_at(cell) })
      }
    }

    if seating.seats[pin.item] is none { _ = seating.seat(pin.item, grid.index_of(pin.cell)) }
  }

  seating
}

// The median of the squared distances from each vector to the next.
fn usual_gap(vectors: [List<F64>]) -> F64 {
  if vectors.size < 2 { return 0.0 }
  var gaps = List.filled_by(vectors.size - 1, at => squared_distance(vectors[at], vectors[at + 1]))
  gaps.sort_by(gap => gap)
  gaps[gaps.size / 2]
}
