// Seats an update's newcomers. The other items are held in their cells by pins.

import ./auction { seat_items }
import ./features { unmeasurable }
import ./grid { Grid }
import ./request { Pin, pins_can_hold }
import ./seating { Seating, seat_pins, there_is_room }
import ./site { Site }
import ./swaps { swap_if_better }
import ./training { train }

// A map takes about as long as arranging afresh, which is too long for so small a batch as this.
const settled_per_quick_newcomer = 100

// A third pass of trades would gain next to nothing.
const trading_passes = 2

// The ways to seat a batch of newcomers. Only `by_map` trains anything.
type Method = by_map | items_choose | cells_choose

// A small batch is seated one at a time, and a crowd as a fresh gallery is.
fn method_for(newcomers: Int, settled: Int, has_spare_cells: Bool) -> Method {
  if has_spare_cells {
    // If they outnumbered the settled items, they would huddle around those in no overall order.
    if newcomers <= settled { :items_choose } else { :by_map }
  } else {
    // The last to be seated get whatever is left, so all but a very small batch is a crowd.
    if newcomers <= max(settled / settled_per_quick_newcomer, 1) { :cells_choose } else { :by_map }
  }
}

// `room` is the site's grid, with any cells that the newcomers mustn't take blocked.
internal fn seat_newcomers(
  site: Site,
  room: Grid,
  held: [Pin],
  settled_count: Int,
  rounds: Int,
  seed: Int,
) -> Seating {
  proved require room.open.size == site.grid.open.size and site.features.count <= room.capacity()
  proved require pins_can_hold(site.features.count, room, held)
  claim result.is_complete(site.features.count, room, held)
  claim never panics except [unmeasurable]

  var seating = seat_pins(site.features.count, room, held)
  newcomers = seating.seats.count(seat => seat is none)
  has_spare_cells = room.capacity() > site.features.count
  match method_for(newcomers, settled_count, has_spare_cells) {
    :by_map => {
      models = train(site.features, room, held, rounds, seed)
      seating = seat_items(site.features, room, held, models)
    }
    :items_choose => let_items_choose(edit seating, site, room, held)
    :cells_choose => {
      let_cells_choose(edit seating, site, room, held)
      trade_places(edit seating, site, room, held)
    }
  }

  seating
}

// Each newcomer in item order takes the free cell where it fits best.
fn let_items_choose(edit seating: Seating, site: Site, room: Grid, held: [Pin]) {
  proved require room.open.size == site.grid.open.size and site.features.count <= room.capacity()
  proved require seating.is_partial(site.features.count, room, held)
  claim seating.is_complete(site.features.count, room, held)
  claim never panics except [unmeasurable]

  for item in 0..site.features.count {
    if seating.seats[item] is none {
      proof there_is_room(seating, room, item)
      seating.seat(item, best_free_cell(seating, site, room, item))
    }
  }
}

// Each free cell in reading order takes the newcomer that fits it best, so that a run of cells goes
// from one lookalike to the next.
fn let_cells_choose(edit seating: Seating, site: Site, room: Grid, held: [Pin]) {
  proved require room.open.size == site.grid.open.size and site.features.count <= room.capacity()
  proved require seating.is_partial(site.features.count, room, held)
  claim seating.is_complete(site.features.count, room, held)
  claim never panics except [unmeasurable]

  var waiting =
    List.filled_by(site.features.count, item => item).filter(item => seating.seats[item] is none)
  for cell in 0..room.open.size {
    invariant seating.is_partial(site.features.count, room, held)
    invariant every item in waiting {
      0 <= item < site.features.count and seating.seats[item] is none
    }

    invariant every item, seat in seating.seats { seat is not none or waiting.has(item) }
    invariant waiting.is_empty() or every passed in 0..cell { not seating.is_free(room, passed) }

    if not seating.is_free(room, cell) { continue }
    best = waiting.min_by(item => misfit(seating, site, item, cell)) else continue
    seating.seat(best, cell)
    waiting.retain(item => item != best)
  }

  proof if waiting.first() is some(item) { there_is_room(seating, room, item) }
}

// Lets any two newcomers trade cells, however far apart, since their cells may be scattered.
fn trade_places(edit seating: Seating, site: Site, room: Grid, held: [Pin]) {
  proved require room.open.size == site.grid.open.size
  proved require seating.is_complete(site.features.count, room, held)
  claim seating.is_complete(site.features.count, room, held)
  claim never panics except [unmeasurable]

  movable = seating.movable_cells(room, held)
  cells = List.filled_by(movable.size, cell => cell).filter(cell => movable[cell])
  for _ in 0..trading_passes {
    for a in cells {
      for b in cells {
        invariant seating.is_complete(site.features.count, room, held)
        invariant seating.fills_same_cells(old seating)

        if b < a { _ = swap_if_better(edit seating, site, a, b) }
      }
    }
  }
}

// The free cell where the item's misfit is least. The first in reading order wins a tie.
fn best_free_cell(seating: Seating, site: Site, room: Grid, item: Int) -> Int {
  proved require site.fits(seating) and 0 <= item < site.features.count
  proved require room.open.size == site.grid.open.size
  proved require any cell in 0..room.open.size { seating.is_free(room, cell) }
  claim 0 <= result < room.open.size and seating.is_free(room, result)
  claim never panics except [unmeasurable]

  free = List.filled_by(room.open.size, cell => cell).filter(cell => seating.is_free(room, cell))
  misfits = free.map(cell => misfit(seating, site, item, cell))
  least = misfits.find_min_by(steps => steps) else panic("there's a free cell")

  // Rounding can take two equal averages this far apart.
  tied = misfits[least] + 2.0 * F64(site.features.error)
  free[misfits[..least].find_where(steps => steps <= tied) else least]
}

// How much the items around a cell differ from this one on average, in steps. A cell with no items
// around it is the worst of all, or newcomers would scatter to where they add nothing to the total.
fn misfit(seating: Seating, site: Site, item: Int, cell: Int) -> F64 {
  proved require site.fits(seating) and 0 <= item < site.features.count
  proved require 0 <= cell < site.grid.open.size
  claim never panics except [unmeasurable]

  var sum = 0.0, count = 0.0
  for neighbor in site.neighbors[cell] {
    other = seating.occupants[neighbor] else continue
    sum += F64(site.features.difference(item, other))
    count += 1.0
  }

  if count == 0.0 { F64.infinity() } else { sum / count }
}
