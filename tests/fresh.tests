// The rules of a fresh gallery: what's refused, who gets a seat, the options and swaps.

import lookalikes { Cell, Grid, Options, Pin, Shape, arrange }

import /support/items { numbers, random_items }
import ./helpers/expectations { expect_everyone_seated }
import ./helpers/plain { plain_total, useful_swaps }
import ./helpers/requests { Few, Plans, Reach, Request, Sketch, large_request }
import ./helpers/shorthand { at }

test "too many items is an error, and no time goes on training" {
  grid = Grid.new(:square, 2, 2, blocked: [at(0, 0)])
  endless = Options { rounds: Int.max_value() }
  expect arrange(numbers([1, 2, 3, 4]), grid, options: endless) fails :too_many_items(4, 3)
}

test "of several faults, too many items is reported first, then features, then pins" {
  grid = Grid.new(:square, 2, 1)
  first = Pin { item: 0, cell: at(0, 0) }
  pins = [
    first,
    each(
      Pin { item: 7, cell: at(1, 0) },
      Pin { item: 1, cell: at(2, 0) },
      Pin { item: 1, cell: at(0, 0) },
    ),
  ]
  expect arrange([[0.0], [], [F64.nan()]], grid, pins) fails :too_many_items(3, 2)
  expect arrange([[0.0], []], grid, pins) fails :uneven_features(1)
  expect arrange([[0.0], [F64.nan()]], grid, pins) fails :not_finite(1)
}

test "no items make an empty gallery, even on a grid with no cells" {
  gallery = arrange([], Grid.new(:hexagonal, each(0, 3), each(0, 3)))
  expect gallery.seats.is_empty() and gallery.item_at(at(0, 0)) is none
}

test "every item gets one open cell of its own, and pins hold" (sketch: Sketch) {
  asked = sketch.request()
  expect_everyone_seated(asked, asked.run())
}

type Finite = F64 where it.is_finite()
type Finites = List<Finite> where it.size <= 12

test "features of any size can be seated" (values: Finites, shape: Shape) {
  extremes = [F64.max_value(), F64.min_value(), F64.smallest_normal()].first_items(each(0, 3))
  items = (values.map(value => F64(value)) + extremes).map(value => List.filled(2, value))
  gallery = arrange(items, Grid.new(shape, 4, 4), options: Options { rounds: 2 })
  expect Set.of(gallery.seats).size == items.size
  expect gallery.borders.all(border => border.difference >= 0.0)
}

test "the same request gives the same gallery, however its pins are listed" (
  sketch: Sketch,
  seed: Int,
  allowance: Few,
) {
  for asked in sketch.unpacked_and_packed() {
    repeated = Request { ..asked, pins: asked.pins.reversed() + asked.pins }
    expect repeated.run().seats == asked.run().seats
    expect repeated.with_past(seed).run(allowance).gallery.seats
      == asked.with_past(seed).run(allowance).gallery.seats
  }
}

test "each seed, and each number of rounds, gives an arrangement of its own" {
  // On a much smaller grid, two runs may well settle on the same arrangement.
  (items, grid) = (random_items(100, 3, 1), Grid.new(each(Shape.all), 10, 10))
  var arrangements = Set<List<Cell>>()
  for seed in [0, 1, -1, 1 << 32] {
    for rounds in [1, 2, 20, 21] {
      arrangements.add(arrange(items, grid, options: Options { seed, rounds }).seats)
    }
  }

  expect arrangements.size == 16
}

test "the options that are left out are those that the README gives" {
  (items, grid) = (random_items(64, 3, 1), Grid.new(:square, 8, 8))
  stated = Options { seed: 0, rounds: 20, swap_reach: 3, packed: false }
  expect Options {} == stated
  expect arrange(items, grid).seats == arrange(items, grid, [], stated).seats
}

test "swaps change the seating only for the better, and fill the same cells" (sketch: Sketch) {
  asked = sketch.request()
  (before, after) = (asked.with_reach(0).run().seats, asked.run().seats)
  expect before == after or plain_total(asked, after) < plain_total(asked, before)
  expect Set.of(before) == Set.of(after)
}

test "a swap that only gains by rounding isn't kept" {
  // A generated test found this one. Square roots that tie don't round to the same total.
  plans: Plans = [
    :blocked,
    :blocked,
    :loose(1, 4),
    :blocked,
    :loose(1, 4),
    :loose(0, 0),
    :blocked,
    :loose(2, 2),
    :blocked,
    :blocked,
    :pinned(3, 0),
  ]
  asked = Sketch { shape: :hexagonal, columns: 4, plans, seed: 0 }.request()
  expect asked.run().seats == asked.with_reach(0).run().seats
}

test "no swap within reach is left that would lower the total" (sketch: Sketch, reach: Reach) {
  asked = sketch.request().with_reach(reach)
  seats = asked.run().seats
  total = plain_total(asked, seats)
  for i, a in seats {
    for j, b in seats[..i] {
      if asked.pins.any(pin => pin.item == i or pin.item == j) { continue }
      if (a.column - b.column).abs() > reach or (a.row - b.row).abs() > reach { continue }
      var swapped = copy seats
      swapped.swap(i, j)
      expect plain_total(asked, swapped) > total - 1e-9
    }
  }
}

test "a large gallery has no swap left within reach that would lower the total" (seed: Int) {
  set_time_limit(120s)
  asked = large_request(seed)
  expect useful_swaps(asked, asked.run()).is_empty()
}
