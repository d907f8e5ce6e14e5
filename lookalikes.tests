import random

import ./support/items { numbers, random_items, ratings }
import ./tests/helpers/expectations {
  expect_allowance_used_up, expect_everyone_seated, expect_plain_borders,
}
import ./tests/helpers/plain {
  most_rounding, plain_borders, plain_cell_for_last, plain_movers, plain_moves, plain_total,
  settled_items, useful_swaps,
}
import ./tests/helpers/requests { Change, Few, Level, Plans, Reach, Request, Sketch, large_request }
import ./tests/helpers/shorthand { at, picture, row_of }

test "numbers line up in order, starting from the pinned one" {
  values = [5, 2, 7, 0, 3, 6, 1, 4]
  grid = Grid.new(each(Shape.all), 8, 1)
  gallery =
    arrange(numbers(values), grid, [Pin { item: 3, cell: at(7, 0) }], Options { seed: each(0..4) })
  expect picture(gallery, values) == "7 6 5 4 3 2 1 0"
}

test "no items make an empty gallery, even on a grid with no cells" {
  gallery = arrange([], Grid.new(:hexagonal, each(0, 3), each(0, 3)))
  expect gallery.seats.is_empty() and gallery.item_at(at(0, 0)) is none
}

test "too many items is an error, and no time goes on training" {
  grid = Grid.new(:square, 2, 2, blocked: [at(0, 0)])
  endless = Options { rounds: Int.max_value() }
  expect arrange(numbers([1, 2, 3, 4]), grid, options: endless) fails :too_many_items(4, 3)
}

test "every item gets one open cell of its own, and pins hold" (sketch: Sketch) {
  asked = sketch.request()
  expect_everyone_seated(asked, asked.run())
}

test "the same request gives the same gallery, however its pins are listed" (
  sketch: Sketch,
  seed: Int,
  allowance: Few,
) {
  for asked in sketch.unpacked_and_packed() {
    repeated = Request { ..asked, pins: asked.pins.reversed() + asked.pins }
    expect repeated.run().seats == asked.run().seats
    expect repeated.with_past(seed).run(allowance).gallery.seats
      == asked.with_past(seed).run(allowance).gallery.seats
  }
}

test "swaps change the seating only for the better, and fill the same cells" (sketch: Sketch) {
  asked = sketch.request()
  (before, after) = (asked.with_reach(0).run().seats, asked.run().seats)
  expect before == after or plain_total(asked, after) < plain_total(asked, before)
  expect Set.of(before) == Set.of(after)
}

test "no swap within reach is left that would lower the total" (sketch: Sketch, reach: Reach) {
  asked = sketch.request().with_reach(reach)
  seats = asked.run().seats
  total = plain_total(asked, seats)
  for i, a in seats {
    for j, b in seats[..i] {
      if asked.pins.any(pin => pin.item == i or pin.item == j) { continue }
      if (a.column - b.column).abs() > reach or (a.row - b.row).abs() > reach { continue }
      var swapped = copy seats
      swapped.swap(i, j)
      expect plain_total(asked, swapped) > total - 1e-9
    }
  }
}

test "a shuffled sheet of points is put back together" {
  var items = List.filled_by(
    48,
    item => List.filled_by(2, axis => F64(if axis == 0 { item % 8 } else { item / 8 })),
  )
  var rng = random.new(1)
  rng.shuffle(edit items)
  gallery = arrange(items, Grid.new(:square, 8, 6), options: Options { seed: each(0..3) })
  expect gallery.borders.size == 82 and gallery.borders.all(border => border.difference == 1.0)
}

type Finite = F64 where it.is_finite()
type Finites = List<Finite> where it.size <= 12

test "features of any size can be seated" (values: Finites, shape: Shape) {
  extremes = [F64.max_value(), F64.min_value(), F64.smallest_normal()].first_items(each(0, 3))
  items = (values.map(value => F64(value)) + extremes).map(value => List.filled(2, value))
  gallery = arrange(items, Grid.new(shape, 4, 4), options: Options { rounds: 2 })
  expect Set.of(gallery.seats).size == items.size
  expect gallery.borders.all(border => border.difference >= 0.0)
}

// There are nine items in each of four families, which lie along one line.
fn families() -> List<List<F64>> {
  numbers(List.filled_by(36, item => item / 9 * 100 + item % 9))
}

// How many of the cells around a pin don't hold an item of its family.
fn strangers_beside(pin: Pin, gallery: Gallery) -> Int {
  gallery.grid.neighbors(pin.cell)
    .count(cell => gallery.item_at(cell).map(item => item / 9) != pin.item / 9)
}

test "a pinned item's lookalikes gather around it" {
  grid = Grid.new(each(Shape.all), 6, 6)
  pin = Pin { item: 4, cell: each(at(1, 1), at(4, 4)) }
  expect strangers_beside(pin, arrange(families(), grid, [pin], Options { swap_reach: 0 })) == 0

  // This hexagon's row leans away from the corner that the family fills, so
  // swaps may find that it's smoother to give one of them up.
  may_lose_one = grid.shape is :hexagonal and pin.cell == at(1, 1)
  expect strangers_beside(pin, arrange(families(), grid, [pin])) <= Int(may_lose_one)
}

test "most seeds leave no stranger beside a pin, even after swaps" {
  grid = Grid.new(each(Shape.all), 6, 6)
  pin = Pin { item: 4, cell: each(at(1, 1), at(4, 4)) }
  strangers = List.filled_by(300, seed => {
    strangers_beside(pin, arrange(families(), grid, [pin], Options { seed }))
  })

  expect strangers.count(count => count == 0) > strangers.size / 2
}

// The map puts the first and last families in the corners, so this item's family may not follow it.
test "a pin holds even where it goes against the map's order" {
  pin = Pin { item: 13, cell: each(at(1, 1), at(4, 4)) }
  expect arrange(families(), Grid.new(each(Shape.all), 6, 6), [pin]).item_at(pin.cell) == 13
}

test "rooms that are walled off from each other are all used" {
  wall = List.filled_by(3, row => at(2, row))
  gallery = arrange(
    numbers(List.filled_by(12, item => item % 2 * 50)),
    Grid.new(each(Shape.all), 5, 3, wall),
  )
  expect Set.of(gallery.seats).size == 12 and gallery.total_difference() == 0.0
}

test "a swap that only gains by rounding isn't kept" {
  // A generated test found this one. Square roots that tie don't round to the same total.
  plans: Plans = [
    :blocked,
    :blocked,
    :loose(1, 4),
    :blocked,
    :loose(1, 4),
    :loose(0, 0),
    :blocked,
    :loose(2, 2),
    :blocked,
    :blocked,
    :pinned(3, 0),
  ]
  asked = Sketch { shape: :hexagonal, columns: 4, plans, seed: 0 }.request()
  expect asked.run().seats == asked.with_reach(0).run().seats
}

test "each seed, and each number of rounds, gives an arrangement of its own" {
  // On a much smaller grid, two runs may well settle on the same arrangement.
  (items, grid) = (random_items(100, 3, 1), Grid.new(each(Shape.all), 10, 10))
  var arrangements = Set<List<Cell>>()
  for seed in [0, 1, -1, 1 << 32] {
    for rounds in [1, 2, 20, 21] {
      arrangements.add(arrange(items, grid, options: Options { seed, rounds }).seats)
    }
  }

  expect arrangements.size == 16
}

test "the options that are left out are those that the README gives" {
  (items, grid) = (random_items(64, 3, 1), Grid.new(:square, 8, 8))
  stated = Options { seed: 0, rounds: 20, swap_reach: 3, packed: false }
  expect Options {} == stated
  expect arrange(items, grid).seats == arrange(items, grid, [], stated).seats
}

test "of several faults, too many items is reported first, then features, then pins" {
  grid = Grid.new(:square, 2, 1)
  first = Pin { item: 0, cell: at(0, 0) }
  pins = [
    first,
    each(
      Pin { item: 7, cell: at(1, 0) },
      Pin { item: 1, cell: at(2, 0) },
      Pin { item: 1, cell: at(0, 0) },
    ),
  ]
  expect arrange([[0.0], [], [F64.nan()]], grid, pins) fails :too_many_items(3, 2)
  expect arrange([[0.0], []], grid, pins) fails :uneven_features(1)
  expect arrange([[0.0], [F64.nan()]], grid, pins) fails :not_finite(1)
}

test "a large gallery has no swap left within reach that would lower the total" (seed: Int) {
  set_time_limit(120s)
  asked = large_request(seed)
  expect useful_swaps(asked, asked.run()).is_empty()
}

// The mean difference between neighbors, leaving out the borders of item 0.
fn roughness_of_the_rest(gallery: Gallery) -> F64 {
  rest = gallery.borders.filter(border => not [border.a, border.b].has(gallery.seats[0]))
  rest.map(border => border.difference).sum() / F64(rest.size)
}

test "one odd item, pinned in a corner, doesn't scramble the rest" {
  var items = random_items(400, 2, 1)
  grid = Grid.new(each(Shape.all), 20, 20)
  usual = roughness_of_the_rest(arrange(items, grid))

  // An item that's very far off also drags the nearest cells' models away from all the others.
  (far, allowed) = each((3.0, 1.2), (1000.0, 1.5))
  items[0] = [far, far]
  gallery = arrange(items, grid, [Pin { item: 0, cell: at(0, 0) }])
  expect roughness_of_the_rest(gallery) < allowed * usual
}

test "an odd item, however far off, leaves the rest about as smooth" (seed: Int) {
  set_time_limit(120s)
  var rng = random.new(seed)
  grid = Grid.new(Shape.all[rng.below(2)], 14 + rng.below(3), 14 + rng.below(3))
  var items = random_items(grid.capacity() - rng.below(2) * 5, 2, seed)
  options = Options { seed, rounds: 5, swap_reach: 1 }
  usual = roughness_of_the_rest(arrange(items, grid, [], options))
  far = F64(10).powi(1 + rng.below(5))
  items[0] = items[0].map(value => (value - 0.5) * far)
  pins = [Pin { item: 0, cell: at(0, 0) }].first_items(rng.below(2))
  expect roughness_of_the_rest(arrange(items, grid, pins, options)) < 2.5 * usual
}
