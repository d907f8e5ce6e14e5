import random

import ./support/items { numbers, random_items, ratings }
import ./tests/helpers/expectations {
  expect_allowance_used_up, expect_everyone_seated, expect_plain_borders,
}
import ./tests/helpers/plain {
  most_rounding, plain_borders, plain_cell_for_last, plain_movers, plain_moves, plain_total,
  settled_items, useful_swaps,
}
import ./tests/helpers/requests { Change, Few, Level, Plans, Reach, Request, Sketch, large_request }
import ./tests/helpers/shorthand { at, picture, row_of }

test "numbers line up in order, starting from the pinned one" {
  values = [5, 2, 7, 0, 3, 6, 1, 4]
  grid = Grid.new(each(Shape.all), 8, 1)
  gallery =
    arrange(numbers(values), grid, [Pin { item: 3, cell: at(7, 0) }], Options { seed: each(0..4) })
  expect picture(gallery, values) == "7 6 5 4 3 2 1 0"
}

test "no items make an empty gallery, even on a grid with no cells" {
  gallery = arrange([], Grid.new(:hexagonal, each(0, 3), each(0, 3)))
  expect gallery.seats.is_empty() and gallery.item_at(at(0, 0)) is none
}

test "too many items is an error, and no time goes on training" {
  grid = Grid.new(:square, 2, 2, blocked: [at(0, 0)])
  endless = Options { rounds: Int.max_value() }
  expect arrange(numbers([1, 2, 3, 4]), grid, options: endless) fails :too_many_items(4, 3)
}

test "every item gets one open cell of its own, and pins hold" (sketch: Sketch) {
  asked = sketch.request()
  expect_everyone_seated(asked, asked.run())
}

test "the same request gives the same gallery, however its pins are listed" (
  sketch: Sketch,
  seed: Int,
  allowance: Few,
) {
  for asked in sketch.unpacked_and_packed() {
    repeated = Request { ..asked, pins: asked.pins.reversed() + asked.pins }
    expect repeated.run().seats == asked.run().seats
    expect repeated.with_past(seed).run(allowance).gallery.seats
      == asked.with_past(seed).run(allowance).gallery.seats
  }
}

test "swaps change the seating only for the better, and fill the same cells" (sketch: Sketch) {
  asked = sketch.request()
  (before, after) = (asked.with_reach(0).run().seats, asked.run().seats)
  expect before == after or plain_total(asked, after) < plain_total(asked, before)
  expect Set.of(before) == Set.of(after)
}

test "no swap within reach is left that would lower the total" (sketch: Sketch, reach: Reach) {
  asked = sketch.request().with_reach(reach)
  seats = asked.run().seats
  total = plain_total(asked, seats)
  for i, a in seats {
    for j, b in seats[..i] {
      if asked.pins.any(pin => pin.item == i or pin.item == j) { continue }
      if (a.column - b.column).abs() > reach or (a.row - b.row).abs() > reach { continue }
      var swapped = copy seats
      swapped.swap(i, j)
      expect plain_total(asked, swapped) > total - 1e-9
    }
  }
}

test "a shuffled sheet of points is put back together" {
  var items = List.filled_by(
    48,
    item => List.filled_by(2, axis => F64(if axis == 0 { item % 8 } else { item / 8 })),
  )
  var rng = random.new(1)
  rng.shuffle(edit items)
  gallery = arrange(items, Grid.new(:square, 8, 6), options: Options { seed: each(0..3) })
  expect gallery.borders.size == 82 and gallery.borders.all(border => border.difference == 1.0)
}

type Finite = F64 where it.is_finite()
type Finites = List<Finite> where it.size <= 12

test "features of any size can be seated" (values: Finites, shape: Shape) {
  extremes = [F64.max_value(), F64.min_value(), F64.smallest_normal()].first_items(each(0, 3))
  items = (values.map(value => F64(value)) + extremes).map(value => List.filled(2, value))
  gallery = arrange(items, Grid.new(shape, 4, 4), options: Options { rounds: 2 })
  expect Set.of(gallery.seats).size == items.size
  expect gallery.borders.all(border => border.difference >= 0.0)
}

// There are nine items in each of four families, which lie along one line.
fn families() -> List<List<F64>> {
  numbers(List.filled_by(36, item => item / 9 * 100 + item % 9))
}

// How many of the cells around a pin don't hold an item of its family.
fn strangers_beside(pin: Pin, gallery: Gallery) -> Int {
  gallery.grid.neighbors(pin.cell)
    .count(cell => gallery.item_at(cell).map(item => item / 9) != pin.item / 9)
}

test "a pinned item's lookalikes gather around it" {
  grid = Grid.new(each(Shape.all), 6, 6)
  pin = Pin { item: 4, cell: each(at(1, 1), at(4, 4)) }
  expect strangers_beside(pin, arrange(families(), grid, [pin], Options { swap_reach: 0 })) == 0

  // This hexagon's row leans away from the corner that the family fills, so
  // swaps may find that it's smoother to give one of them up.
  may_lose_one = grid.shape is :hexagonal and pin.cell == at(1, 1)
  expect strangers_beside(pin, arrange(families(), grid, [pin])) <= Int(may_lose_one)
}

test "most seeds leave no stranger beside a pin, even after swaps" {
  grid = Grid.new(each(Shape.all), 6, 6)
  pin = Pin { item: 4, cell: each(at(1, 1), at(4, 4)) }
  strangers = List.filled_by(300, seed => {
    strangers_beside(pin, arrange(families(), grid, [pin], Options { seed }))
  })

  expect strangers.count(count => count == 0) > strangers.size / 2
}

// The map puts the first and last families in the corners, so this item's family may not follow it.
test "a pin holds even where it goes against the map's order" {
  pin = Pin { item: 13, cell: each(at(1, 1), at(4, 4)) }
  expect arrange(families(), Grid.new(each(Shape.all), 6, 6), [pin]).item_at(pin.cell) == 13
}

test "rooms that are walled off from each other are all used" {
  wall = List.filled_by(3, row => at(2, row))
  gallery = arrange(
    numbers(List.filled_by(12, item => item % 2 * 50)),
    Grid.new(each(Shape.all), 5, 3, wall),
  )
  expect Set.of(gallery.seats).size == 12 and gallery.total_difference() == 0.0
}

test "a swap that only gains by rounding isn't kept" {
  // A generated test found this one. Square roots that tie don't round to the same total.
  plans: Plans = [
    :blocked,
    :blocked,
    :loose(1, 4),
    :blocked,
    :loose(1, 4),
    :loose(0, 0),
    :blocked,
    :loose(2, 2),
    :blocked,
    :blocked,
    :pinned(3, 0),
  ]
  asked = Sketch { shape: :hexagonal, columns: 4, plans, seed: 0 }.request()
  expect asked.run().seats == asked.with_reach(0).run().seats
}

test "each seed, and each number of rounds, gives an arrangement of its own" {
  // On a much smaller grid, two runs may well settle on the same arrangement.
  (items, grid) = (random_items(100, 3, 1), Grid.new(each(Shape.all), 10, 10))
  var arrangements = Set<List<Cell>>()
  for seed in [0, 1, -1, 1 << 32] {
    for rounds in [1, 2, 20, 21] {
      arrangements.add(arrange(items, grid, options: Options { seed, rounds }).seats)
    }
  }

  expect arrangements.size == 16
}

test "the options that are left out are those that the README gives" {
  (items, grid) = (random_items(64, 3, 1), Grid.new(:square, 8, 8))
  stated = Options { seed: 0, rounds: 20, swap_reach: 3, packed: false }
  expect Options {} == stated
  expect arrange(items, grid).seats == arrange(items, grid, [], stated).seats
}

test "of several faults, too many items is reported first, then features, then pins" {
  grid = Grid.new(:square, 2, 1)
  first = Pin { item: 0, cell: at(0, 0) }
  pins = [
    first,
    each(
      Pin { item: 7, cell: at(1, 0) },
      Pin { item: 1, cell: at(2, 0) },
      Pin { item: 1, cell: at(0, 0) },
    ),
  ]
  expect arrange([[0.0], [], [F64.nan()]], grid, pins) fails :too_many_items(3, 2)
  expect arrange([[0.0], []], grid, pins) fails :uneven_features(1)
  expect arrange([[0.0], [F64.nan()]], grid, pins) fails :not_finite(1)
}

test "a large gallery has no swap left within reach that would lower the total" (seed: Int) {
  set_time_limit(120s)
  asked = large_request(seed)
  expect useful_swaps(asked, asked.run()).is_empty()
}

// The mean difference between neighbors, leaving out the borders of item 0.
fn roughness_of_the_rest(gallery: Gallery) -> F64 {
  rest = gallery.borders.filter(border => not [border.a, border.b].has(gallery.seats[0]))
  rest.map(border => border.difference).sum() / F64(rest.size)
}

test "one odd item, pinned in a corner, doesn't scramble the rest" {
  var items = random_items(400, 2, 1)
  grid = Grid.new(each(Shape.all), 20, 20)
  usual = roughness_of_the_rest(arrange(items, grid))

  // An item that's very far off also drags the nearest cells' models away from all the others.
  (far, allowed) = each((3.0, 1.2), (1000.0, 1.5))
  items[0] = [far, far]
  gallery = arrange(items, grid, [Pin { item: 0, cell: at(0, 0) }])
  expect roughness_of_the_rest(gallery) < allowed * usual
}

test "an odd item, however far off, leaves the rest about as smooth" (seed: Int) {
  set_time_limit(120s)
  var rng = random.new(seed)
  grid = Grid.new(Shape.all[rng.below(2)], 14 + rng.below(3), 14 + rng.below(3))
  var items = random_items(grid.capacity() - rng.below(2) * 5, 2, seed)
  options = Options { seed, rounds: 5, swap_reach: 1 }
  usual = roughness_of_the_rest(arrange(items, grid, [], options))
  far = F64(10).powi(1 + rng.below(5))
  items[0] = items[0].map(value => (value - 0.5) * far)
  pins = [Pin { item: 0, cell: at(0, 0) }].first_items(rng.below(2))
  expect roughness_of_the_rest(arrange(items, grid, pins, options)) < 2.5 * usual
}

// Updates

test "a newcomer sits beside its lookalike, and not in a lonely cell" {
  values = [0, 10, 100, 90]
  updated = update(numbers(values), row_of(7), [at(0, 0), at(1, 0), at(6, 0), none])
  expect picture(updated.gallery, values) == "0 10 . . . 90 100"
  expect updated.gallery.total_difference() == 20.0 and updated.moves.is_empty()
}

test "a removed item leaves a gap" {
  updated = update(numbers([0, 20]), row_of(3), [at(0, 0), at(2, 0)], allowance: each(0, 5))
  expect picture(updated.gallery, [0, 20]) == "0 . 20"
  expect updated.gallery.borders.is_empty() and updated.moves.is_empty()
}

test "an item that loses its cell to a pin takes the first of two equal cells" {
  pins = [Pin { item: 0, cell: at(1, 0) }]
  updated = update(numbers([0, 10, 20]), row_of(5), [at(0, 0), at(1, 0), at(2, 0)], pins)
  expect picture(updated.gallery, [0, 10, 20]) == "10 0 20 . ."
  expect updated.gallery.total_difference() == 30.0
  expect updated.moves == [
    Move { item: 0, from: at(0, 0), to: at(1, 0), is_forced: true },
    Move { item: 1, from: at(1, 0), to: at(0, 0), is_forced: true },
  ]
}

test "an item from outside the grid goes where its neighbors differ least on average" {
  earlier: List<Cell?> = [at(0, 0), at(1, 0), at(2, 0), at(7, 7)]
  updated = update(numbers([0, 50, 100, 55]), Grid.new(:hexagonal, 3, 2), earlier)
  expect picture(updated.gallery, [0, 50, 100, 55]) == "0 50 100 . 55 ."
  expect updated.gallery.total_difference() == 150.0
  expect updated.moves == [Move { item: 3, from: at(7, 7), to: at(1, 1), is_forced: true }]
}

test "a change from squares to hexagons moves nothing, and adds a border" {
  earlier: List<Cell?> = [at(0, 0), at(1, 0), at(0, 1), at(1, 1)]
  updated = update(numbers([0, 1, 3, 7]), Grid.new(:hexagonal, 2, 2), earlier)
  expect picture(updated.gallery, [0, 1, 3, 7]) == "0 1 3 7" and updated.moves.is_empty()
  expect updated.gallery.borders.map(border => border.difference) == [6.0, 4.0, 3.0, 2.0, 1.0]
  expect updated.gallery.borders[3] == Border { a: at(1, 0), b: at(0, 1), difference: 2.0 }
  expect updated.gallery.total_difference() == 16.0
}

test "two items that are pinned to each other's cells are both forced to move" {
  earlier: List<Cell?> = [at(0, 0), at(1, 0), at(0, 1), at(1, 1)]
  pins = [Pin { item: 0, cell: at(1, 1) }, Pin { item: 3, cell: at(0, 0) }]
  updated = update(numbers([0, 1, 3, 7]), Grid.new(:square, 2, 2), earlier, pins)
  expect updated.moves == [
    Move { item: 0, from: at(0, 0), to: at(1, 1), is_forced: true },
    Move { item: 3, from: at(1, 1), to: at(0, 0), is_forced: true },
  ]
  expect updated.gallery.total_difference() == 14.0
}

test "an item whose cell is now blocked is forced into a free one" {
  grid = Grid.new(:square, 4, 1, blocked: [at(1, 0)])
  updated = update(numbers([0, 1, 3]), grid, [at(0, 0), at(1, 0), at(3, 0)])
  expect updated.moves == [Move { item: 1, from: at(1, 0), to: at(2, 0), is_forced: true }]
  expect updated.gallery.borders == [Border { a: at(2, 0), b: at(3, 0), difference: 2.0 }]
  expect updated.gallery.total_difference() == 2.0
}

test "an earlier cell may be as far outside the grid as a cell can be" {
  from = at(each(Int.min_value(), -1, Int.max_value()), each(Int.min_value(), 0, Int.max_value()))
  expect update(numbers([1, 2]), row_of(2), [at(0, 0), from]).moves
    == [Move { item: 1, from, to: at(1, 0), is_forced: true }]
}

test "if no free cell has a neighboring item, a newcomer takes the first" {
  grid = Grid.new(:square, 5, 1, blocked: [at(0, 0), at(3, 0)])
  expect picture(update(numbers([1, 2]), grid, [at(4, 0), none]).gallery, [1, 2]) == ". 2 . . 1"
}

test "averages that only differ by rounding are a tie" {
  // The newcomer is 0. Each free cell's neighbors differ from it by `far` tenths on average.
  far = each(2..30)
  items = [far - 1, far + 1, far, far, 0].map(tenths => List.filled(1, F64(tenths) / 10.0))
  (a, b) = each((0, 3), (3, 0))
  earlier: List<Cell?> = [at(a, 0), at(a + 2, 0), at(b, 0), at(b + 2, 0), none]
  expect update(items, row_of(6), earlier).gallery.seats[4] == at(1, 0)
}

test "an update reports a fresh request's faults first, then the count, then a shared cell" {
  (items, endless) = (numbers([1, 2, 3]), Options { rounds: Int.max_value() })
  earlier: List<Cell?> = [at(0, 0), at(1, 0), at(0, 0)]
  expect update(items, row_of(3), earlier, [], endless) fails :same_cell(0, 2, Cell {
    column: 0,
    row: 0,
  })

  expect update(items, row_of(2), earlier, [], endless) fails :too_many_items(3, 2)
  expect update(items, row_of(3), earlier[..2], [], endless) fails :wrong_count(2, 3)
  expect update([[0.0], []], row_of(3), earlier, [], endless) fails :uneven_features(1)
  pins = [Pin { item: 3, cell: at(0, 0) }]
  expect update(items, row_of(3), [], pins, endless) fails :unknown_item(_)
}

test "with no allowance, every settled item keeps its cell" (sketch: Sketch, seed: Int) {
  change = sketch.request().with_past(seed)
  seats = change.run().gallery.seats
  expect settled_items(change).all(item => seats[item] == change.earlier[item])
}

test "an updated gallery keeps the rules of a fresh one" (
  sketch: Sketch,
  seed: Int,
  allowance: Few,
) {
  change = sketch.request().with_past(seed)
  (asked, gallery) = (change.asked, change.run(allowance).gallery)
  expect_everyone_seated(asked, gallery)
  expect_plain_borders(asked, gallery)
}

test "the moves are exactly the items that moved" (sketch: Sketch, seed: Int, allowance: Few) {
  change = sketch.request().with_past(seed)
  updated = change.run(allowance)
  expect updated.moves == plain_moves(change, updated.gallery.seats)
}

test "if no item is settled, an update arranges afresh" (
  sketch: Sketch,
  seed: Int,
  allowance: Few,
) {
  for asked in sketch.unpacked_and_packed() {
    var change = asked.with_past(seed)
    for item in settled_items(change) { change.earlier[item] = none }
    (updated, fresh) = (change.run(allowance).gallery, asked.run())
    expect updated.seats == fresh.seats and updated.borders == fresh.borders
  }
}

test "a lone newcomer takes the cell that the plain model gives" (
  sketch: Sketch,
  x: Level,
  y: Level,
) {
  // The sketch's items stay in the cells that it lists them in, and a spare cell is added.
  roomy = Sketch { ..sketch, plans: sketch.plans.first_items(22) + [:loose(y, x), :empty] }
  var asked = roomy.request(), seats = List<Cell>()
  for index, plan in roomy.plans {
    if plan is :loose(_, _) | :pinned(_, _) { seats.push(asked.grid.cells()[index]) }
  }

  asked.items.push([F64(x), F64(y)])
  var earlier: List<Cell?> = seats.map(cell => cell)
  earlier.push(none)
  expect Change { asked, earlier }.run().gallery.seats.last() == plain_cell_for_last(asked, seats)
}

test "several newcomers each join their own family, however many there are" {
  values = [0, 100, 99, 1, 98, 2].first_items(each(4, 5, 6))
  var earlier: List<Cell?> = [at(0, 0), at(7, 0)]
  earlier.grow_to(values.size, none)
  seats = update(numbers(values), row_of(8), earlier).gallery.seats
  for item, value in values { expect (seats[item].column < 4) == (value < 50) }
}

fn mean_difference(gallery: Gallery) -> F64 {
  gallery.total_difference() / F64(gallery.borders.size)
}

test "adding few colors or many moves none, and is nearly as smooth as arranging afresh" {
  set_time_limit(120s)
  (grid, kept) = (Grid.new(each(Shape.all), 16, 16), each(200, 20))
  var updated_sum = 0.0, fresh_sum = 0.0
  for seed in 0..10 {
    colors = random_items(220, 3, seed)
    before = arrange(colors[..kept], grid).seats
    updated = update(colors, grid, List.filled_by(220, item => before.get(item)))
    expect updated.gallery.seats[..kept] == before and updated.moves.is_empty()
    updated_sum += mean_difference(updated.gallery)
    fresh_sum += mean_difference(arrange(colors, grid))
  }

  expect updated_sum <= 1.2 * fresh_sum
}

test "with a cell to spare, nothing is trained unless the newcomers outnumber the settled items" {
  earlier: List<Cell?> = [at(0, 0), at(5, 0), none, none, none]
  (values, pins) = ([0, 100, 99, 1, 50], [Pin { item: 4, cell: at(3, 0) }])
  updated = update(numbers(values), row_of(6), earlier, pins, Options { rounds: Int.max_value() })
  expect picture(updated.gallery, values) == "0 1 . 50 99 100"
}

test "nothing is trained for a lone newcomer, or for one to each hundred settled items" {
  (settled, new) = each((1, 1), (100, 1), (200, 2), (700, 7))
  (packed, spare) = each((false, 0), (true, 0), (true, 5))
  earlier: List<Cell?> =
    List.filled_by(settled + new, item => if item < settled { at(item, 0) } else { none })
  endless = Options { rounds: Int.max_value(), packed }
  updated =
    update(random_items(earlier.size, 3, 1), row_of(earlier.size + spare), earlier, [], endless)
  expect updated.moves.is_empty()
}

test "a small batch trades cells at any distance, even with a swap reach of 0" {
  var values = List.filled_by(202, item => item)
  var earlier: List<Cell?> = List.filled_by(202, item => at(item, 0))
  (values[10], earlier[10]) = (20, none)
  (values[150], earlier[150]) = (-5, none)
  updated = update(numbers(values), row_of(202), earlier, [], Options { swap_reach: 0 })
  expect updated.gallery.seats[10] == at(150, 0) and updated.gallery.seats[150] == at(10, 0)
  expect updated.moves.is_empty() and updated.gallery.total_difference() == 487.0
}

test "each move that's allowed can make the gallery smoother" {
  values = [0, 20, 30, 10]
  earlier: List<Cell?> = [at(0, 0), at(1, 0), at(2, 0), none]
  strict = update(numbers(values), row_of(4), earlier)
  expect picture(strict.gallery, values) == "0 20 30 10"
  expect strict.gallery.total_difference() == 50.0 and strict.moves.is_empty()

  one = update(numbers(values), row_of(4), earlier, allowance: 1)
  expect picture(one.gallery, values) == "0 10 30 20" and one.gallery.total_difference() == 40.0
  expect one.moves == [Move { item: 1, from: at(1, 0), to: at(3, 0), is_forced: false }]

  more = update(numbers(values), row_of(4), earlier, allowance: each(2, Int.max_value()))
  expect more.gallery.total_difference() == 30.0 and more.moves.size == 2
}

test "an edited item stays unless there's an allowance, and swaps keep to their reach" {
  values = [0, 20, 10, 30]
  earlier: List<Cell?> = [at(0, 0), at(1, 0), at(2, 0), at(3, 0)]
  (allowance, swap_reach, row) =
    each((0, 1, "0 20 10 30"), (1, 1, "0 20 10 30"), (2, 0, "0 20 10 30"), (2, 1, "0 10 20 30"))
  updated = update(numbers(values), row_of(4), earlier, [], Options { swap_reach }, allowance)
  expect picture(updated.gallery, values) == row
}

test "an allowance only adds swaps that lower the total" (
  sketch: Sketch,
  seed: Int,
  allowance: Few,
) {
  change = sketch.request().with_past(seed)
  (before, after) = (change.run().gallery.seats, change.run(allowance).gallery.seats)
  expect before == after or plain_total(change.asked, after) < plain_total(change.asked, before)
  expect Set.of(before) == Set.of(after)
}

test "the allowance holds, and no useful swap is left that fits it" (
  sketch: Sketch,
  seed: Int,
  reach: Reach,
) {
  change = sketch.request().with_reach(reach).with_past(seed)
  for allowance in 0..=8 { expect_allowance_used_up(change, allowance) }
}

test "a large update keeps to its allowance, and leaves no useful swap that fits" (seed: Int) {
  set_time_limit(120s)
  change = large_request(seed).with_past(seed)
  var rng = random.new(seed)
  expect_allowance_used_up(change, rng.below(change.earlier.size + 1))
}

test "updating with nothing changed gives the same gallery" (sketch: Sketch, allowance: Few) {
  for asked in sketch.unpacked_and_packed() {
    before = asked.run()
    updated = Change { asked, earlier: before.seats.map(cell => cell) }.run(allowance)
    expect updated.gallery.seats == before.seats and updated.gallery.borders == before.borders
    expect updated.gallery.total_difference() == before.total_difference()
    expect updated.moves.is_empty()
  }
}

// The totals of an update that adds the last `new` items, and of arranging them all with the others
// pinned. The newcomers either replace items all over the gallery, or come after its last one.
fn Request.batch_totals(self, new: Size, is_scattered: Bool) -> (F64, F64) {
  settled = @items.size - new
  replaced = random_items(if is_scattered { new } else { 0 }, @items[0].size, -1)
  seats = copy arrange(@items[..settled] + replaced, @grid, [], @packed().options).seats[..settled]
  updated =
    Change { asked: self, earlier: List.filled_by(@items.size, item => seats.get(item)) }.run()
  pins = List.filled_by(settled, item => Pin { item, cell: seats[item] })
  (updated.gallery.total_difference(), Request { ..self, pins }.run().total_difference())
}

// A gallery now and then has a rough patch by chance, so this judges a few draws together.
test "a batch of any size that fills its cells is about as smooth as arranging around pins" {
  set_time_limit(120s)
  (new, is_scattered) = (each(2, 6, 40, 300), each(false, true))
  (shape, columns, width) = each((Shape.square, 1, 1), (Shape.hexagonal, 18, 3))
  var updated_sum = 0.0, pinned_sum = 0.0
  for seed in 0..3 {
    // Unless the update is packed, the grid has no cell to spare.
    options = Options { seed, rounds: 10, packed: seed > 0 }
    grid = Grid.new(shape, columns, 612 / columns + seed)
    asked = Request { items: random_items(612, width, seed), grid, pins: [], options }
    (updated, pinned) = asked.batch_totals(new, is_scattered)
    (updated_sum, pinned_sum) = (updated_sum + updated, pinned_sum + pinned)
  }

  expect updated_sum <= 1.1 * pinned_sum
}
