// Packed galleries, fresh and updated.

import lookalikes { Cell, Grid, Move, MoveCount, Options, Pin, Shape, arrange, update }
import random

import /support/items { numbers, random_colors }
import ./helpers/expectations {
  expect_allowance_used_up, expect_everyone_seated, expect_plain_borders,
}
import ./helpers/plain { plain_movers, plain_moves, plain_total, settled_items, useful_swaps }
import ./helpers/requests { Change, Few, Sketch, large_request }
import ./helpers/shorthand { at, picture, row_of }

const packed_options = Options { packed: true }

test "packed items fill the first cells, and the spare ones are open and empty" {
  grid = Grid.new(:square, 3, 2)
  gallery = arrange(numbers([0, 10, 20, 30]), grid, options: packed_options)
  expect Set.of(gallery.seats) == Set.of([at(0, 0), at(1, 0), at(2, 0), at(0, 1)])
  expect gallery.borders.size == 3 and gallery.total_difference() == 30.0
  for spare in [at(1, 1), at(2, 1)] {
    expect gallery.grid.is_open(spare) and gallery.item_at(spare) is none
  }

  expect gallery.grid.capacity() == 6
}

test "packed items pass over a blocked cell" {
  grid = Grid.new(:hexagonal, 3, 2, blocked: [at(1, 0)])
  gallery = arrange(numbers([0, 10, 100]), grid, options: packed_options)
  expect Set.of(gallery.seats) == Set.of([at(0, 0), at(2, 0), at(0, 1)])
  expect gallery.seats[2] == at(2, 0)
  expect gallery.borders.size == 1 and gallery.total_difference() == 10.0
}

test "a pin holds in a packed gallery, among the first cells or past them" {
  values = [0, 10, 20]
  first = arrange(numbers(values), row_of(6), [Pin { item: 2, cell: at(0, 0) }], packed_options)
  expect picture(first, values) == "20 10 0 . . ." and first.total_difference() == 20.0
  past = arrange(numbers(values), row_of(6), [Pin { item: 2, cell: at(4, 0) }], packed_options)
  expect ["0 10 . . 20 .", "10 0 . . 20 ."].has(picture(past, values))
}

test "items with no features are packed, and have no sharpest border" {
  gallery = arrange([[], [], []], Grid.new(:square, 2, 2), options: packed_options)
  expect Set.of(gallery.seats) == Set.of([at(0, 0), at(1, 0), at(0, 1)])
  expect gallery.borders.map(border => border.difference) == [0.0, 0.0]
  expect gallery.total_difference() == 0.0 and gallery.sharpest_borders(2).is_empty()
}

test "packing accepts no items, and refuses too many with the usual error" {
  grid = Grid.new(:square, 3, 2)
  empty = arrange([], grid, options: packed_options)
  expect empty.seats.is_empty() and empty.borders.is_empty() and empty.grid.capacity() == 6
  expect arrange(
    numbers([1, 2, 3, 4, 5, 6, 7]),
    grid,
    options: packed_options,
  ) fails :too_many_items(7, 6)
}

test "packed colors are about as smooth as when the spare cells are blocked by hand" {
  set_time_limit(120s)
  (grid, count) = (Grid.new(each(Shape.all), 16, 16), each(200, 60))
  by_hand = Grid.new(grid.shape, 16, 16, blocked: grid.cells()[count..])
  var packed_sum = 0.0, by_hand_sum = 0.0
  for seed in 0..10 {
    colors = random_colors(count, seed)
    gallery = arrange(colors, grid, options: packed_options)
    expect Set.of(gallery.seats) == Set.of(grid.cells()[..count])
    packed_sum += gallery.total_difference()
    by_hand_sum += arrange(colors, by_hand).total_difference()
  }

  expect packed_sum <= 1.1 * by_hand_sum
}

test "a packed gallery fills its pins' cells and the earliest others" (sketch: Sketch) {
  asked = sketch.request().packed()
  gallery = asked.run()
  pinned = asked.pins.map(pin => pin.cell)
  earliest = asked.free_cells(pinned)
  expect Set.of(gallery.seats) == Set.of(pinned + earliest[..asked.items.size - pinned.size])
  expect gallery.grid == asked.grid
  expect_everyone_seated(asked, gallery)
  expect_plain_borders(asked, gallery)
  expect useful_swaps(asked, gallery).is_empty()
}

test "a packed update's newcomer takes the earliest free cell, and not the one that suits it best" {
  (values, grid) = ([0, 10, 20, 21], Grid.new(:square, 3, 2))
  earlier: List<Cell?> = [at(0, 0), at(1, 0), at(2, 0), none]
  (packed, cell, total) = each((true, at(0, 1), 41.0), (false, at(2, 1), 21.0))
  updated = update(numbers(values), grid, earlier, [], Options { packed }, allowance: 0)
  expect updated.gallery.seats[3] == cell and updated.gallery.total_difference() == total
  expect updated.moves.is_empty()
}

test "on a narrower grid, a packed update moves only the item that lost its column" {
  earlier: List<Cell?> = [at(0, 0), at(1, 0), at(2, 0), at(0, 1)]
  updated = update(numbers([0, 1, 3, 7]), Grid.new(:square, 2, 3), earlier, [], packed_options)
  expect updated.moves == [Move { item: 2, from: at(2, 0), to: at(1, 1), is_forced: true }]
  expect picture(updated.gallery, [0, 1, 3, 7]) == "0 1 7 3 . ."
  expect updated.gallery.total_difference() == 14.0
}

test "with no allowance, a packed update's newcomers take the earliest free cells" (
  sketch: Sketch,
  seed: Int,
) {
  change = sketch.request().packed().with_past(seed)
  (asked, gallery) = (change.asked, change.run().gallery)
  held =
    asked.pins.map(pin => pin.cell) + settled_items(change).filter_map(item => change.earlier[item])
  earliest = asked.free_cells(held)
  expect Set.of(gallery.seats) == Set.of(held + earliest[..asked.items.size - held.size])
  expect settled_items(change).all(item => gallery.seats[item] == change.earlier[item])
}

test "colors that are added to a packed gallery are about as smooth as with cells blocked by hand" {
  set_time_limit(120s)
  (grid, kept) = (Grid.new(each(Shape.all), 16, 16), each(180, 20))
  by_hand = Grid.new(grid.shape, 16, 16, blocked: grid.cells()[200..])
  var packed_sum = 0.0, by_hand_sum = 0.0
  for seed in 0..4 {
    colors = random_colors(200, seed)
    before = arrange(colors[..kept], grid, options: packed_options).seats
    earlier = List.filled_by(200, item => before.get(item))
    updated = update(colors, grid, earlier, options: packed_options)
    expect Set.of(updated.gallery.seats) == Set.of(grid.cells()[..200]) and updated.moves.is_empty()
    packed_sum += updated.gallery.total_difference()
    by_hand_sum += update(colors, by_hand, earlier).gallery.total_difference()
  }

  expect packed_sum <= 1.1 * by_hand_sum
}

test "the last item moves up into a removed item's cell, and swaps follow" {
  values = [0, 20, 30]
  earlier: List<Cell?> = [at(0, 0), at(2, 0), at(3, 0)]
  no_swaps = Options { packed: true, swap_reach: 0 }
  moved_up = update(numbers(values), row_of(5), earlier, [], no_swaps, allowance: 5)
  expect picture(moved_up.gallery, values) == "0 30 20 . ."
  expect moved_up.gallery.total_difference() == 40.0
  expect moved_up.moves == [Move { item: 2, from: at(3, 0), to: at(1, 0), is_forced: false }]

  swapped = update(numbers(values), row_of(5), earlier, [], packed_options, allowance: 5)
  expect picture(swapped.gallery, values) == "0 20 30 . ."
  expect swapped.gallery.total_difference() == 30.0
  expect swapped.moves == [
    Move { item: 1, from: at(2, 0), to: at(1, 0), is_forced: false },
    Move { item: 2, from: at(3, 0), to: at(2, 0), is_forced: false },
  ]
}

test "moving up uses the allowance first, and a gap that it doesn't cover stays open" {
  values = [0, 20, 30, 40]
  earlier: List<Cell?> = [at(0, 0), at(3, 0), at(4, 0), at(5, 0)]
  (allowance, row) =
    each((0, "0 . . 20 30 40"), (1, "0 40 . 20 30 ."), (2, "0 40 30 20 . ."), (3, "0 20 30 40 . ."))
  updated = update(numbers(values), row_of(6), earlier, [], packed_options, allowance)
  expect picture(updated.gallery, values) == row and updated.moves.size == allowance
}

test "a newcomer fills a gap before any item moves up, and a pinned item never does" {
  (values, pins) = ([0, 10, 20, 30], [Pin { item: 3, cell: at(6, 0) }])
  earlier: List<Cell?> = [at(0, 0), none, at(4, 0), at(6, 0)]
  allowance = each(1, Int.max_value())
  updated = update(numbers(values), row_of(7), earlier, pins, packed_options, allowance)
  expect picture(updated.gallery, values) == "0 10 20 . . . 30"
  expect updated.moves == [Move { item: 2, from: at(4, 0), to: at(2, 0), is_forced: false }]
}

fn expect_packed(change: Change, allowance: MoveCount) {
  (updated, movers) = (change.run(allowance), plain_movers(change, allowance))
  staying = settled_items(change)
    .filter(item => not movers.has(item))
    .filter_map(item => change.earlier[item])
  held = change.asked.pins.map(pin => pin.cell) + staying
  earliest = change.asked.free_cells(held)
  expect Set.of(updated.gallery.seats) == Set.of(held + earliest[..change.earlier.size - held.size])
  expect updated.gallery.grid == change.asked.grid
  expect updated.moves == plain_moves(change, updated.gallery.seats)
  expect_everyone_seated(change.asked, updated.gallery)
  expect_allowance_used_up(change, allowance)
}

test "a packed update fills the plain model's cells, and keeps to its allowance" (
  sketch: Sketch,
  seed: Int,
) {
  change = sketch.request().packed().with_past(seed)
  for allowance in [0, 1, 2, 3, 5, 24] {
    expect_packed(change, allowance)
    expect_plain_borders(change.asked, change.run(allowance).gallery)
  }
}

test "a large packed update does too" (seed: Int) {
  set_time_limit(120s)
  change = large_request(seed).packed().with_past(seed)
  var rng = random.new(seed)
  expect_packed(change, rng.below(change.earlier.size / 4 + 1))
}

test "without swaps, only the last items move up, into cells after the newcomers'" (
  sketch: Sketch,
  seed: Int,
  allowance: Few,
) {
  change = sketch.request().packed().with_reach(0).with_past(seed)
  (unmoved, moved) = (change.run().gallery.seats, change.run(allowance).gallery.seats)
  movers = plain_movers(change, allowance)
  for item, cell in moved { expect (cell != unmoved[item]) == movers.has(item) }
}

test "a packed update's swaps only lower the total" (sketch: Sketch, seed: Int, allowance: Few) {
  // With no newcomers, the seating that swaps start from is the one that a reach of 0 gives.
  asked = sketch.request().packed()
  var cells = asked.free_cells(asked.pins.map(pin => pin.cell)), rng = random.new(seed)
  rng.shuffle(edit cells)
  earlier =
    List.filled_by(asked.items.size, item => if asked.is_pinned(item) { none } else { cells.pop() })
  before = Change { asked: asked.with_reach(0), earlier }.run(allowance).gallery.seats
  after = Change { asked, earlier }.run(allowance).gallery.seats
  expect before == after or plain_total(asked, after) < plain_total(asked, before)
  expect Set.of(before) == Set.of(after)
}
