// Who stays and who moves in an update, and what the allowance permits.

import lookalikes { Border, Cell, Grid, Move, Options, Pin, update }
import random

import /support/items { numbers }
import ./helpers/expectations {
  expect_allowance_used_up, expect_everyone_seated, expect_plain_borders,
}
import ./helpers/plain { plain_moves, plain_total, settled_items }
import ./helpers/requests { Change, Few, Reach, Sketch, large_request }
import ./helpers/shorthand { at, picture, row_of }

test "an update reports a fresh request's faults first, then the count, then a shared cell" {
  (items, endless) = (numbers([1, 2, 3]), Options { rounds: Int.max_value() })
  earlier: List<Cell?> = [at(0, 0), at(1, 0), at(0, 0)]
  expect update(items, row_of(3), earlier, [], endless) fails :same_cell(0, 2, Cell {
    column: 0,
    row: 0,
  })

  expect update(items, row_of(2), earlier, [], endless) fails :too_many_items(3, 2)
  expect update(items, row_of(3), earlier[..2], [], endless) fails :wrong_count(2, 3)
  expect update([[0.0], []], row_of(3), earlier, [], endless) fails :uneven_features(1)
  pins = [Pin { item: 3, cell: at(0, 0) }]
  expect update(items, row_of(3), [], pins, endless) fails :unknown_item(_)
}

test "a removed item leaves a gap" {
  updated = update(numbers([0, 20]), row_of(3), [at(0, 0), at(2, 0)], allowance: each(0, 5))
  expect picture(updated.gallery, [0, 20]) == "0 . 20"
  expect updated.gallery.borders.is_empty() and updated.moves.is_empty()
}

test "a change from squares to hexagons moves nothing, and adds a border" {
  earlier: List<Cell?> = [at(0, 0), at(1, 0), at(0, 1), at(1, 1)]
  updated = update(numbers([0, 1, 3, 7]), Grid.new(:hexagonal, 2, 2), earlier)
  expect picture(updated.gallery, [0, 1, 3, 7]) == "0 1 3 7" and updated.moves.is_empty()
  expect updated.gallery.borders.map(border => border.difference) == [6.0, 4.0, 3.0, 2.0, 1.0]
  expect updated.gallery.borders[3] == Border { a: at(1, 0), b: at(0, 1), difference: 2.0 }
  expect updated.gallery.total_difference() == 16.0
}

test "two items that are pinned to each other's cells are both forced to move" {
  earlier: List<Cell?> = [at(0, 0), at(1, 0), at(0, 1), at(1, 1)]
  pins = [Pin { item: 0, cell: at(1, 1) }, Pin { item: 3, cell: at(0, 0) }]
  updated = update(numbers([0, 1, 3, 7]), Grid.new(:square, 2, 2), earlier, pins)
  expect updated.moves == [
    Move { item: 0, from: at(0, 0), to: at(1, 1), is_forced: true },
    Move { item: 3, from: at(1, 1), to: at(0, 0), is_forced: true },
  ]
  expect updated.gallery.total_difference() == 14.0
}

test "an item whose cell is now blocked is forced into a free one" {
  grid = Grid.new(:square, 4, 1, blocked: [at(1, 0)])
  updated = update(numbers([0, 1, 3]), grid, [at(0, 0), at(1, 0), at(3, 0)])
  expect updated.moves == [Move { item: 1, from: at(1, 0), to: at(2, 0), is_forced: true }]
  expect updated.gallery.borders == [Border { a: at(2, 0), b: at(3, 0), difference: 2.0 }]
  expect updated.gallery.total_difference() == 2.0
}

test "an earlier cell may be as far outside the grid as a cell can be" {
  from = at(each(Int.min_value(), -1, Int.max_value()), each(Int.min_value(), 0, Int.max_value()))
  expect update(numbers([1, 2]), row_of(2), [at(0, 0), from]).moves
    == [Move { item: 1, from, to: at(1, 0), is_forced: true }]
}

test "updating with nothing changed gives the same gallery" (sketch: Sketch, allowance: Few) {
  for asked in sketch.unpacked_and_packed() {
    before = asked.run()
    updated = Change { asked, earlier: before.seats.map(cell => cell) }.run(allowance)
    expect updated.gallery.seats == before.seats and updated.gallery.borders == before.borders
    expect updated.gallery.total_difference() == before.total_difference()
    expect updated.moves.is_empty()
  }
}

test "if no item is settled, an update arranges afresh" (
  sketch: Sketch,
  seed: Int,
  allowance: Few,
) {
  for asked in sketch.unpacked_and_packed() {
    var change = asked.with_past(seed)
    for item in settled_items(change) { change.earlier[item] = none }
    (updated, fresh) = (change.run(allowance).gallery, asked.run())
    expect updated.seats == fresh.seats and updated.borders == fresh.borders
  }
}

test "an updated gallery keeps the rules of a fresh one" (
  sketch: Sketch,
  seed: Int,
  allowance: Few,
) {
  change = sketch.request().with_past(seed)
  (asked, gallery) = (change.asked, change.run(allowance).gallery)
  expect_everyone_seated(asked, gallery)
  expect_plain_borders(asked, gallery)
}

test "the moves are exactly the items that moved" (sketch: Sketch, seed: Int, allowance: Few) {
  change = sketch.request().with_past(seed)
  updated = change.run(allowance)
  expect updated.moves == plain_moves(change, updated.gallery.seats)
}

test "with no allowance, every settled item keeps its cell" (sketch: Sketch, seed: Int) {
  change = sketch.request().with_past(seed)
  seats = change.run().gallery.seats
  expect settled_items(change).all(item => seats[item] == change.earlier[item])
}

test "each move that's allowed can make the gallery smoother" {
  values = [0, 20, 30, 10]
  earlier: List<Cell?> = [at(0, 0), at(1, 0), at(2, 0), none]
  strict = update(numbers(values), row_of(4), earlier)
  expect picture(strict.gallery, values) == "0 20 30 10"
  expect strict.gallery.total_difference() == 50.0 and strict.moves.is_empty()

  one = update(numbers(values), row_of(4), earlier, allowance: 1)
  expect picture(one.gallery, values) == "0 10 30 20" and one.gallery.total_difference() == 40.0
  expect one.moves == [Move { item: 1, from: at(1, 0), to: at(3, 0), is_forced: false }]

  more = update(numbers(values), row_of(4), earlier, allowance: each(2, Int.max_value()))
  expect more.gallery.total_difference() == 30.0 and more.moves.size == 2
}

test "an edited item stays unless there's an allowance, and swaps keep to their reach" {
  values = [0, 20, 10, 30]
  earlier: List<Cell?> = [at(0, 0), at(1, 0), at(2, 0), at(3, 0)]
  (allowance, swap_reach, row) =
    each((0, 1, "0 20 10 30"), (1, 1, "0 20 10 30"), (2, 0, "0 20 10 30"), (2, 1, "0 10 20 30"))
  updated = update(numbers(values), row_of(4), earlier, [], Options { swap_reach }, allowance)
  expect picture(updated.gallery, values) == row
}

test "an allowance only adds swaps that lower the total" (
  sketch: Sketch,
  seed: Int,
  allowance: Few,
) {
  change = sketch.request().with_past(seed)
  (before, after) = (change.run().gallery.seats, change.run(allowance).gallery.seats)
  expect before == after or plain_total(change.asked, after) < plain_total(change.asked, before)
  expect Set.of(before) == Set.of(after)
}

test "the allowance holds, and no useful swap is left that fits it" (
  sketch: Sketch,
  seed: Int,
  reach: Reach,
) {
  change = sketch.request().with_reach(reach).with_past(seed)
  for allowance in 0..=8 { expect_allowance_used_up(change, allowance) }
}

test "a large update keeps to its allowance, and leaves no useful swap that fits" (seed: Int) {
  set_time_limit(120s)
  change = large_request(seed).with_past(seed)
  var rng = random.new(seed)
  expect_allowance_used_up(change, rng.below(change.earlier.size + 1))
}
