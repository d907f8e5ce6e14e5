// Lists in which many items are the same.

import lookalikes { Border, Gallery, Grid, Options, Shape, arrange, update }
import random

import /support/items { numbers, random_items, ratings }
import /support/noise { NoiseComparison }
import ./helpers/expectations { expect_plain_borders }
import ./helpers/plain { plain_total }
import ./helpers/requests { Request }

test "identical items, which all want one cell, each get their own" {
  gallery = arrange(List.filled(30, List.filled(each(0, 2), 1.0)), Grid.new(each(Shape.all), 6, 5))
  expect Set.of(gallery.seats).size == 30
}

test "three kinds of identical items keep apart when there's room" {
  items = numbers(List.filled_by(384, item => item % 3))
  gallery = arrange(items, Grid.new(:square, 24, 24), options: Options { seed: each(0..3) })
  expect gallery.total_difference() == 0.0
}

// A gallery now and then has a rough patch by chance, so this judges a fixed dozen together.
test "however often items repeat, their neighbors are their own kind when there's room" {
  set_time_limit(120s)
  var borders = List<Border>()
  for seed in 0..12 {
    var rng = random.new(seed)
    grid = Grid.new(Shape.all[rng.below(2)], 24 + rng.below(9), 24 + rng.below(9))
    kinds = random_items(2 + rng.below(5), 1 + rng.below(4), seed)
    items = List.filled_by(grid.capacity() * 2 / 3, _ => kinds[rng.below(kinds.size)])
    borders.extend(arrange(items, grid, options: Options { seed }).borders)
  }

  between_kinds = borders.count(border => border.difference > 0.0)
  expect between_kinds < borders.size / 500
}

test "five kinds of identical items make five runs in a row, which an update leaves alone" {
  (items, grid, options) =
    (ratings(300, 5), Grid.new(:square, 300, 1), Options { seed: each(0..8) })
  gallery = arrange(items, grid, [], options)
  row = grid.cells().filter_map(cell => gallery.item_at(cell)).map(item => item % 5)
  expect row.is_sorted() or row.reversed().is_sorted()
  expect gallery.borders.map(border => border.difference)
    == List.filled(4, 1.0) + List.filled(295, 0.0)
  expect gallery.total_difference() == 4.0

  updated = update(items, grid, gallery.seats.map(cell => cell), [], options, allowance: 300)
  expect updated.gallery.seats == gallery.seats and updated.gallery.borders == gallery.borders
  expect updated.moves.is_empty()
}

// How many of the ratings are outside the largest patch of their kind.
fn strays(gallery: Gallery, kinds: Int) -> Int {
  var seen = Set<Int>(), largest = List.filled(kinds, 0)
  for first in 0..gallery.seats.size {
    var waiting: List<Int> = [first], size = 0
    while waiting.pop() is some(item) {
      if item % kinds != first % kinds or seen.has(item) { continue }
      seen.add(item)
      size += 1
      around = gallery.grid.neighbors(gallery.seats[item])
      waiting.append(around.filter_map(cell => gallery.item_at(cell)))
    }

    largest[first % kinds] = max(largest[first % kinds], size)
  }

  gallery.seats.size - largest.sum()
}

test "each rating stays in one patch when a fifth of the cells are spare" {
  set_time_limit(120s)
  galleries = List.filled_by(32, seed => {
    arrange(ratings(720, 5), Grid.new(:square, 30, 30), [], Options { seed })
  })

  expect galleries.sum(gallery => strays(gallery, 5)) <= 32 * 720 * 4 / 100
  expect galleries.map(gallery => gallery.total_difference()).sum() / 32.0 <= 35.0
}

// Some kinds are far commoner than others, and they're unevenly spread. A kind's items may differ
// in their last bits, as 0.3 and 0.1 + 0.2 do.
fn repeated_items(edit rng: random.Rng, count: Int, width: Int) -> List<List<F64>> {
  kinds = random_items(2 + rng.below(5), width, rng.below(1000))
  last_bits = [0.0, 1e-15][rng.below(2)]
  List.filled_by(count, _ => {
    kinds[min(rng.below(kinds.size), rng.below(kinds.size))].map(x => x + last_bits * rng.float())
  })
}

test "a row of repeated numbers comes back in order" (seed: Int) {
  set_time_limit(120s)
  var rng = random.new(seed)
  items = repeated_items(edit rng, 200 + rng.below(100), 1)
  gallery = arrange(items, Grid.new(:square, items.size, 1), [], Options { seed })
  values = items.map(item => item[0]).sorted_by(value => value)
  expect gallery.total_difference() < values[values.size - 1] - values[0] + 1e-9
}

test "a row of ratings comes back in order, though one item is far off" {
  set_time_limit(120s)
  var items = ratings(300, 5)
  items[0] = [each(999.0, 99_999.0, 299_999.0, 999_999.0)]
  grid = Grid.new(:square, 300, 1)
  gallery = arrange(items, grid, [], Options { seed: each(0..4) })
  row = grid.cells().filter_map(cell => gallery.item_at(cell)).map(item => items[item][0])
  rest = row.filter(value => value < 5.0)
  expect rest.is_sorted() or rest.reversed().is_sorted()
}

// test/twins.sh makes the same comparison on wider grids, from half full to full.
test "identical items are grouped about as well as nearly identical ones" {
  set_time_limit(120s)
  (shape, packed, width) =
    each((Shape.square, false, 1), (Shape.hexagonal, true, 1), (Shape.square, true, 3))
  var comparison = NoiseComparison.new()
  for seed in 0..12 {
    var rng = random.new(seed)
    (columns, options) = (2 + rng.below(3), Options { seed, packed })
    grid = Grid.new(shape, columns, 600 / columns + 20 * Int(packed))
    asked = Request { items: repeated_items(edit rng, 600, width), grid, pins: [], options }
    gallery = comparison.add(asked.items, grid, options, edit rng)
    expect_plain_borders(asked, gallery)
    expect (gallery.total_difference() - plain_total(asked, gallery.seats)).abs() < 1e-9
  }

  expect comparison.is_about_as_smooth()
}
