import random

import ./features { Features }
import ./support/items { numbers }

// Seats the items in a row as they're given, and returns their order after swaps.
fn order_after_swaps(items: [List<F64>], reach: Size, pinned: [Int]) -> List<Int> {
  features = Features.of(items)
  var seating = Seating.new(items.size, items.size)
  for item in 0..items.size { seating.seat(item, item) }
  pins = pinned.map(item => Pin { item, cell: Cell { column: item, row: 0 } })
  grid = Grid.new(:square, items.size, 1)
  improve(edit seating, Site.new(features, grid), pins, reach)
  seating.occupants.filter_map(item => item)
}

// The row of levels after swaps.
fn improved(levels: [Int], reach: Size, pinned: [Int] = []) -> List<Int> {
  order_after_swaps(numbers(levels), reach, pinned).map(item => levels[item])
}

test "two items that are out of order change places" {
  expect improved([0, 2, 1, 3], 1) == [0, 1, 2, 3]

  // With no limit on reach, the two ends are tried first, and swapping them is just as good.
  expect improved([0, 2, 1, 3], 1 << 56) == [3, 2, 1, 0]
}

test "a swap that leaves the total as it was isn't kept" {
  expect improved([0, 1], 1) == [0, 1]
  expect improved([0, 1, 1], 2) == [0, 1, 1]
}

test "a pinned item stays, however badly it fits" {
  expect improved([0, 9, 0, 0], 3, pinned: [1]) == [0, 9, 0, 0]
}

test "only items within reach are swapped" {
  expect improved([0, 9, 0, 9, 0, 9], 2, pinned: [0, 2, 3, 5]) == [0, 9, 0, 9, 0, 9]
  expect improved([0, 9, 0, 9, 0, 9], 3, pinned: [0, 2, 3, 5]) == [0, 0, 0, 9, 9, 9]
}

test "a swap is kept as soon as it gains more than rounding could explain" {
  // The last level makes a step 1 long, so these swaps gain 24 and 26 steps.
  far = 1 << 40
  expect improved([0, 24, 12, 36, far], 1, pinned: [0, 3, 4]) == [0, 24, 12, 36, far]
  expect improved([0, 26, 13, 39, far], 1, pinned: [0, 3, 4]) == [0, 13, 26, 39, far]
}

// Seats four items in a row, with the ends pinned, and says whether the middle two change places.
// Each item has one level in all of its features.
fn middle_is_swapped(levels: [F64; 4], width: Size) -> Bool {
  order_after_swaps(levels.map(level => List.filled(width, level)), 1, pinned: [0, 3])[1] != 1
}

test "a swap that gains nothing isn't kept, even with a feature for each pixel of a large icon" {
  expect not middle_is_swapped([0.0, 0.9, 0.7, 0.1], 512 * 512)
}

test "at any number of features, a tie isn't swapped and a small real gain is" {
  set_time_limit(120s)
  width = 1 << each(0, 4, 8, 12, 16, 18, 19)
  var rng = random.new(each(0..8))
  (left, right) = (rng.float() * 0.1, rng.float() * 0.1)
  (a, b) = (0.5 + rng.float() * 0.4, 0.5 + rng.float() * 0.4)

  // With both ends below both of the middle items, either order has exactly the same total.
  expect not middle_is_swapped([left, a, b, right], width)
  expect not middle_is_swapped([left, b, a, right], width)
  expect middle_is_swapped([left, a + 1e-9, a, 1.0], width)
}
