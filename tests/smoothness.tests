// Whether similar items end up together in a fresh gallery.

import lookalikes { Gallery, Grid, Options, Pin, Shape, arrange }
import random

import /support/items { numbers, random_items }
import ./helpers/shorthand { at, picture }

test "numbers line up in order, starting from the pinned one" {
  values = [5, 2, 7, 0, 3, 6, 1, 4]
  grid = Grid.new(each(Shape.all), 8, 1)
  gallery =
    arrange(numbers(values), grid, [Pin { item: 3, cell: at(7, 0) }], Options { seed: each(0..4) })
  expect picture(gallery, values) == "7 6 5 4 3 2 1 0"
}

test "a shuffled sheet of points is put back together" {
  var items = List.filled_by(
    48,
    item => List.filled_by(2, axis => F64(if axis == 0 { item % 8 } else { item / 8 })),
  )
  var rng = random.new(1)
  rng.shuffle(edit items)
  gallery = arrange(items, Grid.new(:square, 8, 6), options: Options { seed: each(0..3) })
  expect gallery.borders.size == 82 and gallery.borders.all(border => border.difference == 1.0)
}

test "rooms that are walled off from each other are all used" {
  wall = List.filled_by(3, row => at(2, row))
  gallery = arrange(
    numbers(List.filled_by(12, item => item % 2 * 50)),
    Grid.new(each(Shape.all), 5, 3, wall),
  )
  expect Set.of(gallery.seats).size == 12 and gallery.total_difference() == 0.0
}

// There are nine items in each of four families, which lie along one line.
fn families() -> List<List<F64>> {
  numbers(List.filled_by(36, item => item / 9 * 100 + item % 9))
}

// How many of the cells around a pin don't hold an item of its family.
fn strangers_beside(pin: Pin, gallery: Gallery) -> Int {
  gallery.grid.neighbors(pin.cell)
    .count(cell => gallery.item_at(cell).map(item => item / 9) != pin.item / 9)
}

test "a pinned item's lookalikes gather around it" {
  grid = Grid.new(each(Shape.all), 6, 6)
  pin = Pin { item: 4, cell: each(at(1, 1), at(4, 4)) }
  expect strangers_beside(pin, arrange(families(), grid, [pin], Options { swap_reach: 0 })) == 0

  // This hexagon's row leans away from the corner that the family fills, so
  // swaps may find that it's smoother to give one of them up.
  may_lose_one = grid.shape is :hexagonal and pin.cell == at(1, 1)
  expect strangers_beside(pin, arrange(families(), grid, [pin])) <= Int(may_lose_one)
}

test "most seeds leave no stranger beside a pin, even after swaps" {
  grid = Grid.new(each(Shape.all), 6, 6)
  pin = Pin { item: 4, cell: each(at(1, 1), at(4, 4)) }
  strangers = List.filled_by(300, seed => {
    strangers_beside(pin, arrange(families(), grid, [pin], Options { seed }))
  })

  expect strangers.count(count => count == 0) > strangers.size / 2
}

// The map puts the first and last families in the corners, so this item's family may not follow it.
test "a pin holds even where it goes against the map's order" {
  pin = Pin { item: 13, cell: each(at(1, 1), at(4, 4)) }
  expect arrange(families(), Grid.new(each(Shape.all), 6, 6), [pin]).item_at(pin.cell) == 13
}

// The mean difference between neighbors, leaving out the borders of item 0.
fn roughness_of_the_rest(gallery: Gallery) -> F64 {
  rest = gallery.borders.filter(border => not [border.a, border.b].has(gallery.seats[0]))
  rest.map(border => border.difference).sum() / F64(rest.size)
}

test "one odd item, pinned in a corner, doesn't scramble the rest" {
  var items = random_items(400, 2, 1)
  grid = Grid.new(each(Shape.all), 20, 20)
  usual = roughness_of_the_rest(arrange(items, grid))

  // An item that's very far off also drags the nearest cells' models away from all the others.
  (far, allowed) = each((3.0, 1.2), (1000.0, 1.5))
  items[0] = [far, far]
  gallery = arrange(items, grid, [Pin { item: 0, cell: at(0, 0) }])
  expect roughness_of_the_rest(gallery) < allowed * usual
}

test "an odd item, however far off, leaves the rest about as smooth" (seed: Int) {
  set_time_limit(120s)
  var rng = random.new(seed)
  grid = Grid.new(Shape.all[rng.below(2)], 14 + rng.below(3), 14 + rng.below(3))
  var items = random_items(grid.capacity() - rng.below(2) * 5, 2, seed)
  options = Options { seed, rounds: 5, swap_reach: 1 }
  usual = roughness_of_the_rest(arrange(items, grid, [], options))
  far = F64(10).powi(1 + rng.below(5))
  items[0] = items[0].map(value => (value - 0.5) * far)
  pins = [Pin { item: 0, cell: at(0, 0) }].first_items(rng.below(2))
  expect roughness_of_the_rest(arrange(items, grid, pins, options)) < 2.5 * usual
}
