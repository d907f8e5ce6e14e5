// Which free cells an update's newcomers take, alone and in batches.

import lookalikes { Cell, Gallery, Grid, Move, Options, Pin, Shape, arrange, update }

import /support/items { numbers, pins_at, random_colors, random_items }
import ./helpers/plain { plain_cell_for_last }
import ./helpers/requests { Change, Level, Request, Sketch }
import ./helpers/shorthand { at, picture, row_of }

test "a newcomer sits beside its lookalike, and not in a lonely cell" {
  values = [0, 10, 100, 90]
  updated = update(numbers(values), row_of(7), [at(0, 0), at(1, 0), at(6, 0), none])
  expect picture(updated.gallery, values) == "0 10 . . . 90 100"
  expect updated.gallery.total_difference() == 20.0 and updated.moves.is_empty()
}

test "an item that loses its cell to a pin takes the first of two equal cells" {
  pins = [Pin { item: 0, cell: at(1, 0) }]
  updated = update(numbers([0, 10, 20]), row_of(5), [at(0, 0), at(1, 0), at(2, 0)], pins)
  expect picture(updated.gallery, [0, 10, 20]) == "10 0 20 . ."
  expect updated.gallery.total_difference() == 30.0
  expect updated.moves == [
    Move { item: 0, from: at(0, 0), to: at(1, 0), is_forced: true },
    Move { item: 1, from: at(1, 0), to: at(0, 0), is_forced: true },
  ]
}

test "an item from outside the grid goes where its neighbors differ least on average" {
  earlier: List<Cell?> = [at(0, 0), at(1, 0), at(2, 0), at(7, 7)]
  updated = update(numbers([0, 50, 100, 55]), Grid.new(:hexagonal, 3, 2), earlier)
  expect picture(updated.gallery, [0, 50, 100, 55]) == "0 50 100 . 55 ."
  expect updated.gallery.total_difference() == 150.0
  expect updated.moves == [Move { item: 3, from: at(7, 7), to: at(1, 1), is_forced: true }]
}

test "if no free cell has a neighboring item, a newcomer takes the first" {
  grid = Grid.new(:square, 5, 1, blocked: [at(0, 0), at(3, 0)])
  expect picture(update(numbers([1, 2]), grid, [at(4, 0), none]).gallery, [1, 2]) == ". 2 . . 1"
}

test "averages that only differ by rounding are a tie" {
  // The newcomer is 0. Each free cell's neighbors differ from it by `far` tenths on average.
  far = each(2..30)
  items = [far - 1, far + 1, far, far, 0].map(tenths => List.filled(1, F64(tenths) / 10.0))
  (a, b) = each((0, 3), (3, 0))
  earlier: List<Cell?> = [at(a, 0), at(a + 2, 0), at(b, 0), at(b + 2, 0), none]
  expect update(items, row_of(6), earlier).gallery.seats[4] == at(1, 0)
}

test "a lone newcomer takes the cell that the plain model gives" (
  sketch: Sketch,
  x: Level,
  y: Level,
) {
  // The sketch's items stay in the cells that it lists them in, and a spare cell is added.
  roomy = Sketch { ..sketch, plans: sketch.plans.first_items(22) + [:loose(y, x), :empty] }
  var asked = roomy.request(), seats = List<Cell>()
  for index, plan in roomy.plans {
    if plan is :loose(_, _) | :pinned(_, _) { seats.push(asked.grid.cells()[index]) }
  }

  asked.items.push([F64(x), F64(y)])
  var earlier: List<Cell?> = seats.map(cell => cell)
  earlier.push(none)
  expect Change { asked, earlier }.run().gallery.seats.last() == plain_cell_for_last(asked, seats)
}

test "several newcomers each join their own family, however many there are" {
  values = [0, 100, 99, 1, 98, 2].first_items(each(4, 5, 6))
  var earlier: List<Cell?> = [at(0, 0), at(7, 0)]
  earlier.grow_to(values.size, none)
  seats = update(numbers(values), row_of(8), earlier).gallery.seats
  for item, value in values { expect (seats[item].column < 4) == (value < 50) }
}

fn mean_difference(gallery: Gallery) -> F64 {
  gallery.total_difference() / F64(gallery.borders.size)
}

test "adding few colors or many moves none, and is nearly as smooth as arranging afresh" {
  set_time_limit(120s)
  (grid, kept) = (Grid.new(each(Shape.all), 16, 16), each(200, 20))
  var updated_sum = 0.0, fresh_sum = 0.0
  for seed in 0..10 {
    colors = random_colors(220, seed)
    before = arrange(colors[..kept], grid).seats
    updated = update(colors, grid, List.filled_by(220, item => before.get(item)))
    expect updated.gallery.seats[..kept] == before and updated.moves.is_empty()
    updated_sum += mean_difference(updated.gallery)
    fresh_sum += mean_difference(arrange(colors, grid))
  }

  expect updated_sum <= 1.2 * fresh_sum
}

test "with a cell to spare, nothing is trained unless the newcomers outnumber the settled items" {
  earlier: List<Cell?> = [at(0, 0), at(5, 0), none, none, none]
  (values, pins) = ([0, 100, 99, 1, 50], [Pin { item: 4, cell: at(3, 0) }])
  updated = update(numbers(values), row_of(6), earlier, pins, Options { rounds: Int.max_value() })
  expect picture(updated.gallery, values) == "0 1 . 50 99 100"
}

test "nothing is trained for a lone newcomer, or for one to each hundred settled items" {
  (settled, new) = each((1, 1), (100, 1), (200, 2), (700, 7))
  (packed, spare) = each((false, 0), (true, 0), (true, 5))
  earlier: List<Cell?> =
    List.filled_by(settled + new, item => if item < settled { at(item, 0) } else { none })
  endless = Options { rounds: Int.max_value(), packed }
  updated =
    update(random_items(earlier.size, 3, 1), row_of(earlier.size + spare), earlier, [], endless)
  expect updated.moves.is_empty()
}

test "a small batch trades cells at any distance, even with a swap reach of 0" {
  var values = List.filled_by(202, item => item)
  var earlier: List<Cell?> = List.filled_by(202, item => at(item, 0))
  (values[10], earlier[10]) = (20, none)
  (values[150], earlier[150]) = (-5, none)
  updated = update(numbers(values), row_of(202), earlier, [], Options { swap_reach: 0 })
  expect updated.gallery.seats[10] == at(150, 0) and updated.gallery.seats[150] == at(10, 0)
  expect updated.moves.is_empty() and updated.gallery.total_difference() == 487.0
}

// The totals of an update that adds the last `new` items, and of arranging them all with the others
// pinned. The newcomers either replace items all over the gallery, or come after its last one.
fn Request.batch_totals(self, new: Size, is_scattered: Bool) -> (F64, F64) {
  settled = @items.size - new
  replaced = random_items(if is_scattered { new } else { 0 }, @items[0].size, -1)
  seats = copy arrange(@items[..settled] + replaced, @grid, [], @packed().options).seats[..settled]
  updated =
    Change { asked: self, earlier: List.filled_by(@items.size, item => seats.get(item)) }.run()
  pins = pins_at(seats)
  (updated.gallery.total_difference(), Request { ..self, pins }.run().total_difference())
}

// A gallery now and then has a rough patch by chance, so this judges a few draws together.
test "a batch of any size that fills its cells is about as smooth as arranging around pins" {
  set_time_limit(120s)
  (new, is_scattered) = (each(2, 6, 40, 300), each(false, true))
  (shape, columns, width) = each((Shape.square, 1, 1), (Shape.hexagonal, 18, 3))
  var updated_sum = 0.0, pinned_sum = 0.0
  for seed in 0..3 {
    // Unless the update is packed, the grid has no cell to spare.
    options = Options { seed, rounds: 10, packed: seed > 0 }
    grid = Grid.new(shape, columns, 612 / columns + seed)
    asked = Request { items: random_items(612, width, seed), grid, pins: [], options }
    (updated, pinned) = asked.batch_totals(new, is_scattered)
    (updated_sum, pinned_sum) = (updated_sum + updated, pinned_sum + pinned)
  }

  expect updated_sum <= 1.1 * pinned_sum
}
