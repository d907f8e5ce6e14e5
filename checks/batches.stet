// Adds large batches of newcomers to a sheet of points and to random colors, and checks that the
// galleries are smooth and that nothing moves.

import lookalikes { Grid, Options }
import random

import /support/items { pins_at, random_colors }

fn main() -> u8 {
  var passed = true
  for settled in [800, 1000, 1200, 1400] {
    for packed in [false, true] {
      if not completes_sheet(settled, packed) { passed = false }
    }
  }

  for settled in [1250, 1500, 2000, 2400] {
    if not adds_colors(settled) { passed = false }
  }

  if passed { 0 } else { 1 }
}

// The items are the grid's own points, so each border of the right answer has a difference of 1.
fn completes_sheet(settled: Size, packed: Bool) -> Bool {
  grid = Grid.new(:square, 40, 40)
  var cells = grid.cells(), rng = random.new(1)
  if settled == 800 { cells[settled..].reverse() } else { rng.shuffle(edit cells[settled..]) }
  items: List<List<F64>> = cells.map(cell => [F64(cell.column), F64(cell.row)])
  earlier = List.filled_by(cells.size, item => cells[..settled].get(item))
  updated = lookalikes.update(items, grid, earlier, [], Options { packed })
  total = updated.gallery.total_difference()
  Console.print("a sheet with {settled} settled: total {total.to_fixed(0)}")
  total <= 1.05 * 3120.0 and updated.moves.is_empty()
}

// Compares ten updates with arranging all the colors while the settled ones are pinned.
fn adds_colors(settled: Size) -> Bool {
  (grid, options) = (Grid.new(:square, 50, 50), Options { packed: true })
  var updated_sum = 0.0, pinned_sum = 0.0
  for draw in 0..10 {
    colors = random_colors(2500, draw)
    seats = lookalikes.arrange(colors[..settled], grid, [], options).seats
    earlier = List.filled_by(colors.size, item => seats.get(item))
    updated = lookalikes.update(colors, grid, earlier, [], options)
    if not updated.moves.is_empty() { return false }
    updated_sum += updated.gallery.total_difference()
    pinned_sum += lookalikes.arrange(colors, grid, pins_at(seats)).total_difference()
  }

  Console.print("colors with {settled} settled: {(updated_sum / pinned_sum).to_fixed(2)} of pinned")
  updated_sum <= 1.1 * pinned_sum
}
