// Arranges five star ratings on grids with more or fewer cells to spare, and checks their mean
// totals. Each limit is about 1.2 times what nearly identical items give.

import lookalikes { Grid, Options }

const seeds = 32

// Item i has the one feature i mod 5.
data Case { count: Size, grid: Grid, most: F64 }

fn main() -> u8 {
  cases = [
    Case { count: 675, grid: Grid.new(:square, 30, 30), most: 24.0 },
    Case { count: 676, grid: Grid.new(:square, 30, 30), most: 24.0 },
    Case { count: 765, grid: Grid.new(:square, 30, 30), most: 48.0 },
    Case { count: 855, grid: Grid.new(:square, 30, 30), most: 97.0 },
    Case { count: 900, grid: Grid.new(:square, 30, 30), most: 178.0 },
    Case { count: 676, grid: Grid.new(:hexagonal, 30, 30), most: 47.0 },
    Case { count: 720, grid: Grid.new(:hexagonal, 30, 30), most: 62.0 },
    Case { count: 304, grid: Grid.new(:square, 20, 20), most: 19.0 },
    Case { count: 1900, grid: Grid.new(:square, 50, 50), most: 70.0 },
    Case { count: 384, grid: Grid.new(:square, 12, 40), most: 28.0 },
    Case { count: 432, grid: Grid.new(:square, 12, 40), most: 48.0 },
  ]

  var status: u8 = 0
  for Case { count, grid, most } in cases {
    items = List.filled_by(count, item => List.filled(1, F64(item % 5)))
    totals = List.filled_by(seeds, seed => {
      lookalikes.arrange(items, grid, [], Options { seed }).total_difference()
    })

    mean = totals.sum() / F64(seeds)
    place = "{grid.columns} by {grid.rows}, {grid.shape.name}"
    Console.print("{count} on {place}: {mean.to_fixed(1)}, and {most} is allowed")
    if mean > most { status = 1 }
  }

  status
}
