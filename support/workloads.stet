// Large jobs, which bench/main.stet times and checks/large.stet checks.

import lookalikes { Cell, Gallery, Grid, Options, Update }
import random

import ./items { random_colors }
import ./timing { Side, timed }

// How the items are spread. All but `even` make many items bid for the same few cells.
pub type Spread = even | clumps | twins | outlier

// Fills a hexagonal grid with items that have `width` features.
pub fn fill_grid(side: Side, width: Size, spread: Spread) -> (Gallery, Duration) {
  var rng = random.new(1)
  families = List.filled_by(5, _ => List.filled_by(width, _ => rng.float()))
  items = List.filled_by(side * side, item => {
    family = families[min(rng.below(5), rng.below(5))]
    family.map(middle => match spread {
      :even => rng.float()
      :clumps => middle + 0.02 * rng.normal()
      :twins => middle
      :outlier => if item == 0 { 1000.0 } else { rng.float() }
    })
  })

  timed(() => lookalikes.arrange(items, Grid.new(:hexagonal, side, side)))
}

// A fresh gallery of some colors, an update of it, and how long each took.
pub data Revision {
  colors: List<List<F64>>,
  before: Gallery,
  arranging: Duration,
  after: Update,
  updating: Duration,
}

// Arranges colors on a square grid with one cell to spare, and then adds one more.
pub fn add_one_color(side: Side, allowance: Size) -> Revision {
  grid = Grid.new(:square, side, side)
  all = random_colors(grid.capacity(), 1)
  colors = all[..all.size - 1]
  (before, arranging) = timed(() => lookalikes.arrange(colors, grid))

  earlier = List.filled_by(all.size, item => before.seats.get(item))
  (after, updating) = timed(() => lookalikes.update(all, grid, earlier, allowance: allowance))
  Revision { colors, before, arranging, after, updating }
}

// Packs colors into three quarters of a hexagonal grid, removes every third, and closes the gaps.
pub fn remove_a_third(side: Side) -> Revision {
  (grid, options) = (Grid.new(:hexagonal, side, side), Options { packed: true })
  colors = random_colors(grid.capacity() * 3 / 4, 1)
  (before, arranging) = timed(() => lookalikes.arrange(colors, grid, [], options))

  kept = List.filled_by(colors.size, item => item).filter(item => item % 3 != 0)
  items = kept.map(item => colors[item])
  earlier: List<Cell?> = kept.map(item => before.seats[item])
  (after, updating) = timed(() => lookalikes.update(items, grid, earlier, [], options, kept.size))
  Revision { colors, before, arranging, after, updating }
}
