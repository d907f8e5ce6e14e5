// Checks that identical items are grouped about as well as nearly identical ones, on grids from
// half full to full. tests/identical.tests makes the same comparison on a few narrow grids.

import lookalikes { Grid, Options, Shape }
import random

import /support/noise { NoiseComparison }

const draws = 48

// Ratings are 0, 1, 2 and so on, and a palette's colors have three features from 0 to 1.
type Family = ratings | palette

fn main() -> u8 {
  var status: u8 = 0
  for family in Family.all {
    for percent in 50..=100 by 5 {
      var comparison = NoiseComparison.new()
      for seed in 0..draws {
        var rng = random.new(seed)
        grid = Grid.new(Shape.all[rng.below(2)], 14 + rng.below(9), 18 + rng.below(5))
        items = draw_items(family, grid.capacity() * percent / 100, edit rng)
        _ = comparison.add(items, grid, Options { seed }, edit rng)
      }

      ratio = comparison.ratio()
      Console.print("{family.name}, {percent}% full: {ratio.to_fixed(2)} times as rough")
      if not comparison.is_about_as_smooth() { status = 1 }
    }
  }

  status
}

fn draw_items(family: Family, count: Int, edit rng: random.Rng) -> List<List<F64>> {
  kinds = match family {
    :ratings => List.filled_by(3 + rng.below(6), rating => List.filled(1, F64(rating)))
    :palette => List.filled_by(4 + rng.below(20), _ => List.filled_by(3, _ => rng.float()))
  }

  List.filled_by(count, _ => kinds[rng.below(kinds.size)])
}
