// Checks that identical items are grouped about as well as nearly identical ones, on grids from
// half full to full. A gallery is rough or smooth partly by chance, so many are judged together.

import lookalikes { Gallery, Grid, Options, Shape }
import random

const draws = 48
const noise = 1e-3

// Ratings are 0, 1, 2 and so on, and a palette's colors have three features from 0 to 1.
type Family = ratings | palette

fn main() -> u8 {
  var status: u8 = 0
  for family in Family.all {
    for percent in 50..=100 by 5 {
      var identical_sum = 0.0, noisy_sum = 0.0
      for seed in 0..draws {
        var rng = random.new(seed)
        grid = Grid.new(Shape.all[rng.below(2)], 14 + rng.below(9), 18 + rng.below(5))
        items = draw_items(family, grid.capacity() * percent / 100, edit rng)
        noisy = items.map(item => item.map(value => value + noise * rng.float()))
        identical_sum += lookalikes.arrange(items, grid, [], Options { seed }).total_difference()
        noisy_sum += total_among(items, lookalikes.arrange(noisy, grid, [], Options { seed }))
      }

      ratio = identical_sum / noisy_sum
      Console.print("{family.name}, {percent}% full: {ratio.to_fixed(2)} times as rough")
      if not ratio <= 1.2 { status = 1 }
    }
  }

  status
}

fn draw_items(family: Family, count: Int, edit rng: random.Rng) -> List<List<F64>> {
  kinds = match family {
    :ratings => List.filled_by(3 + rng.below(6), rating => List.filled(1, F64(rating)))
    :palette => List.filled_by(4 + rng.below(20), _ => List.filled_by(3, _ => rng.float()))
  }

  List.filled_by(count, _ => kinds[rng.below(kinds.size)])
}

// The total that these items would have in the gallery's seats.
fn total_among(items: [List<F64>], gallery: Gallery) -> F64 {
  pins = List.filled_by(items.size, item => lookalikes.Pin { item, cell: gallery.seats[item] })
  lookalikes.arrange(items, gallery.grid, pins, Options { rounds: 1 }).total_difference()
}
