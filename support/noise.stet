// Compares galleries of identical items with galleries of nearly identical ones. One gallery is
// rough or smooth partly by chance, so many are judged together.

import lookalikes { Gallery, Grid, Options }
import random

import ./items { pins_at }

const noise = 1e-3
const most_ratio = 1.2

pub type NoiseComparison { identical_sum: F64 = 0.0, noisy_sum: F64 = 0.0 }

pub fn NoiseComparison.new() -> NoiseComparison { NoiseComparison {} }

// Arranges the items as they are and with noise added, and returns the first of those galleries.
pub fn NoiseComparison.add(
  edit self,
  items: [List<F64>],
  grid: Grid,
  options: Options,
  edit rng: random.Rng,
) -> Gallery {
  gallery = lookalikes.arrange(items, grid, [], options)
  @identical_sum += gallery.total_difference()

  // The noise only chooses the seats. The total is that of the items without it.
  noisy = items.map(item => item.map(value => value + noise * rng.float()))
  pins = pins_at(lookalikes.arrange(noisy, grid, [], options).seats)
  @noisy_sum += lookalikes.arrange(items, grid, pins, Options { rounds: 1 }).total_difference()
  gallery
}

// How many times as rough the identical items were.
pub fn NoiseComparison.ratio(self) -> F64 { @identical_sum / @noisy_sum }

pub fn NoiseComparison.is_about_as_smooth(self) -> Bool { @ratio() <= most_ratio }
