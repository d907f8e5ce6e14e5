// Trains a self-organizing map: each cell has a model vector, and each example in turn pulls the
// cell that matches it best, and the cells around that one, toward itself.

import random

import ./blur { blur_spans, blurred }
import ./features { Features }
import ./grid { Cell, Grid }
import ./models { Models }
import ./request { Pin, pins_can_hold }

// Pulls start wide and strong, which settles the overall order, and end narrow and gentle, which
// fits the details. A radius is the standard deviation of the pull's bell curve, in cells.
const first_strength = 0.5
const last_strength = 0.05
const last_radius = 0.6

// Cells that are more than this many radii away, across or down, aren't pulled.
const cutoff = 2.5

// One example among thousands would hardly bend the map, and a pinned item would end up among
// strangers. So the pinned items share some extra turns, whose pull stays wide enough to bring the
// cells next to them along.
const examples_per_pin_turn = 2
const least_pin_radius = 1.0

// Shows the map every item once in each round, in a new order each time.
internal fn train(features: Features, grid: Grid, pins: [Pin], rounds: Int, seed: Int) -> Models {
  proved require features.count == 0 or grid.open.size > 0
  proved require pins_can_hold(features.count, grid, pins)
  claim result.count == grid.open.size and result.width == features.width
  claim never panics
  claim terminates

  var models = Models.new(grid.open.size, features.width)
  handicaps = handicaps_of(grid)
  spans = blur_spans(features)
  var rng = random.new(seed), order = List.filled_by(features.count, item => item)
  pinned_cells = Map.of(pins, pin => (pin.item, pin.cell))
  pinned_items = order.filter(item => pinned_cells.has(item))
  first_radius = F64(max(grid.columns, grid.rows)) / 2.0 + last_radius

  for round in 0..rounds {
    invariant every item in order { 0 <= item < features.count }

    rng.shuffle(edit order)
    for at, item in order {
      turn = i128(round) * i128(order.size) + i128(at)
      progress = F64(turn) / (F64(rounds) * F64(order.size))
      pull = Pull {
        strength: decay(first_strength, last_strength, progress),
        radius: decay(first_radius, last_radius, progress),
      }

      example = blurred(features.vector(item), spans[item], edit rng)
      winner = pinned_cells.get(item) else grid.cell_at(models.best_match(example, handicaps))
      pull.apply(edit models, grid, winner, example)
      if (turn + 1) % examples_per_pin_turn == 0 and rng.choice(pinned_items) is some(pinned) {
        wide = Pull { ..pull, radius: max(pull.radius, least_pin_radius) }
        wide.apply(edit models, grid, pinned_cells[pinned], features.vector(pinned))
      }
    }
  }

  models
}

// Keeps a blocked cell from being anyone's best match.
fn handicaps_of(grid: Grid) -> List<F64> {
  grid.open.map(is_open => if is_open { 0.0 } else { F64.infinity() })
}

data Pull { strength: F64, radius: F64 }

fn decay(first: F64, last: F64, progress: F64) -> F64 { first * (last / first).pow(progress) }

// The bell curve is a curve across times a curve down, so the rows share their weights across. Odd
// rows may be shifted, so they have their own.
fn Pull.apply(self, edit models: Models, grid: Grid, winner: Cell, example: [F64]) {
  proved require grid.has(winner)
    and models.count == grid.open.size
    and example.size == models.width
  claim models.count == old models.count and models.width == old models.width
  claim never panics

  // A pull that's as wide as the grid already reaches every cell.
  reach = (cutoff * @radius).round().to_int_clamped(0, max(grid.columns, grid.rows))
  (left, right) = (max(winner.column - reach, 0), min(winner.column + reach + 1, grid.columns))
  center = grid.center(winner)
  across = List.filled_by(2, row => List.filled_by(right - left, at => {
    @bell(grid.center(Cell { column: left + at, row }).x - center.x)
  }))

  for row in max(winner.row - reach, 0)..min(winner.row + reach + 1, grid.rows) {
    first = Cell { column: left, row }
    down = @bell(grid.center(first).y - center.y)
    models.pull_row(grid.index_of(first), across[row % 2], @strength * down, example)
  }
}

fn Pull.bell(self, offset: F64) -> F64 { (-offset * offset / (2.0 * @radius * @radius)).exp() }
