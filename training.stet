// Trains a self-organizing map: each cell has a model vector, and each example in turn pulls the
// cell that matches it best, and the cells around that one, toward itself.

import random

import ./features { Features, squared_distance }
import ./grid { Cell, Grid }
import ./request { Pin }

// Pulls start wide and strong, which settles the overall order, and end narrow and gentle, which
// fits the details. A radius is the standard deviation of the pull's bell curve, in cells.
const first_strength = 0.5
const last_strength = 0.05
const last_radius = 0.6

// Cells that are more than this many radii away, across or down, aren't pulled.
const cutoff = 2.5

// One example among thousands would hardly bend the map, and a pinned item would end up among
// strangers. So a pinned item gets an extra turn after every few examples.
const examples_per_pin_turn = 8

// A model vector for each cell, one after another, in the features' scale.
internal type Models { width: Size, values: List<F64> }

internal fn Models.vector(self, index: Int) -> [F64] { @values[index * @width..][..@width] }

// Shows the map every item once in each round, in a new order each time.
internal fn train(features: Features, grid: Grid, pins: [Pin], rounds: Int, seed: Int) -> Models {
  var models = Models {
    width: features.width,
    values: List.filled(grid.open.size * features.width, 0.0),
  }

  var rng = random.new(seed), order = List.filled_by(features.count, item => item)
  pinned_cells = Map.of(pins, pin => (pin.item, pin.cell))
  pinned_items = order.filter(item => pinned_cells.has(item))
  first_radius = F64(max(grid.columns, grid.rows)) / 2.0 + last_radius

  var turn = 0
  for _ in 0..rounds {
    rng.shuffle(edit order)
    for item in order {
      progress = F64(turn) / (F64(rounds) * F64(order.size))
      pull = Pull {
        strength: decay(first_strength, last_strength, progress),
        radius: decay(first_radius, last_radius, progress),
      }

      example = features.vector(item)
      winner = pinned_cells.get(item) else models.best_match(grid, example)
      models.pull(grid, winner, example, pull)
      turn += 1
      if turn % examples_per_pin_turn == 0 and rng.choice(pinned_items) is some(pinned) {
        models.pull(grid, pinned_cells[pinned], features.vector(pinned), pull)
      }
    }
  }

  models
}

data Pull { strength: F64, radius: F64 }

fn decay(first: F64, last: F64, progress: F64) -> F64 { first * (last / first).pow(progress) }

// The open cell whose model is nearest to the example, or the first of them if there's a tie.
fn Models.best_match(self, grid: Grid, example: [F64]) -> Cell {
  var best = -1, least = F64.infinity()
  for index, is_open in grid.open {
    distance = squared_distance(@vector(index), example)
    if distance < least and is_open { (best, least) = (index, distance) }
  }

  grid.cell_at(best)
}

fn Models.pull(edit self, grid: Grid, winner: Cell, example: [F64], pull: Pull) {
  reach = (cutoff * pull.radius).round().to_int() else panic("a radius is at most a grid's width")
  center = grid.center(winner)
  for row in max(winner.row - reach, 0)..min(winner.row + reach + 1, grid.rows) {
    for column in max(winner.column - reach, 0)..min(winner.column + reach + 1, grid.columns) {
      cell = Cell { column, row }
      point = grid.center(cell)
      weight = pull.strength * bell(point.x - center.x, pull.radius)
        * bell(point.y - center.y, pull.radius)
      start = grid.index_of(cell) * @width
      for feature, target in example {
        @values[start + feature] += weight * (target - @values[start + feature])
      }
    }
  }
}

fn bell(offset: F64, radius: F64) -> F64 { (-offset * offset / (2.0 * radius * radius)).exp() }
