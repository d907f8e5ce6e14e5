import random

import ./grid { Cell }
import ./training { train }

test "a crowd nudges its neighbors along, and nobody is sent to the far end" {
  // Served in turn, the last 0 would find only the cell beyond the 9s.
  levels = [0, 0, 3, 6, 9, 9, 0]
  grid = Grid.new(:square, 7, 1)
  features = Features.of(levels.map(level => List.filled(1, F64(level))))
  seating = seat_items(features, grid, [], train(features, grid, [], 20, each(0..4)))
  row = seating.occupants.filter_map(item => levels[try item])
  expect row == [0, 0, 0, 3, 6, 9, 9] or row == [9, 9, 6, 3, 0, 0, 0]
}

test "items that the bidding leaves over get the free cells, and nobody else moves" {
  grid = Grid.new(:square, 6, 1, blocked: [Cell { column: 0, row: 0 }])
  pins = [Pin { item: 3, cell: Cell { column: 2, row: 0 } }]
  var seating = seat_pins(4, grid, pins)
  _ = seating.seat(1, 3)
  seat_the_rest(edit seating, grid, pins)
  expect seating.seats == [1, 3, 4, 2]
}

// The slowest auctions have models that are mostly the same, so that the increment starts at its
// least, and a crowd that has to be priced out of them.
test "a price war ends by itself, before the rounds run out" (seed: Int) {
  var rng = random.new(seed)
  (count, width) = (4 + rng.below(30), 1 + rng.below(40))
  (wanted, bidders) = (1 + rng.below(count), 1 + rng.below(count))
  features = Features.of(
    List.filled_by(count, item => List.filled(width, if item < bidders { -0.99 } else { 0.99 }))
  )
  models = Models.of(
    List.filled_by(count, cell => List.filled(width, if cell < wanted { -1.0 } else { 1.0 })),
    width,
  )
  seating = hold_auction(features, Grid.new(:square, count, 1), [], models)
  expect seating.seats.all(seat => seat is not none)
}

test "the increment passes any distance with a round to spare" {
  // Each feature adds at most 4 to a squared distance, and a list holds at most 2^48 of them.
  expect least_increment * increment_growth.powi(most_rounds - 1) > 4.0 * F64(1 << 48)
}

// Numbers that rise by 1 at first, and then by steps of very different sizes.
fn uneven_ramp(edit rng: random.Rng, count: Int) -> List<F64> {
  var ramp: List<F64> = [0.0, 1.0]
  while ramp.size < count { ramp.push(ramp[ramp.size - 1] + F64(10).powi(rng.below(5))) }
  ramp
}

// With one feature, the seating that's closest to the models is the one that's in their order.
test "items are seated in the models' order, however unevenly both are spread" (seed: Int) {
  var rng = random.new(seed)
  count = 2 + rng.below(40)
  var levels = uneven_ramp(edit rng, count)
  rng.shuffle(edit levels)
  features = Features.of(levels.map(level => List.filled(1, level)))
  ramp = uneven_ramp(edit rng, count)
  models = Models.of(ramp.map(level => List.filled(1, level / ramp[count - 1])), 1)
  seating = seat_items(features, Grid.new(:square, count, 1), [], models)
  expect seating.occupants.filter_map(item => levels[try item]).is_sorted()
}
