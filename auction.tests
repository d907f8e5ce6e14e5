import random

import ./grid { Cell }
import ./training { train }

test "a crowd nudges its neighbors along, and nobody is sent to the far end" {
  // Served in turn, the last 0 would find only the cell beyond the 9s.
  levels = [0, 0, 3, 6, 9, 9, 0]
  grid = Grid.new(:square, 7, 1)
  features = Features.of(levels.map(level => List.filled(1, F64(level))))
  seating = seat_items(features, grid, [], train(features, grid, [], 20, each(0..4)))
  row = seating.occupants.filter_map(item => levels[try item])
  expect row == [0, 0, 0, 3, 6, 9, 9] or row == [9, 9, 6, 3, 0, 0, 0]
}

test "served in turn, each item gets the best cell that's open and free" {
  grid = Grid.new(:square, 6, 1, blocked: [Cell { column: 0, row: 0 }])
  pins = [Pin { item: 3, cell: Cell { column: 2, row: 0 } }]
  features = Features.of([[-0.5], [0.5], [-0.5], [0.0]])
  models = Models.of([[-0.5], [-0.4], [-0.3], [0.0], [0.3], [0.4]], 1)
  expect serve_in_turn(features, grid, pins, models).seats == [1, 5, 3, 2]
}

// The slowest auctions have models that are mostly the same, so that the increment falls to its
// least, and a crowd that has to be priced out of them.
test "a price war ends by itself, before the bids run out" (seed: Int) {
  var rng = random.new(seed)
  (count, width) = (4 + rng.below(30), 1 + rng.below(40))
  (wanted, bidders) = (1 + rng.below(count), 1 + rng.below(count))
  features = Features.of(
    List.filled_by(count, item => List.filled(width, if item < bidders { -0.99 } else { 0.99 }))
  )
  models = Models.of(
    List.filled_by(count, cell => List.filled(width, if cell < wanted { -1.0 } else { 1.0 })),
    width,
  )
  grid = Grid.new(:square, count, 1)
  var hurried = serve_in_turn(features, grid, [], models)
  hold_auction(edit hurried, features, grid, [], models, bids_per_lot: most_bids_per_lot / 10)
  expect hurried.seats == seat_items(features, grid, [], models).seats
}

// A list with lumps of several kinds: copies of one item, a tight clump, and a long tail that's
// either shared by an item's features or drawn for each.
fn lumpy_items(edit rng: random.Rng, count: Int) -> List<List<F64>> {
  (width, copies) = (1 + rng.below(8), rng.below(2) * rng.below(count))
  (noise, decades, skew) = ([0.0, 1e-6][rng.below(2)], 6 * rng.below(2), 3 * rng.below(2))
  var items = List.filled_by(count, _ => {
    size = F64(10).pow(-F64(decades) * rng.float())
    List.filled_by(width, _ => size * rng.float() * (F64(skew) * rng.normal()).exp())
  })

  for item in 1..copies {
    items[item] = items[0].map(value => value + noise * rng.float())
  }

  items
}

// The sales are limited in number, so this limits the auction's time to a multiple of training's.
test "however lumpy the items are, no sale takes many bids for each lot" (seed: Int) {
  set_time_limit(120s)
  var rng = random.new(seed)
  grid = Grid.new(:square, 16, 16)
  features = Features.of(lumpy_items(edit rng, grid.capacity()))
  models = train(features, grid, [], 5, seed)
  var hurried = serve_in_turn(features, grid, [], models)
  hold_auction(edit hurried, features, grid, [], models, bids_per_lot: 30)
  expect hurried.seats == seat_items(features, grid, [], models).seats
}

test "sales that are cut short leave everyone a seat, in the same cells" {
  grid = Grid.new(:square, 9, 1)
  pins = [Pin { item: 6, cell: Cell { column: 4, row: 0 } }]
  features = Features.of(List.filled_by(7, item => List.filled(1, F64(item % 2))))
  models = Models.of(List.filled_by(9, cell => List.filled(1, F64(cell) / 9.0)), 1)
  before = serve_in_turn(features, grid, pins, models)
  var after = copy before
  hold_auction(edit after, features, grid, pins, models, bids_per_lot: each(0, 1))
  expect Set.of(after.seats) == Set.of(before.seats) and after.seats[6] == 4
}

test "the last sale's increment still raises a price that's twice the largest distance" {
  expect 8.0 + 1.0 / increment_divisor.powi(most_sales - 1) > 8.0
}

// Numbers that rise by 1 at first, and then by steps of very different sizes.
fn uneven_ramp(edit rng: random.Rng, count: Int) -> List<F64> {
  var ramp: List<F64> = [0.0, 1.0]
  while ramp.size < count { ramp.push(ramp[ramp.size - 1] + F64(10).powi(rng.below(5))) }
  ramp
}

// With one feature, the seating that's closest to the models is the one that's in their order.
test "items are seated in the models' order, however unevenly both are spread" (seed: Int) {
  var rng = random.new(seed)
  count = 2 + rng.below(40)
  var levels = uneven_ramp(edit rng, count)
  rng.shuffle(edit levels)
  features = Features.of(levels.map(level => List.filled(1, level)))
  ramp = uneven_ramp(edit rng, count)
  models = Models.of(ramp.map(level => List.filled(1, level / ramp[count - 1])), 1)
  seating = seat_items(features, Grid.new(:square, count, 1), [], models)
  expect seating.occupants.filter_map(item => levels[try item]).is_sorted()
}

test "two items that are far closer than any two models are still seated in order" {
  features = Features.of([[1.0], [0.0], [11.0], [1011.0]])
  models = Models.of([[0.0], [1.0 / 3.0], [2.0 / 3.0], [1.0]], 1)
  expect seat_items(features, Grid.new(:square, 4, 1), [], models).occupants == [1, 0, 2, 3]
}

// These distances are whole numbers, so their squares aren't rounded.
test "a bidder that repeats the last one finds the lot that it would have alone" (seed: Int) {
  var rng = random.new(seed), last_bidder = LastBidder {}
  along = List.filled_by(1 + rng.below(40), _ => F64(rng.below(9)))
  on_offer = Models.of(along.map(step => [3.0 * step, 4.0 * step]), 2)
  var prices = List.filled(along.size, 0.0)
  for _ in 0..50 {
    step = F64(3 * rng.below(3))
    vector = [3.0 * step, 4.0 * step]
    best = last_bidder.best_lot(vector, on_offer, prices)
    expect best == on_offer.best_match(vector, prices)
    prices[best] += 10.0
  }
}
