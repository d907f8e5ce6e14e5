import ./training { train }

test "a crowd nudges its neighbors along, and nobody is sent to the far end" {
  // Served in turn, the last 0 would find only the cell beyond the 9s.
  levels = [0, 0, 3, 6, 9, 9, 0]
  grid = Grid.new(:square, 7, 1)
  features = Features.of(levels.map(level => List.filled(1, F64(level))))
  seating = seat_items(features, grid, [], train(features, grid, [], 20, each(0..4)))
  row = seating.occupants.filter_map(item => levels[try item])
  expect row == [0, 0, 0, 3, 6, 9, 9] or row == [9, 9, 6, 3, 0, 0, 0]
}
