type Level = Int where 0 <= it <= 9
data Entry { x: Level, y: Level, handicap: Level }

test "the best match is what a plain search finds" (entries: List<Entry>, x: Level, y: Level) {
  // The padding moves the entries across the blocks, and into what's left after the last block.
  all = List.filled(each(2, 15, 16, 40), Entry { x: 9, y: 9, handicap: 9 }) + entries
  models = Models.of(all.map(entry => [F64(entry.x), F64(entry.y)]), 2)
  found = models.best_match([F64(x), F64(y)], all.map(entry => F64(entry.handicap)))

  costs = all.map(entry => (entry.x - x).pow(2) + (entry.y - y).pow(2) + entry.handicap)
  expect costs.find(costs.sorted()[0]) == found
}

test "with one feature too, the best match is what a plain search finds" (
  entries: List<Entry>,
  x: Level,
) {
  all = List.filled(each(2, 15, 16, 40), Entry { x: 9, y: 9, handicap: 9 }) + entries
  models = Models.of(all.map(entry => [F64(entry.x)]), 1)
  costs = all.map(entry => (entry.x - x).pow(2) + entry.handicap)
  found = models.best_match([F64(x)], all.map(entry => F64(entry.handicap)))
  expect costs.find(costs.sorted()[0]) == found
}

test "a pull moves only its own row, even one that spans blocks" {
  var models = Models.new(40, 2)
  (start, size) = (each(0, 15, 16), each(0, 1, 17, 24))
  models.pull_row(start, List.filled_by(size, at => F64(at + 1)), 0.5, [1.0, -2.0])
  for index in 0..40 {
    share = if start <= index < start + size { F64(index - start + 1) / 2.0 } else { 0.0 }
    expect models.vector(index) == [share, -2.0 * share]
  }
}

test "each spacing is what a plain search finds" (points: List<(Level, Level)>) {
  // A block's spare lanes hold zeros, which mustn't count.
  all = List.filled(each(0, 15, 16, 40), (9, 9)) + points.map(((x, y)) => (Int(x), Int(y)))
  spacings = spacings_of(all.map(((x, y)) => [F64(x), F64(y)]), 2)
  for at, (x, y) in all {
    squares = all.map(other => (other.0 - x).pow(2) + (other.1 - y).pow(2))
    least = squares.filter(square => square > 0).min()
    expect spacings[at].has_twin == (squares.count(square => square == 0) > 1)
    expect spacings[at].to_nearest == (least.map(square => F64(square).sqrt()) else F64.infinity())
  }
}
