import ./grid { Shape }

fn ramp(count: Int) -> Features {
  Features.of(List.filled_by(count, item => List.filled(1, F64(item))))
}

// The first feature of each cell's model.
fn levels(models: Models, grid: Grid) -> List<F64> {
  List.filled_by(grid.open.size, index => models.vector(index)[0])
}

test "a row of cells learns a ramp in order" {
  grid = Grid.new(each(Shape.all), 12, 1)
  found = levels(train(ramp(24), grid, [], 20, each(0..4)), grid)
  expect found.is_sorted() or found.reversed().is_sorted()
  expect (found[0] - found[11]).abs() > 1.0  // The whole ramp is 23/16 long.
}

test "a pin decides which way the ramp runs" {
  grid = Grid.new(:square, 12, 1)
  column = each(0, 11)
  pins = [Pin { item: 0, cell: Cell { column, row: 0 } }]
  found = levels(train(ramp(24), grid, pins, 20, each(0..4)), grid)
  expect if column == 0 { found.is_sorted() } else { found.reversed().is_sorted() }
}

test "a pull moves each cell by a bell curve of its distance from the winner" {
  grid = Grid.new(each(Shape.all), 9, 9)
  winner = Cell { column: each(0, 4), row: each(3, 8) }
  var models = Models.new(81, 1)
  Pull { strength: 0.5, radius: 0.8 }.apply(edit models, grid, winner, [1.0])
  for index, cell in grid.cells() {
    (p, q) = (grid.center(cell), grid.center(winner))
    in_reach = (cell.column - winner.column).abs() <= 2 and (cell.row - winner.row).abs() <= 2
    expected = if in_reach {
      0.5 * (-(p.x - q.x).hypot(p.y - q.y).powi(2) / 1.28).exp()
    } else {
      0.0
    }

    expect (levels(models, grid)[index] - expected).abs() < 1e-6
  }
}

test "a blocked cell is never the best match" {
  grid = Grid.new(:square, 3, 1, blocked: [Cell { column: 1, row: 0 }])
  models = Models.of([[0.0], [0.5], [0.75]], 1)
  expect models.best_match([0.5], handicaps_of(grid)) == 2
}

test "a pull that's far wider than the grid reaches every cell" {
  grid = Grid.new(each(Shape.all), each(1, 7), each(1, 4))
  var models = Models.new(grid.open.size, 1)
  Pull { strength: 0.5, radius: 1e100 }.apply(edit models, grid, Cell { column: 0, row: 0 }, [1.0])
  expect levels(models, grid).all(level => level == 0.5)
}

test "a pull reaches across a blocked cell" {
  pull = Pull { strength: 0.5, radius: 1.0 }
  (whole, parted) =
    (Grid.new(:square, 3, 1), Grid.new(:square, 3, 1, blocked: [Cell { column: 1, row: 0 }]))
  var on_whole = Models.new(3, 1), on_parted = Models.new(3, 1)
  pull.apply(edit on_whole, whole, Cell { column: 0, row: 0 }, [1.0])
  pull.apply(edit on_parted, parted, Cell { column: 0, row: 0 }, [1.0])
  expect on_parted.vector(2) == on_whole.vector(2) and on_parted.vector(2)[0] > 0.0
}

test "the open cells learn the whole ramp, though most of the row is blocked" {
  grid = Grid.new(:square, 24, 1, List.filled_by(16, at => Cell { column: 8 + at, row: 0 }))
  found = levels(train(ramp(24), grid, [], 20, each(0..4)), grid)
  expect (found[0] - found[7]).abs() > 1.0  // The whole ramp is 23/16 long.
}
