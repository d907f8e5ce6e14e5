fn at(column: Int, row: Int) -> Cell { Cell { column, row } }

test "a square cell has four neighbors, and fewer in a corner" {
  grid = Grid.new(:square, 3, 3)
  expect grid.neighbors(at(1, 1)) == [at(1, 0), at(0, 1), at(2, 1), at(1, 2)]
  expect grid.neighbors(at(2, 0)) == [at(1, 0), at(2, 1)]
}

test "a hexagon has six neighbors, which lean right in an odd row" {
  grid = Grid.new(:hexagonal, 3, 4)
  expect grid.neighbors(at(1, 1)) == [at(1, 0), at(2, 0), at(0, 1), at(2, 1), at(1, 2), at(2, 2)]
  expect grid.neighbors(at(1, 2)) == [at(0, 1), at(1, 1), at(0, 2), at(2, 2), at(0, 3), at(1, 3)]
}

test "a blocked cell is nobody's neighbor, and can be listed twice" {
  grid = Grid.new(:square, 2, 2, blocked: [at(1, 0), at(1, 0)])
  expect grid.capacity() == 3 and grid.has(at(1, 0)) and not grid.is_open(at(1, 0))
  expect grid.neighbors(at(0, 0)) == [at(0, 1)]
}

test "a cell outside the grid isn't open, and has no neighbors" {
  grid = Grid.new(each(Shape.all), 3, 2)
  cell = each(at(-1, 0), at(3, 0), at(0, 2), at(Int.max_value(), Int.min_value()))
  expect not grid.is_open(cell) and grid.neighbors(cell).is_empty()
}

test "cells are listed in reading order" {
  expect Grid.new(:square, 2, 2).cells() == [at(0, 0), at(1, 0), at(0, 1), at(1, 1)]
  expect Grid.new(:square, 0, 5).cells().is_empty()
}

test "a grid that can't exist is refused" {
  expect Grid.new(:square, -1, -1) fails :negative_size
  expect Grid.new(:square, 1 << 32, 1 << 32) fails :too_many_cells
  expect Grid.new(:square, 3, 2, blocked: [at(3, 0)]) fails :blocked_outside(Cell {
    column: 3,
    row: 0,
  })
}

test "neighbors are exactly the cells whose centers are 1 apart" {
  grid = Grid.new(each(Shape.all), 4, 5)
  for a in grid.cells() {
    for b in grid.cells() {
      (p, q) = (grid.center(a), grid.center(b))
      expect grid.neighbors(a).has(b) == (p.x - q.x).hypot(p.y - q.y).is_near(1.0, 1e-9)
    }
  }
}

fn is_at(p: Point, q: Point) -> Bool { (p.x - q.x).hypot(p.y - q.y) < 1e-9 }

test "the side between two cells joins the two corners that they share" {
  grid = Grid.new(each(Shape.all), 3, 4)
  for a in grid.cells() {
    for b in grid.cells() {
      common = grid.corners(a).filter(p => grid.corners(b).any(q => is_at(p, q)))
      if grid.side_between(a, b) is some((from, to)) {
        expect common.size == 2
          and common.any(p => is_at(p, from))
          and common.any(p => is_at(p, to))
        expect not is_at(from, to)
      } else {
        expect a == b or common.size < 2
      }
    }
  }
}

type Coordinate = Int where 0 <= it <= 4

test "the capacity is the number of cells that weren't blocked" (
  places: List<(Coordinate, Coordinate)>,
) {
  blocked = places.map(((column, row)) => at(column, row))
  expect Grid.new(each(Shape.all), 7, 5, blocked).capacity() == 35 - Set.of(blocked).size
}

test "a refused grid says why" {
  expect "{GridError.negative_size}" == "a grid can't have a negative number of columns or rows"
  expect "{GridError.too_many_cells}" == "the grid has more cells than a list can hold"
  expect "{GridError.blocked_outside(at(3, 0))}"
    == "the blocked cell at column 3, row 0 is outside the grid"
}

test "the first cell's center is the origin, and y grows downward" {
  (square, hexagonal) = (Grid.new(:square, 3, 3), Grid.new(:hexagonal, 3, 3))
  expect [square, hexagonal].all(grid => grid.center(at(0, 0)) == Point { x: 0.0, y: 0.0 })
  expect square.center(at(2, 1)) == Point { x: 2.0, y: 1.0 }
  expect is_at(hexagonal.center(at(2, 1)), Point { x: 2.5, y: F64(3).sqrt() / 2.0 })
}

test "a cell's corners go clockwise around its center" {
  grid = Grid.new(each(Shape.all), 3, 3)
  cell = at(1, each(0, 1))
  middle = grid.center(cell)
  rays = grid.corners(cell).map(corner => (corner.x - middle.x, corner.y - middle.y))
  expect rays.size == if grid.shape is :square { 4 } else { 6 }
  for i, (x, y) in rays {
    (next_x, next_y) = rays[(i + 1) % rays.size]
    expect x * next_y - y * next_x > 0.0  // This turn is clockwise, since y grows downward.
  }
}

test "a blocked cell has sides to draw, and a cell outside the grid has none" {
  grid = Grid.new(each(Shape.all), 2, 1, blocked: [at(1, 0)])
  expect grid.side_between(at(0, 0), at(1, 0)) is not none
  expect grid.side_between(at(0, 0), at(-1, 0)) is none
}
