// The grid: which cells there are, which of them are open, and which are neighbors.

must not panic

// Square cells have up to four neighbors, and hexagonal ones up to six. Hexagons have a point at
// the top, and the odd rows are shifted right by half a cell.
pub type Shape = square | hexagonal

// Columns and rows count from 0, at the top left.
pub data Cell { column: Int, row: Int }

Cell is Shown {
  fn text(self) -> Text { "column {@column}, row {@row}" }
}

// A place in a drawing of the grid. Neighbors' centers are 1 apart, and y grows downward.
pub data Point { x: F64, y: F64 }

pub type GridError = negative_size | too_many_cells | blocked_outside(Cell)

GridError is Shown {
  fn text(self) -> Text {
    match self {
      :negative_size => "a grid can't have a negative number of columns or rows"
      :too_many_cells => "the grid has more cells than a list can hold"
      :blocked_outside(cell) => "the blocked cell at {cell} is outside the grid"
    }
  }
}

const max_list_size = 1 << 48
internal const max_neighbors = 6

// Inside the package, a cell goes by its index, which counts along each row in turn.
pub type Grid {
  pub readonly shape: Shape,
  pub readonly columns: Size,
  pub readonly rows: Size,
  internal readonly open: List<Bool>,
}
  claim @open.size == @columns * @rows

// Makes a grid in which every cell is open except those that are blocked.
pub fn Grid.new(shape: Shape, columns: Int, rows: Int, blocked: [Cell] = []) -> Grid
    fails GridError {
  // A grid is refused only if it can't exist, or a blocked cell isn't on it.
  claim succeeds
    == (0 <= columns <= max_list_size
      and 0 <= rows <= max_list_size
      and columns * rows <= max_list_size
      and every cell in blocked { 0 <= cell.column < columns and 0 <= cell.row < rows })

  // The error is true of the request.
  claim if fails error {
    match error {
      :negative_size => columns < 0 or rows < 0
      :too_many_cells =>
        max(max(columns, rows), columns * rows) > max_list_size and min(columns, rows) >= 0
      :blocked_outside(cell) =>
        blocked.has(cell) and not (0 <= cell.column < columns and 0 <= cell.row < rows)
    }
  }

  // The open cells are just those that are inside the grid and weren't blocked.
  claim if succeeds {
    result.shape == shape
      and result.columns == columns
      and result.rows == rows
      and every cell: Cell {
        result.is_open(cell)
          == (0 <= cell.column < columns and 0 <= cell.row < rows and not blocked.has(cell))
      }
  }

  if columns < 0 or rows < 0 { fail GridError.negative_size }
  if max(columns, rows) > max_list_size or i128(columns) * i128(rows) > max_list_size {
    fail GridError.too_many_cells
  }

  var open = List.filled(columns * rows, true)
  for cell in blocked {
    if not (0 <= cell.column < columns and 0 <= cell.row < rows) {
      fail GridError.blocked_outside(cell)
    }

    open[cell.row * columns + cell.column] = false
  }

  Grid { shape, columns, rows, open }
}

// Whether the cell is on the grid, blocked or not.
pub fn Grid.has(self, cell: Cell) -> Bool { 0 <= cell.column < @columns and 0 <= cell.row < @rows }

// Whether the cell is on the grid and isn't blocked.
pub fn Grid.is_open(self, cell: Cell) -> Bool { @has(cell) and @open[@index_of(cell)] }

// The number of open cells, which is the most items that the grid can seat.
pub fn Grid.capacity(self) -> Int {
  claim result == @cells().count(cell => @is_open(cell))

  @open.count(is_open => is_open)
}

internal fn Grid.block(edit self, index: Int) {
  require 0 <= index < @open.size

  @open[index] = false
}

// Every cell, blocked or not, in reading order.
pub fn Grid.cells(self) -> List<Cell> {
  claim every cell: Cell { result.has(cell) == @has(cell) }
  claim is_in_reading_order(result)

  cells = List.filled_by(@open.size, index => @cell_at(index))
  prove every cell: Cell {
    if @has(cell) { cells[@index_of(cell)] == cell }
  }

  cells
}

// The open cells that share a side with this one, in reading order.
pub fn Grid.neighbors(self, cell: Cell) -> List<Cell> {
  claim every other: Cell {
    result.has(other)
      == (@has(cell) and @is_open(other) and @touch(@index_of(cell), @index_of(other)))
  }

  claim is_in_reading_order(result)

  if not @has(cell) { return [] }
  @adjacent(@index_of(cell)).filter(index => @open[index]).map(index => @cell_at(index))
}

// The indexes of the cells that share a side with this one, blocked or not.
internal fn Grid.adjacent(self, index: Int) -> List<Int> {
  require 0 <= index < @open.size
  claim @are_adjacent_to(index, result)

  cell = @cell_at(index)
  var found = List<Int>()
  for row in cell.row - 1..cell.row + 2 {
    invariant is_rising(found)
    invariant found.size <= 2 * (row - cell.row + 1)

    for column in cell.column - 1..cell.column + 2 {
      invariant is_rising(found)
      invariant every at: Int {
        found.has(at)
          == (@touch(index, at)
            and (at / @columns < row or (at / @columns == row and at % @columns < column)))
      }

      other = Cell { column, row }
      if @has(other) and @share_a_side(cell, other) { found.push(@index_of(other)) }
    }
  }

  found
}

// The middle of a cell. The first cell's is at (0, 0).
pub fn Grid.center(self, cell: Cell) -> Point {
  Point { x: F64(cell.column) + F64(@shift(cell.row)) / 2.0, y: F64(cell.row) * @row_height() }
}

// The corners of a cell, clockwise, for drawing it.
pub fn Grid.corners(self, cell: Cell) -> List<Point> {
  middle = @center(cell)
  half = @side_length() / 2.0
  offsets: List<(F64, F64)> = match @shape {
    :square => [(-0.5, -half), (0.5, -half), (0.5, half), (-0.5, half)]
    :hexagonal => [
      (-0.5, -half),
      (0.0, -2.0 * half),
      (0.5, -half),
      (0.5, half),
      (0.0, 2.0 * half),
      (-0.5, half),
    ]
  }

  offsets.map(((x, y)) => Point { x: middle.x + x, y: middle.y + y })
}

// The ends of the side that two cells of the grid share, if they do, for drawing a border.
pub fn Grid.side_between(self, a: Cell, b: Cell) -> (Point, Point)? {
  if not (@has(a) and @has(b) and @share_a_side(a, b)) { return none }

  // The side crosses the line between the centers halfway along, at a right angle.
  (p, q) = (@center(a), @center(b))
  (x, y) = ((p.x + q.x) / 2.0, (p.y + q.y) / 2.0)
  (dx, dy) = ((p.y - q.y) * @side_length() / 2.0, (q.x - p.x) * @side_length() / 2.0)
  (Point { x: x - dx, y: y - dy }, Point { x: x + dx, y: y + dy })
}

fn Grid.side_length(self) -> F64 {
  match @shape {
    :square => 1.0
    :hexagonal => 1.0 / F64(3).sqrt()
  }
}

internal fn Grid.row_height(self) -> F64 {
  match @shape {
    :square => 1.0
    :hexagonal => F64(0.75).sqrt()
  }
}

fn Grid.share_a_side(self, a: Cell, b: Cell) -> Bool {
  require @has(a), @has(b)

  across = (@half_steps(a) - @half_steps(b)).abs()
  down = (a.row - b.row).abs()
  (down == 0 and across == 2) or (down == 1 and across <= 1)
}

// How far the cell is to the right of the first one, in halves of a cell.
fn Grid.half_steps(self, cell: Cell) -> Int {
  require @has(cell)

  2 * cell.column + @shift(cell.row)
}

// How far a whole row is shifted to the right, in halves of a cell.
fn Grid.shift(self, row: Int) -> Int {
  if @shape is :hexagonal { row.floor_mod(2) } else { 0 }
}

internal fn Grid.index_of(self, cell: Cell) -> Int {
  require @has(cell)
  claim 0 <= result < @open.size
  claim result % @columns == cell.column and result / @columns == cell.row

  cell.row * @columns + cell.column
}

internal fn Grid.cell_at(self, index: Int) -> Cell {
  require 0 <= index < @open.size
  claim @has(result) and result.row * @columns + result.column == index

  Cell { column: index % @columns, row: index / @columns }
}

// Whether the cells with these indexes are side by side, said without the code's half steps.
internal spec fn Grid.touch(self, a: Int, b: Int) -> Bool {
  if not (0 <= a < @open.size and 0 <= b < @open.size and @columns > 0) { return false }
  (upper, lower) = (min(a, b), max(a, b))
  right = lower % @columns - upper % @columns
  down = lower / @columns - upper / @columns
  lean = if upper / @columns % 2 == 1 { 1 } else { -1 }
  (down == 0 and right == 1)
    or (down == 1 and (right == 0 or (@shape is :hexagonal and right == lean)))
}

// Whether a list has every cell that touches this one, once each, and no others.
internal spec fn Grid.are_adjacent_to(self, index: Int, listed: [Int]) -> Bool {
  is_rising(listed)
    and listed.size <= max_neighbors
    and (every other in listed { @touch(index, other) })
    and every other in 0..@open.size {
      if @touch(index, other) { listed.has(other) }
    }
}

internal spec fn Cell.is_read_before(self, other: Cell) -> Bool {
  @row < other.row or (@row == other.row and @column < other.column)
}

// This also means that no cell is listed twice.
spec fn is_in_reading_order(cells: [Cell]) -> Bool {
  every i in 0..cells.size {
    every j in 0..i { cells[j].is_read_before(cells[i]) }
  }
}

internal spec fn is_rising(indexes: [Int]) -> Bool {
  every i in 0..indexes.size {
    every j in 0..i { indexes[j] < indexes[i] }
  }
}
