// Requests to arrange and to update, and the ways in which tests generate them.

import lookalikes { Cell, Gallery, Grid, MoveCount, Options, Pin, Shape, Update, arrange, update }
import random

import ./shorthand { at }

// The arguments of `arrange`.
pub data Request { items: List<List<F64>>, grid: Grid, pins: List<Pin>, options: Options }

pub fn Request.run(self) -> Gallery { arrange(@items, @grid, @pins, @options) }

pub fn Request.with_reach(self, swap_reach: Size) -> Request {
  Request { ..self, options: Options { ..@options, swap_reach } }
}

pub fn Request.packed(self) -> Request {
  Request { ..self, options: Options { ..@options, packed: true } }
}

pub fn Request.is_pinned(self, item: Int) -> Bool { @pins.any(pin => pin.item == item) }

// The open cells that aren't taken, in reading order.
pub fn Request.free_cells(self, taken: [Cell]) -> List<Cell> {
  @grid.cells().filter(cell => @grid.is_open(cell) and not taken.has(cell))
}

// A generated request, described cell by cell so that it always makes sense. The features have few
// values, so there are many ties.
pub type Level = Int where 0 <= it <= 5
pub type Plan = blocked | empty | loose(Level, Level) | pinned(Level, Level)
pub type Plans = List<Plan> where it.size <= 24
pub type Columns = Int where 1 <= it <= 6
pub data Sketch { shape: Shape, columns: Columns, plans: Plans, seed: Int }

pub fn Sketch.request(self) -> Request {
  var items = List<List<F64>>(), blocked = List<Cell>(), pins = List<Pin>()
  for index, plan in @plans {
    cell = at(index % @columns, index / @columns)
    if plan is :pinned(_, _) { pins.push(Pin { item: items.size, cell }) }
    match plan {
      :blocked => blocked.push(cell)
      :empty => {}
      :loose(x, y) | :pinned(x, y) => items.push([F64(x), F64(y)])
    }
  }

  grid = Grid.new(@shape, @columns, @plans.size.ceil_div(@columns), blocked)
  Request { items, grid, pins, options: Options { seed: @seed, rounds: 3 } }
}

pub fn Sketch.unpacked_and_packed(self) -> List<Request> { [@request(), @request().packed()] }

// A larger request, of up to 400 cells and 40 features, in units of any size. It's drawn from a
// seed, since generated sizes lean toward the small ones that a Sketch already covers.
pub fn large_request(seed: Int) -> Request {
  var rng = random.new(seed)
  (columns, rows, width) = (1 + rng.below(20), 1 + rng.below(20), rng.below(41))
  levels = [2, 5, 1_000_000][rng.below(3)]
  unit = [1e-200, 0.1, 1.0, 1e200][rng.below(4)]
  offsets = List.filled_by(width, _ => rng.below(2001) - 1000)

  // One cell in this many is blocked, another is empty, and a third is pinned.
  rarity = [4, 20, 1000][rng.below(3)]
  var items = List<List<F64>>(), blocked = List<Cell>(), pins = List<Pin>()
  for index in 0..columns * rows {
    (cell, kind) = (at(index % columns, index / columns), rng.below(rarity))
    if kind == 0 { blocked.push(cell) }
    if kind == 2 { pins.push(Pin { item: items.size, cell }) }
    if kind >= 2 {
      items.push(offsets.map(offset => F64(offset + rng.below(levels)) * unit))
    }
  }

  grid = Grid.new(Shape.all[rng.below(2)], columns, rows, blocked)
  Request { items, grid, pins, options: Options { seed, rounds: 1, swap_reach: rng.below(4) } }
}

// A request with a past. Each item is new, or was in a cell that may now be blocked, pinned or just
// outside the grid.
pub data Change { asked: Request, earlier: List<Cell?> }

pub fn Request.with_past(self, seed: Int) -> Change {
  var rng = random.new(seed)
  var cells = Grid.new(:square, @grid.columns + rng.below(2), @grid.rows + rng.below(2)).cells()
  rng.shuffle(edit cells)
  share_new = [0.0, 0.1, 0.3, 0.8][rng.below(4)]
  earlier: List<Cell?> =
    cells[..@items.size].map(cell => if rng.float() < share_new { none } else { cell })
  Change { asked: self, earlier }
}

pub fn Change.run(self, allowance: MoveCount = 0) -> Update {
  update(@asked.items, @asked.grid, @earlier, @asked.pins, @asked.options, allowance)
}

// A swap reach and an allowance that suit a Sketch.
pub type Reach = Int where 1 <= it <= 6
pub type Few = Int where 0 <= it <= 8
