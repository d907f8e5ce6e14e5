// Plain models of the package's rules. They're slow and obvious, and have to stay apart from the
// package's code, or one slip would change both.

import lookalikes { Cell, Gallery, Move, MoveCount }

import ./requests { Change, Request }

// The distance between each two items that sit side by side, going by their cells' centers.
pub fn plain_borders(asked: Request, seats: [Cell]) -> Map<(Cell, Cell), F64> {
  is_hexagonal = asked.grid.shape is :hexagonal
  var borders = Map<(Cell, Cell), F64>()
  for i, a in seats {
    for j, b in seats {
      across = F64(a.column - b.column)
        + if is_hexagonal { F64(a.row % 2 - b.row % 2) / 2.0 } else { 0.0 }
      down = F64(a.row - b.row) * if is_hexagonal { 0.866 } else { 1.0 }
      if (a.row, a.column) < (b.row, b.column) and across.hypot(down) < 1.01 {
        borders[(a, b)] = plain_distance(asked.items[i], asked.items[j])
      }
    }
  }

  borders
}

fn plain_distance(p: [F64], q: [F64]) -> F64 {
  var distance = 0.0
  for axis, value in p { distance = distance.hypot(value - q[axis]) }
  distance
}

pub fn plain_total(asked: Request, seats: [Cell]) -> F64 {
  var total = 0.0
  for _, difference in plain_borders(asked, seats) { total += difference }
  total
}

// The most that rounding may change a difference by, which is a trillionth of the widest range.
pub fn most_rounding(asked: Request) -> F64 {
  var widest = 0.0
  for axis in 0..(asked.items.first()?.size else 0) {
    values = asked.items.map(item => item[axis]).sorted_by(value => value)
    widest = max(widest, values[values.size - 1] - values[0])
  }

  widest * 1e-12
}

// The pairs of unpinned items within reach whose swap would lower the total by more than rounding.
pub fn useful_swaps(asked: Request, gallery: Gallery) -> List<(Int, Int)> {
  rounding = most_rounding(asked)
  var sides = Map.of(gallery.seats, cell => (cell, List<Cell>()))
  for (a, b), _ in plain_borders(asked, gallery.seats) {
    sides[a].push(b)
    sides[b].push(a)
  }

  loose = List.filled_by(asked.items.size, item => item).filter(item => not asked.is_pinned(item))
  var useful = List<(Int, Int)>()
  for done, i in loose {
    for j in loose[..done] {
      (a, b) = (gallery.seats[i], gallery.seats[j])
      if max((a.column - b.column).abs(), (a.row - b.row).abs()) <= asked.options.swap_reach {
        // A gain of 24 steps isn't taken, and each of its 24 differences may be off by half a step.
        if not plain_gain(asked, gallery, sides, a, b) <= 36.0 * rounding { useful.push((i, j)) }
      }
    }
  }

  useful
}

// How much it would lower the total to swap the items in two cells.
fn plain_gain(
  asked: Request,
  gallery: Gallery,
  sides: Map<Cell, List<Cell>>,
  a: Cell,
  b: Cell,
) -> F64 {
  var gain = 0.0
  for (here, there) in [(a, b), (b, a)] {
    for beside in sides[here].filter(cell => cell != there) {
      [leaving, coming, staying] = [here, there, beside].filter_map(cell => gallery.item_at(cell))
        else panic("the three cells hold items")
      gain += plain_distance(asked.items[leaving], asked.items[staying])
      gain -= plain_distance(asked.items[coming], asked.items[staying])
    }
  }

  gain
}

pub fn settled_items(change: Change) -> List<Int> {
  List.filled_by(change.earlier.size, item => item).filter(item => change.is_settled(item))
}

fn Change.is_settled(self, item: Int) -> Bool {
  cell = @earlier[item] else return false
  not @asked.is_pinned(item)
    and @asked.grid.is_open(cell)
    and not @asked.pins.any(pin => pin.cell == cell)
}

pub fn plain_moves(change: Change, seats: [Cell]) -> List<Move> {
  List
    .filled_by(seats.size, item => item)
    .filter_map(item => Move {
      item,
      from: try change.earlier[item],
      to: seats[item],
      is_forced: not change.is_settled(item),
    })
    .filter(move => move.from != move.to)
}

// The cell that the last item takes as a lone newcomer, when the others are in these seats. It's
// the free one whose neighboring items differ least from it on average. Cells with no neighboring
// item come last, and ties go by reading order.
pub fn plain_cell_for_last(asked: Request, seats: [Cell]) -> Cell? {
  var best: Cell? = none, least = F64.infinity()
  for cell in asked.grid.cells().filter(cell => asked.grid.is_open(cell) and not seats.has(cell)) {
    differences = plain_borders(asked, seats + [cell])
      .filter_map((ends, difference) => if [ends.0, ends.1].has(cell) { difference } else { none })
    mean = if differences.is_empty() { 1e9 } else { differences.sum() / F64(differences.size) }
    if mean < least - 1e-9 { (best, least) = (cell, mean) }
  }

  best
}

// The items that move up in a packed update. Those whose cells are past the ones that a fresh
// gallery fills have to, and the last of them go first.
pub fn plain_movers(change: Change, allowance: MoveCount) -> List<Int> {
  pinned = change.asked.pins.map(pin => pin.cell)
  spare = change.asked.free_cells(pinned)[change.asked.items.size - pinned.size..]
  stragglers = spare.filter_map(
    cell => settled_items(change).first_where(item => change.earlier[item] == cell)
  )
  copy stragglers.last_items(min(allowance, stragglers.size))
}
