// Arranges items on a grid so that similar ones sit together.

pub module

import ./auction { seat_items }
import ./features { Features }
import ./grid as grids
import ./request { check_request }
import ./seating { Seating }
import ./swaps { improve }
import ./training { train }

pub type Grid = grids.Grid
pub type GridError = grids.GridError
pub type Shape = grids.Shape
pub type Cell = grids.Cell
pub type Point = grids.Point
pub type Pin = request.Pin
pub type ArrangeError = request.ArrangeError

pub data Options {
  // Another seed gives another arrangement of the same items.
  seed: Int = 0,
  // How many times the map is shown each item.
  rounds: Int where it >= 1 = 20,
  // How many columns and rows apart two items may be, for a swap to be tried. 0 turns swaps off.
  swap_reach: Size = 3,
}

// An item goes by its position in the list that was given to `arrange`.
pub type Gallery {
  pub readonly grid: Grid,
  // The cell of each item.
  pub readonly seats: List<Cell>,
  seating: Seating,
}

// Gives every item a cell of its own, near items like it. Each item is a vector of features, such
// as a color's coordinates, and two items differ by the straight-line distance between theirs.
pub fn arrange(
  items: [List<F64>],
  grid: Grid,
  pins: [Pin] = [],
  options: Options = Options {},
) -> Gallery fails ArrangeError {
  check_request(items, grid, pins)
  features = Features.of(items)
  models = train(features, grid, pins, options.rounds, options.seed)
  var seating = seat_items(features, grid, pins, models)
  improve(edit seating, features, grid, pins, options.swap_reach)
  seats = seating.seats.map(seat => grid.cell_at(seat else panic("the auction seats every item")))
  Gallery { grid, seats, seating }
}

// The item in a cell, or none if the cell is empty, blocked or outside the grid.
pub fn Gallery.item_at(self, cell: Cell) -> Int? {
  if @grid.has(cell) { @seating.occupants[@grid.index_of(cell)] } else { none }
}
