// Arranges items on a grid so that similar ones sit together.

pub module

import ./grid

pub type Grid = grid.Grid
pub type GridError = grid.GridError
pub type Shape = grid.Shape
pub type Cell = grid.Cell
pub type Point = grid.Point
