// Short ways to write a cell, a grid and a gallery in a test.

import lookalikes { Cell, Gallery, Grid }

pub fn at(column: Int, row: Int) -> Cell { Cell { column, row } }

pub fn row_of(columns: Int) -> Grid { Grid.new(:square, columns, 1) }

// What each cell holds, in reading order, with a dot for no item.
pub fn picture(gallery: Gallery, values: [Int]) -> Text {
  gallery.grid.cells()
    .map(cell => gallery.item_at(cell).map(item => "{values[item]}") else ".")
    .join(" ")
}
