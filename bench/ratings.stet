// Arranges long lists of star ratings with eight seeds each, and checks that their totals are near
// those of plain bands.

import lookalikes { Grid, Options }

// Item i has the one feature i mod `kinds`.
data Case { count: Size, kinds: Int, grid: Grid, packed: Bool = false, most: F64 }

fn main() -> u8 {
  cases = [
    Case { count: 1000, kinds: 3, grid: Grid.new(:square, 1000, 1), most: 2.0 },
    Case { count: 4000, kinds: 5, grid: Grid.new(:square, 8, 500), most: 48.0 },
    Case { count: 2000, kinds: 5, grid: Grid.new(:square, 8, 300), packed: true, most: 48.0 },
    Case { count: 2000, kinds: 5, grid: Grid.new(:hexagonal, 8, 250), most: 90.0 },
    Case { count: 4900, kinds: 5, grid: Grid.new(:square, 70, 70), most: 420.0 },
  ]

  var status: u8 = 0
  for case in cases {
    items = List.filled_by(case.count, item => List.filled(1, F64(item % case.kinds)))
    totals = List.filled_by(8, seed => {
      options = Options { seed, packed: case.packed }
      lookalikes.arrange(items, case.grid, [], options).total_difference()
    })

    Console.print("{case.grid.columns} by {case.grid.rows}: {totals}, and {case.most} is allowed")
    if not totals.all(total => total <= case.most) { status = 1 }
  }

  status
}
