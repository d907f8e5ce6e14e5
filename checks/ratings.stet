// Checks that long lists of star ratings are grouped by rating, against fixed limits on the total.

import lookalikes { Grid, Options }

import /support/items { ratings }

data Case { count: Size, kinds: Int = 5, grid: Grid, packed: Bool = false, most: F64 }

fn main() -> u8 {
  verdicts = banded_cases().map(case => case.every_seed_passes())
    + cases_by_fullness().map(case => case.mean_passes())
  if verdicts.has(false) { 1 } else { 0 }
}

// Each limit is near the total of plain bands.
fn banded_cases() -> List<Case> {
  [
    Case { count: 1000, kinds: 3, grid: Grid.new(:square, 1000, 1), most: 2.0 },
    Case { count: 4000, grid: Grid.new(:square, 8, 500), most: 48.0 },
    Case { count: 2000, grid: Grid.new(:square, 8, 300), packed: true, most: 48.0 },
    Case { count: 2000, grid: Grid.new(:hexagonal, 8, 250), most: 90.0 },
    Case { count: 4900, grid: Grid.new(:square, 70, 70), most: 420.0 },
  ]
}

// These have more or fewer cells to spare, so one seed's total is partly chance. Each limit is
// about 1.2 times the mean that nearly identical items give.
fn cases_by_fullness() -> List<Case> {
  [
    Case { count: 675, grid: Grid.new(:square, 30, 30), most: 24.0 },
    Case { count: 676, grid: Grid.new(:square, 30, 30), most: 24.0 },
    Case { count: 765, grid: Grid.new(:square, 30, 30), most: 48.0 },
    Case { count: 855, grid: Grid.new(:square, 30, 30), most: 97.0 },
    Case { count: 900, grid: Grid.new(:square, 30, 30), most: 178.0 },
    Case { count: 676, grid: Grid.new(:hexagonal, 30, 30), most: 47.0 },
    Case { count: 720, grid: Grid.new(:hexagonal, 30, 30), most: 62.0 },
    Case { count: 304, grid: Grid.new(:square, 20, 20), most: 19.0 },
    Case { count: 1900, grid: Grid.new(:square, 50, 50), most: 70.0 },
    Case { count: 384, grid: Grid.new(:square, 12, 40), most: 28.0 },
    Case { count: 432, grid: Grid.new(:square, 12, 40), most: 48.0 },
  ]
}

fn Case.every_seed_passes(self) -> Bool {
  totals = @totals(8)
  @report("{totals}")
  totals.all(total => total <= @most)
}

fn Case.mean_passes(self) -> Bool {
  totals = @totals(32)
  mean = totals.sum() / F64(totals.size)
  @report("a mean of {mean.to_fixed(1)}")
  mean <= @most
}

fn Case.totals(self, seeds: Size) -> List<F64> {
  items = ratings(@count, @kinds)
  List.filled_by(seeds, seed => {
    lookalikes.arrange(items, @grid, [], Options { seed, packed: @packed }).total_difference()
  })
}

fn Case.report(self, found: Str) {
  place = "{@grid.columns} by {@grid.rows}, {@grid.shape.name}"
  Console.print("{@count} on {place}: {found}, and {@most} is allowed")
}
