# lookalikes

A picker of swatches, icons or sounds is easier to browse when similar things sit together. This package takes your items and a grid of squares or hexagons, and gives each item a cell near items that are like it. The result is called a gallery. When your items change, you can update the gallery without shuffling it.

It works by training a self-organizing map on the items, seating them one to a cell, and then swapping pairs of items while that makes the gallery smoother.

## Arranging a gallery

Add the package to your project with `stet add PATH/TO/lookalikes me/lookalikes`.

Describe each item by a list of numbers, which are its *features*. Two items differ by the straight-line distance between their lists, so scale each feature by how much it should count. This program arranges five colors on a grid of 3 columns and 2 rows. It *blocks* the last cell to keep it clear, and *pins* navy to the first:

```stet
import me/lookalikes { Cell, Grid, Pin }

fn main() {
  names = ["red", "navy", "orange", "sky", "yellow"]
  items: List<List<F64>> = [
    [1.0, 0.0, 0.0],
    [0.0, 0.0, 0.5],
    [1.0, 0.6, 0.0],
    [0.3, 0.5, 1.0],
    [1.0, 1.0, 0.0],
  ]

  grid = Grid.new(:square, 3, 2, blocked: [Cell { column: 2, row: 1 }])
  gallery = lookalikes.arrange(items, grid, [Pin { item: 1, cell: Cell { column: 0, row: 0 } }])

  for item, cell in gallery.seats { Console.print("{names[item]} is at {cell}") }
  for border in gallery.sharpest_borders(1) {
    Console.print("the sharpest border is between {border.a} and {border.b}")
  }
}
```

It prints:

```text
red is at column 1, row 1
navy is at column 0, row 0
orange is at column 1, row 0
sky is at column 0, row 1
yellow is at column 2, row 0
the sharpest border is between column 0, row 1 and column 1, row 1
```

An item goes by its position in your list, so `gallery.seats[1]` is navy's cell. A *border* lies between two neighboring items, and the sharpest borders are where they differ most. The gallery's *total* is the sum of the differences at all its borders. `arrange` fails if there are more items than open cells, or if the features or pins make no sense.

If the grid has cells to spare, they end up as gaps among the items. To keep them at the end, pass `Options { packed: true }` after the pins. The items then fill the grid in reading order, as words fill a page.

For a larger example, run the demo from this package's folder. It draws a picker of 300 colors, with its sharpest borders, in tmp/picker.svg:

    stet build demo/main.stet -o tmp/demo
    tmp/demo hexagonal > tmp/picker.svg

## Updating a gallery

Use `update` to add, remove or edit items, or to change the grid, while the other items stay put. Give it today's items, and each one's earlier cell, or none if it's new. An item's position in the list may change, so save its cell under a name of your own.

This program keeps the cells in seats.json. A new project may not edit any file, so first put seats.json on the `may edit` line of the limits in your package.stet. `stet needs --fix` will do that for you, once the program is in src/main.stet.

```
limits src/main.stet
  may run nothing
  may edit seats.json
```

```stet
import io
import json
import me/lookalikes { Cell, Gallery, Grid }

fn save_seats(names: [Text], gallery: Gallery) {
  var seats = Map<Text, (Int, Int)>()
  for item, cell in gallery.seats { seats[names[item]] = (cell.column, cell.row) }
  io.save("seats.json", json.encode(seats))
}

// Each item's saved cell, or none if it's new.
fn load_seats(names: [Text]) -> List<Cell?> {
  seats = json.decode<Map<Text, (Int, Int)>>(io.read("seats.json"))
  names.map(name => seats.get(name).map(((column, row)) => Cell { column, row }))
}

fn main() {
  grid = Grid.new(:square, 4, 1)
  first = lookalikes.arrange([[0.0], [0.4], [0.8], [1.0]], grid)
  save_seats(["black", "slate", "silver", "white"], first)

  // Later, silver has been removed, and charcoal is new.
  names: List<Text> = ["black", "charcoal", "slate", "white"]
  items: List<List<F64>> = [[0.0], [0.2], [0.4], [1.0]]
  updated = lookalikes.update(items, grid, load_seats(names), allowance: 1)
  for move in updated.moves {
    Console.print("{names[move.item]} moves from {move.from} to {move.to}")
  }

  save_seats(names, updated.gallery)
}
```

It prints:

```text
slate moves from column 1, row 0 to column 2, row 0
```

An item is *settled* if it isn't pinned, and its earlier cell is open and has no pin on it, even if its features have changed. The other unpinned items are *newcomers*, and take free cells near their lookalikes. The *allowance* is the most settled items that may end up in other cells, and it's 0 if you leave it out. Here charcoal is the newcomer, and the allowance of 1 lets slate make way for it.

A gallery that grows one item at a time gets rough, whatever the allowance, so arrange it afresh now and then. A packed one with no allowance ends up no better than random.

## What's proved

The proofs cover every input, and say that a gallery follows the rules below. That similar items end up together is only tested.

**Every call ends.** `arrange` and `update` end on any input. They can panic only at the one check under "What's checked at run time". `Grid.new`, a grid's methods, `item_at` and `sharpest_borders` never panic on arguments that fit their types. The proofs don't cover running out of memory, or say how long a call takes.

**Grids**
- The open cells are those inside the grid that you didn't block, and `capacity` is how many there are. `cells` lists every cell, blocked or not, and `neighbors` lists the open cells that share a side with yours. Both list each once, in reading order.
- A grid is refused only if a size is negative or over 2^48, it has over 2^48 cells, or a blocked cell is outside it. Its error names one of those faults that it has.

**Requests,** fresh or updated
- A request is refused exactly when it has one of these faults, which are reported in this order:
  1. There are more items than open cells.
  2. A feature isn't finite, or the items' lists differ in length.
  3. A pin names no item, isn't on an open cell, or conflicts with another pin.
  4. An update doesn't have one entry in `earlier` for each item.
  5. Two items in an update give the same earlier cell.
- The error names a fault that the request really has. Its wording is only tested.
- No training starts for a request that's refused.
- Training is given your `seed` and `rounds`. What it does with them is only tested.

**The seating,** fresh or updated
- Every item gets exactly one open cell, no two share one, and `item_at` agrees with `seats`.
- Every pinned item is in its pin's cell, and the gallery's grid is the one that you gave.
- In a fresh packed gallery, only pinned items come after an empty open cell in reading order.
- The same goes for a packed update that has some allowance left. If it has none left, as with the default of 0, settled items may also stay in their earlier cells after a gap.

**Swaps, borders and the total,** fresh or updated. These proofs use the package's own rounded measure of how much two items differ. It's only tested that this is their straight-line distance, and that the numbers you get are in your units.
- A swap is kept only if it lowers the total difference between neighbors, and one that isn't kept changes nothing. Moving up in a packed update isn't a swap, and can raise the total.
- A swap that's tried is kept if it gains more than a margin for rounding. It's only tested that the margin is large enough, and that every useful swap is tried.
- Swaps leave the empty cells where they were, and none is tried beyond your `swap_reach`. That limit doesn't cover seating, in which the items that are being placed may trade cells at any distance.
- `borders` has each pair of neighboring items once, with their difference, and nothing else. The largest come first, and equal ones are in reading order.
- `total_difference` is the sum over those borders, and is the total that swaps lower.
- `sharpest_borders(n)` gives the `n` borders with the largest differences above 0, in order, or all of those if there are fewer. This assumes that no difference is NaN, which is only tested.

**Updates**
- No more settled items end up away from their earlier cells than your allowance, so with 0, none does.
- `moves` has exactly the items that had an earlier cell and are now elsewhere, in item order, with both cells. A move is forced just when its item wasn't settled.
- If no item is settled, the gallery is the one that `arrange` gives.

## What's checked at run time

Each time that two items are measured, the number of steps is checked to fit in an integer, and `arrange` or `update` panics if it doesn't. Features are first scaled to lie between -1 and 1, so that should take some 2^44 features to an item. The prover can't follow the scaling, so it's only tested, on generated features and those at the edges of a float's range.

## What's only tested

These things have held in every test, but aren't proved.

**Similar items end up together.** The tests check that shuffled rows and sheets of points come back in order, that one far-off item doesn't scramble the rest, and that most seeds gather a pinned item's lookalikes around it. They also compare the package with itself, on average over several galleries:
- Identical items are grouped about as well as nearly identical ones, within the limits under "Identical items".
- A packed gallery's total is at most 1.1 times what you get by blocking the spare cells yourself.
- When a batch of newcomers fills the free cells or is packed, the total is at most 1.1 times what you get by arranging all the items with the settled ones pinned.
- When 20 random colors join 200 with cells to spare, or 200 join 20, the mean difference at a border is at most 1.2 times a fresh gallery's.

**The numbers are right.** The differences and the total are compared with a plain model of straight-line distances, on generated galleries of up to 400 cells and 40 features. A number that fits in a float is never reported as infinity, and one that's clearly too large always is. The points for drawing fit the grid.

**The work is finished.** When the swaps end, no swap of two unpinned items within reach would lower the total by more than rounding, unless it would go over an update's allowance. Seating also settles by itself, before it reaches the limit that's used to prove that it ends. If it were cut short, the gallery would be valid, but rougher.

**Updates choose the right cells.** A plain model checks which cell a lone newcomer takes, which items move up in a packed update, and which cells that leaves filled. A larger allowance starts from the gallery that 0 gives, and updating a fresh gallery with nothing changed gives it back.

**Results can be repeated.** The same request gives the same gallery, however its pins are listed. The compiler does check that `arrange` and `update` use no clock, outside randomness or other port. Another seed, or another number of rounds, gives another arrangement of a gallery that's large enough.

**Awkward lists aren't slow.** A list with many copies or a long tail takes at most three times as long as an even one, and an update with only a few newcomers trains no map.

## Reference

| Call | What it gives |
|-|-|
| `Grid.new(shape, columns, rows, blocked)` | A `:square` grid, with four neighbors to a cell, or a `:hexagonal` one, with six. Odd rows of hexagons are shifted right. |
| `arrange(items, grid, pins, options)` | A `Gallery`. It fails with an `ArrangeError`. |
| `update(items, grid, earlier, pins, options, allowance)` | An `Update`, with a `gallery` and its `moves`. It fails with an `ArrangeError` wherever `arrange` would, or else with an `EarlierCellsError`. |
| `gallery.seats[item]`, `gallery.item_at(cell)` | The seating, in either direction. |
| `gallery.borders`, `gallery.sharpest_borders(n)` | Each pair of neighboring items with their difference, largest first, or up to `n` of the largest. |
| `gallery.total_difference()` | The total. With the same cells filled, lower is smoother. |
| `grid.center(cell)`, `grid.corners(cell)`, `grid.side_between(a, b)` | Where to draw a cell or a border. Neighbors' centers are 1 apart. |
| `grid.capacity()`, `grid.cells()`, `grid.is_open(cell)`, `grid.neighbors(cell)` | What the grid has. |

### Options

| Option | Default | What it sets |
|-|-|-|
| `seed` | 0 | Which of many possible arrangements you get. |
| `rounds` | 20 | How many times the map is shown each item. |
| `swap_reach` | 3 | How many columns and rows apart two swapped items may be. With 0 there are no swaps, but items may still trade cells while they're being seated. |
| `packed` | false | Whether items take the earliest open cells, so that the spare cells come last. |

A gallery is a good arrangement and seldom the best possible, so it can pay to try a few seeds. But unless it's packed, each seed leaves other gaps, and with many cells to spare, few items touch at all. A lower total may then only mean fewer borders.

In a packed gallery, the spare cells are empty and not blocked, so the gallery has the grid that you gave. A pinned item stays at its pin, even among the spare cells.

`rounds` has to be at least 1, `allowance` at least 0, and `swap_reach` and the `n` of `sharpest_borders` from 0 to 2^56. Their types say so, and any other number panics where you pass it.

### How an update places items

- **An earlier cell** that's now blocked, pinned or outside the grid is no error. Its item becomes a newcomer, unless it has a pin of its own.
- **A lone newcomer** takes the free cell whose neighboring items differ least from it on average, unless the update is packed. Cells with no neighboring item come last, and ties go by reading order.
- **A batch of newcomers** with cells to spare chooses one at a time, and a large one can be rough. If they outnumber the settled items, a map is trained to seat them instead. If they fill the free cells, or the update is packed, a map is trained for any batch of two or more that's over one for each hundred settled items.
- **A larger allowance** starts from the same seating and permits more swaps, which leave the same cells filled. It goes to the first useful swaps that are found, which needn't be the best.
- **A packed update** gives newcomers the earliest free cells. If gaps are left among the items, the last unpinned item in reading order moves up into the first gap, the last but one into the second, and so on, however far that is. Each of those moves uses one of the allowance, and swaps get what's left.
- **To keep a gallery packed as you remove items, give an allowance,** since gaps that it doesn't cover stay open. If all that you did was remove items, one for each is enough. An allowance of the number of items is always enough.
- **A `Move`** has the `item`, `from`, `to` and `is_forced`, which means that the item wasn't settled. A new item has no move.

### Very large values and grids

One value that's over about a million times the others' spread makes the whole gallery rougher, so don't mark a missing value with a number such as 999999999. Differences are rounded to about a trillionth of the widest feature's range. So beside an item at 1e15, those at 0, 1 and 2 have a difference of 0, and sit in any order.

If a user types the grid's size, limit it before you call `Grid.new`. A grid that's too large for memory ends your program, with no error to catch.

### Identical items

Identical items differ by exactly 0, and are usually grouped about as well as nearly identical ones. On average over seeds, their total is at most about 1.2 times what it would be if you added noise of 0.001 to each feature. There are three known cases in which they do worse:

- **A feature is the same for every item.** Take 630 items on a square grid of 30 by 30, where item i has the features i mod 5, 0 and 0. Their total averages 35, against 12 with noise. With the first feature alone, it's 8 against 7, so leave constant features out.
- **The total is near 0.** If there's room to keep the kinds almost apart, a few more borders make a large ratio. Three colors that fill 90% of a grid of 24 by 24 gave 0.5, against 0.07 with noise.
- **One item is far off.** If it's over about 100,000 times the others' spread away, a grid with cells to spare can have about twice the total.

### Speed

Time grows with items × cells × features. These times are from bench/main.stet, on one core with a full grid, and none of the runs took more than 35 MB.

| Items | Features | Time |
|-:|-:|-:|
| 1,024 | 3 | 0.1 s |
| 1,024 | 128 | 1.2 s |
| 10,000 | 3 | 5 to 7 s |
| 10,000 | 64 | 2 minutes |
| 40,000 | 3 | 2 minutes |

A list with many copies of one item takes about as long as an even one. Features with a long tail, such as loudness, take about twice as long.

An update is quick unless it trains a map, and then it can take about as long as arranging. Adding one color to 9,999 takes about 0.05 s. Packing 7,500 colors on 100 by 100 takes about 4 s, and closing the gaps when a third are removed takes under 1 s.
