# lookalikes

Arranges items on a grid of squares or hexagons so that similar ones sit together, for a picker of swatches, icons or sounds. It trains a self-organizing map on the items, seats them one per cell, and improves the seating by swaps. You can pin items, block cells and keep the spare cells at the end, and later update the gallery without shuffling it.

## Using it

Add the package with `stet add PATH/TO/lookalikes me/lookalikes`. Then give each item a list of numbers that describe it:

```stet
import me/lookalikes { Cell, Grid, Pin }

fn main() {
  names = ["red", "navy", "orange", "sky", "yellow"]
  items: List<List<F64>> = [
    [1.0, 0.0, 0.0],
    [0.0, 0.0, 0.5],
    [1.0, 0.6, 0.0],
    [0.3, 0.5, 1.0],
    [1.0, 1.0, 0.0],
  ]

  grid = Grid.new(:square, 3, 2, blocked: [Cell { column: 2, row: 1 }])
  gallery = lookalikes.arrange(items, grid, [Pin { item: 1, cell: Cell { column: 0, row: 0 } }])

  for item, cell in gallery.seats { Console.print("{names[item]} is at {cell}") }
  for border in gallery.sharpest_borders(1) {
    Console.print("the sharpest border is between {border.a} and {border.b}")
  }
}
```

Two items differ by the straight-line distance between their lists, so scale each feature by how much it should count.

**One value that's over about a million times the others' spread makes the whole gallery rougher,** so don't mark a missing value with a number such as 999999999. Differences are rounded to about a trillionth of the widest feature's range, so beside an item at 1e15, those at 0, 1 and 2 have a difference of 0, and sit in any order.

| Call | What it gives |
|-|-|
| `Grid.new(shape, columns, rows, blocked)` | A `:square` grid, with four neighbors to a cell, or a `:hexagonal` one, with six. Odd rows of hexagons are shifted right. |
| `arrange(items, grid, pins, options)` | A `Gallery`. It fails if there are more items than open cells, if features aren't finite or the lists differ in length, or if a pin can't hold. |
| `update(items, grid, earlier, pins, options, allowance)` | An `Update`, with a `gallery` and its `moves`. See "Updating a gallery". |
| `gallery.seats[item]`, `gallery.item_at(cell)` | The seating, in either direction. An item is its position in your list. |
| `gallery.borders`, `gallery.sharpest_borders(n)` | Each pair of neighboring items with their difference, largest first, or up to `n` of the largest. |
| `gallery.total_difference()` | The sum over all the borders. With the same cells filled, lower is smoother. |
| `grid.center(cell)`, `grid.corners(cell)`, `grid.side_between(a, b)` | Where to draw a cell or a border. Neighbors' centers are 1 apart. |
| `grid.capacity()`, `grid.cells()`, `grid.is_open(cell)`, `grid.neighbors(cell)` | What the grid has. |

`Options` has a `seed` (0), the `rounds` of training (20), `swap_reach` (3), which is how many columns and rows apart two swapped items may be, and `packed` (false). The result is a good arrangement and seldom the best possible, so it can pay to try a few seeds.

Unless the gallery is packed, spare cells end up as gaps among the items, and with many to spare, few items touch at all. Each seed leaves other gaps, so a lower total may then only mean fewer borders.

With `Options { packed: true }`, items fill the grid as words fill a page. They take the earliest open cells in reading order, and the spare cells come last. Those are empty and not blocked, so the gallery has the grid that you gave. A pinned item stays at its pin, even among the spare cells. To keep a gallery packed as items are removed, give `update` the option and an allowance.

`rounds` has to be at least 1, `allowance` at least 0, and `swap_reach` and the `n` of `sharpest_borders` from 0 to 2^56. Their types say so, and any other number panics where you pass it.

**If a user types the grid's size, limit it** before you call `Grid.new`. A grid that's too large for memory ends your program, with no error to catch.

The demo draws a picker of 300 colors, with its sharpest borders:

    stet build demo/main.stet -o tmp/demo
    tmp/demo hexagonal > tmp/picker.svg

## Updating a gallery

To add, remove or edit items, or change the grid, while the rest stay put, give `update` each item's earlier cell, or none if it's new. Leave out the items that you removed. An item's position in the list may change, so save its cell under a name of your own:

```stet
import io
import json
import me/lookalikes { Cell, Gallery, Grid }

fn save_seats(names: [Text], gallery: Gallery) {
  var seats = Map<Text, (Int, Int)>()
  for item, cell in gallery.seats { seats[names[item]] = (cell.column, cell.row) }
  io.save("seats.json", json.encode(seats))
}

// Each item's saved cell, or none if it's new.
fn load_seats(names: [Text]) -> List<Cell?> {
  seats = json.decode<Map<Text, (Int, Int)>>(io.read("seats.json"))
  names.map(name => seats.get(name).map(((column, row)) => Cell { column, row }))
}

fn main() {
  grid = Grid.new(:square, 4, 1)
  first = lookalikes.arrange([[0.0], [0.4], [0.8], [1.0]], grid)
  save_seats(["black", "slate", "silver", "white"], first)

  // Later, silver has been removed, and charcoal is new.
  names: List<Text> = ["black", "charcoal", "slate", "white"]
  items: List<List<F64>> = [[0.0], [0.2], [0.4], [1.0]]
  updated = lookalikes.update(items, grid, load_seats(names), allowance: 1)
  for move in updated.moves {
    Console.print("{names[move.item]} moves from {move.from} to {move.to}")
  }

  save_seats(names, updated.gallery)
}
```

- **Who stays.** A pinned item goes to its pin. Any other is *settled* if its earlier cell is open and has no pin on it, even if its features have changed. The rest are *newcomers*, so an earlier cell that's now blocked, pinned or outside the grid is no error. If no item is settled, you get the gallery that `arrange` gives.
- **Newcomers** take free cells near their lookalikes. Unless the update is packed, a lone one takes the cell whose neighboring items differ least from it on average. Cells with no neighboring item come last, and ties go by reading order. If newcomers fill the free cells, or the update is packed, a batch of any size is about as smooth as arranging all the items with the settled ones pinned. With cells to spare, they choose one at a time unless they outnumber the settled items, and a large batch can be rougher.
- **Arrange afresh now and then.** A gallery that grows one item at a time gets rough, whatever the allowance. A packed one with no allowance ends up no better than random.
- **The allowance** is the most settled items that may end up in other cells. It's 0 if you leave it out. A larger one starts from the same seating and permits more swaps, which leave the same cells filled. It goes to the first useful swaps that are found, which needn't be the best.
- **A packed update** gives newcomers the earliest free cells. If gaps are left among the items, the last unpinned items in reading order move up into the first gaps, however far that is, and then swaps follow. Those items are settled, so their moves aren't forced, and **each uses one of the allowance**. Gaps that it doesn't cover stay open, so with the default of 0, nothing moves up. If all that you did to a packed gallery was remove items, an allowance of one for each is enough. An allowance of the number of items is always enough.
- **The moves** list each item that had an earlier cell and is now elsewhere, in item order. A `Move` has the `item`, `from`, `to` and `is_forced`, which means that the item wasn't settled.
- **Failures.** It fails with an `ArrangeError` wherever `arrange` would. Otherwise it fails with an `EarlierCellsError` if there isn't one entry for each item, or else if two items give the same cell.

## Identical items

Identical items differ by exactly 0, and are usually grouped about as well as nearly identical ones. On average over seeds, their total is at most about 1.2 times what it would be if you added noise of 0.001 to each feature. There are three known cases in which they do worse:

- **A feature is the same for every item.** Take 630 items on a square grid of 30 by 30, where item i has the features i mod 5, 0 and 0. Their total averages 35, against 12 with noise. With the first feature alone, it's 8 against 7, so leave constant features out.
- **The total is near 0.** If there's room to keep the kinds almost apart, a few more borders make a large ratio. Three colors that fill 90% of a grid of 24 by 24 gave 0.5, against 0.07 with noise.
- **One item is far off.** If it's over about 100,000 times the others' spread away, a grid with cells to spare can have about twice the total.

## Speed

Time grows with items × cells × features. These are from bench/main.stet, on one core with a full grid, and none took more than 35 MB.

| Items | Features | Time |
|-:|-:|-:|
| 1,024 | 3 | 0.1 s |
| 1,024 | 128 | 1.2 s |
| 10,000 | 3 | 5 to 7 s |
| 10,000 | 64 | 2 minutes |
| 40,000 | 3 | 2 minutes |

A list with many copies of one item takes about as long as an even one. Features with a long tail, such as loudness, take about twice as long, by slow/lumpy.sh.

An update is quick unless it trains a map, and then it can take about as long as arranging. If its newcomers fill the free cells, or it's packed, it trains one for a batch of two or more that's over one for each hundred settled items. Otherwise it does so only if they outnumber the settled items. Adding one color to 9,999 takes about 0.05 s. Packing 7,500 colors on 100 by 100 takes about 4 s, and closing the gaps when a third are removed takes under 1 s.

## What's proved

The proofs say that a gallery follows the rules below. That similar items end up together is only tested.

**Every call ends.** `arrange` and `update` end on any input. They can panic only at the one check under "What's checked at run time". `Grid.new`, a grid's methods, `item_at` and `sharpest_borders` never panic on arguments that fit their types. The proofs don't cover running out of memory, or say how long a call takes.

**Grids**
- The open cells are those inside the grid that you didn't block, and `capacity` is how many there are. `cells` lists every cell, blocked or not, and `neighbors` lists the open cells that share a side with yours. Both list each once, in reading order.
- A grid is refused only if a size is negative or over 2^48, it has over 2^48 cells, or a blocked cell is outside it. Its error names one of those faults that it has.

**Requests,** fresh or updated
- A request is refused exactly when it has one of these faults, which are reported in this order:
  1. There are more items than open cells.
  2. A feature isn't finite, or the items' lists differ in length.
  3. A pin names no item, isn't on an open cell, or conflicts with another pin.
  4. An update doesn't have one entry in `earlier` for each item.
  5. Two items in an update give the same earlier cell.
- The error names a fault that the request really has. Its wording is only tested.
- No training starts for a request that's refused.
- Training is given your `seed` and `rounds`. What it does with them is only tested.

**The seating,** fresh or updated
- Every item gets exactly one open cell, no two share one, and `item_at` agrees with `seats`.
- Every pinned item is in its pin's cell, and the gallery's grid is the one that you gave.
- In a fresh packed gallery, only pinned items come after an empty open cell in reading order.
- The same goes for a packed update that has some allowance left. If it has none left, as with the default of 0, settled items may also stay in their earlier cells after a gap.

**Swaps, borders and the total,** fresh or updated. These proofs use the package's own rounded measure of how much two items differ. It's only tested that this is their straight-line distance, and that the numbers you get are in your units.
- A swap is kept only if it lowers the total difference between neighbors, and one that isn't kept changes nothing. Moving up in a packed update isn't a swap, and can raise the total.
- A swap that's tried is kept if it gains more than a margin for rounding. It's only tested that the margin is large enough, and that every useful swap is tried.
- Swaps leave the empty cells where they were, and none is tried beyond your `swap_reach`. That limit doesn't cover seating, in which the items that are being placed may trade cells at any distance.
- `borders` has each pair of neighboring items once, with their difference, and nothing else. The largest come first, and equal ones are in reading order.
- `total_difference` is the sum over those borders, and is the total that swaps lower.
- `sharpest_borders(n)` gives the `n` borders with the largest differences above 0, in order, or all of those if there are fewer. This assumes that no difference is NaN, which is only tested.

**Updates**
- No more settled items end up away from their earlier cells than your allowance, so with 0, none does.
- `moves` has exactly the items that had an earlier cell and are now elsewhere, in item order, with both cells. A move is forced just when its item wasn't settled.
- If no item is settled, the gallery is the one that `arrange` gives.

## What's checked at run time

Each time that two items are measured, the number of steps is checked to fit in an integer, and `arrange` or `update` panics if it doesn't. Features are first scaled to lie between -1 and 1, so that should take some 2^44 features to an item. The prover can't follow the scaling, so it's only tested, on generated features and those at the edges of a float's range.

## What's only tested

- Differences are straight-line distances. The borders and the total are compared with a plain model, on generated galleries of up to 400 cells and 40 features. One that fits in a float is never reported as infinity, and one that's clearly too large always is.
- When the swaps end, no swap of two unpinned items within reach would lower the total by more than rounding, unless it would go over an update's allowance.
- Which free cells newcomers take. A lone one's is compared with a plain model. Adding 20 random colors to 200, or 200 to 20, leaves the mean difference at a border at most 1.2 times a fresh gallery's, over ten draws.
- Batches that fill their cells or are packed, from 2 newcomers to half of the gallery, have a total of at most 1.1 times that of arranging with the settled items pinned, over several draws. Up to one newcomer for each hundred settled items trains nothing.
- Which cells a packed update fills when its allowance runs out, and that the last items move up, and no others. These are compared with a plain model.
- Packed, 200 or 60 random colors on 16 by 16 have a total of at most 1.1 times what blocking the spare cells gives, over ten draws.
- A larger allowance starts from the gallery that 0 gives, and updating a fresh gallery with nothing changed gives it back.
- The auction that seats the items settles by itself. It's proved to end because it holds at most 30 sales, of at most 1,000 bids for each item. If the last were cut short, the gallery would be valid, but rougher.
- The same request gives the same gallery, however its pins are listed. The compiler does check that `arrange` and `update` use no clock, outside randomness or other port.
- Another seed, or another number of rounds, gives another arrangement of a gallery that's large enough.
- Lists with many copies or a long tail take at most three times as long as even ones. slow/lumpy.sh checks that with 10,000 items.
- Identical items are grouped about as well as nearly identical ones, on grids from half full to full. Over many draws of ratings or a palette's colors, their total is at most 1.2 times what noise of 0.001 gives. A row of repeated numbers comes back in order, even with one item far off.
- Training and seating put similar items together, even if one is far from the rest, up to about a million times their spread. Most seeds gather a pinned item's lookalikes around it.
- The points for drawing fit the grid.
