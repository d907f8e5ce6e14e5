# Reviews

## 2027-01-08, after the packed option (8d32e7b)

### Bugs

**1. Many copies of one item, among varied ones, take minutes where seconds would do.** A real list has these: blank icons, silent sounds, or the background color among a picture's pixels.

Input: 10,000 items of 8 features, of which 2,500 are the same, with the default options.

```stet
var rng = random.new(1)
items = List.filled_by(10_000, item => {
  List.filled_by(8, _ => if item < 2_500 { 1.0 } else { rng.float() })
})
gallery = lookalikes.arrange(items, Grid.new(:square, 100, 100))
```

The right answer is a gallery in about 10 s. README.md says that time grows with items × cells × features, and gives 8 to 14 s for 10,000 colors. The same size takes 7.5 s with no copies, 4.5 s if all are copies, and 16 s if noise of 0.001 is added to the copies.

The program took 89 s by itself, after `stet build`. These were timed with up to three running at once:

| Items, on a full square grid | Features | Copies | Time | With no copies |
|-:|-:|-:|-:|-:|
| 2,500 | 8 | 1,250 | 5.9 s | 0.6 s |
| 10,000 | 3 | 5,000 | 85 s | 7.7 s |
| 10,000 | 8 | 2,500 | 120 s | 9.9 s |
| 10,000 | 8 | 5,000 | 168 s | 9.9 s |
| 22,500 | 3 | 11,250 | 246 s | 32 s |

With 2,500 copies of 8 zeros, shuffled among the rest on 110 by 110, it took 74 s, or 68 s packed. With the copies' features drawn like any other item's, on 100 by 100, it took 48 s.

**2. Minor: the largest float, as a difference, is reported as infinity.** Input: the items `[0.0]` and `[F64.max_value()]` on 2 by 1. The border's difference and the total should be `F64.max_value()`, or within a trillionth of it, since NOTES.md keeps infinity for those that are too large for a float. The program gave infinity for both.

### For the owner to decide

- **By default, a packed update leaves a removed item's gap.** On 5 by 1, with 0, 20 and 30 at (0, 0), (2, 0) and (3, 0), packed and with no allowance given, nothing moves, (1, 0) stays empty, and there's no error. The ticket says that no such gap is left. This is the open question in NOTES.md. A caller also can't ask for every gap to be closed without counting the gaps or letting swaps move settled items.
- **Many newcomers can be much rougher than one more would be.** Take the points of a 40 by 40 sheet as items, settle the first 800 in their own cells, and add the other 800, shuffled, in a packed update. The mean difference at a border is 2.3 to 2.6. With 799 settled and 801 new, it's 1.0, which is perfect. Adding 1,250 random colors to 1,250 gives 0.167, against 0.118 for adding 1,251 to 1,249, and an allowance for every item only brings it to 0.166. The tickets leave the newcomers' places open, and NOTES.md gives the threshold.
- **One far-off value roughens the whole gallery, with no warning,** long before the trillionth that README.md warns of. With 1,600 colors from 0 to 1 on 40 by 40, the others' mean difference is 0.10 with one item at 1e6, 0.16 at 1e7, 0.30 at 1e8 and 0.59 at 1e13. A random seating gives about 0.66. A marker for a missing value, such as 999999999, would do it. NOTES.md gives the limit of about a million.

### Tried, with nothing else found

All through a caller that added the package with `stet add`.

- 20,000 random arrangements and updates of up to 56 cells, against an independent model: seats, pins, borders, totals, moves, the allowance, packed cells, a lone newcomer's cell, and no useful swap left. They had both shapes, blocked cells, repeated pins, many ties, 0 to 33 features at scales from 1e-300 to 1e306, and extreme seeds, reaches and allowances.
- 2,000 packed galleries with items removed. An allowance of one for each always closed the gaps.
- Known answers: shuffled sheets and ramps come back in order, and sheets nearly so with up to 390 pins. Packing is as smooth as blocking by hand, even on 8 by 1,000, and pins among the spare cells cost little.
- Times for 14 kinds of data on full, roomy, narrow and one-column grids, for grids of up to a million cells, and for updates of 10,000 items that were all edited or half new.
- Subnormal and huge features, empty grids, some errors' wording, and both examples in README.md.

## 2027-01-08, a second look at the same code (ba48b27)

The code hasn't changed, so the two bugs above are still open.

### Bugs

**1. Identical items are scattered among other kinds, where nearly identical ones come back in order.** A real list has these: star ratings, or icons that are described by a category or a palette color.

Input: 60 each of the values 0 to 4, in one row, with the default options.

```stet
items = List.filled_by(300, item => List.filled(1, F64(item % 5)))
gallery = lookalikes.arrange(items, Grid.new(:square, 300, 1))
```

The right answer is five runs in order, with a total of 4, or something close to it. README.md says that similar items are put together "even if many are identical". The program does find that answer for 100 such items, and for these 300 if noise of up to 0.001 is added to each.

It gave 15 runs and a total of 14. The row has stretches such as `1111000000011111011111` and `333343333334333344333344444`.

It's worse with more items, and on long grids. Here the items are `item % kinds`, on full square grids, over seeds 0 to 7. The last column arranges the items with that noise, and measures the result without it.

| Grid | Kinds | Total of plain bands | Total given | Separate patches | Total with noise |
|-|-:|-:|-:|-:|-:|
| 300 by 1 | 5 | 4 | 10 to 20 | 11 to 21 | 4 |
| 1,000 by 1 | 3 | 2 | 20 to 54 | 21 to 55 | 2 |
| 8 by 250 | 5 | 32 | 97 to 233 | 13 to 24 | 32 to 39 |
| 8 by 500 | 5 | 32 | 154 to 360 | 18 to 44 | 32 to 36 |
| 70 by 70 | 5 | 280 | 347 to 878 | 10 to 36 | 336 to 363 |

Hexagons and packed galleries do the same. On 1,000 by 1, noise of 1e-9 is enough to get 2. Sorting the items first, 200 rounds or a swap reach of 1,000 didn't get it for any of the eight seeds.

**2. Features with a long tail take minutes where seconds would do, with no two items the same.** Real ones are a sound's energy in each band, a file's size or a play count. Unlike the first review's bug 1, this needs no copies.

Input: 10,000 sounds with 8 bands, whose loudness spans 60 dB, with the default options.

```stet
var rng = random.new(1)
items = List.filled_by(10_000, _ => {
  loudness = F64(10).pow(-6.0 * rng.float())
  List.filled_by(8, _ => loudness * rng.float())
})
gallery = lookalikes.arrange(items, Grid.new(:square, 100, 100))
```

The right answer is a gallery in about 10 s, since README.md says that time grows with items × cells × features. Even features take 6.9 s, and the logarithms of these same ones take 8.4 s.

The program took 50 s by itself, after `stet build`. These were timed with up to three running at once, and the ranges are over `random.new(1)` to `random.new(4)`:

| Items, on a full square grid | Features | Time | With even features |
|-:|-|-:|-:|
| 10,000 | 8, as above | 53 to 76 s | 8 s |
| 22,500 | 8, as above, one draw | 343 s | 75 s |
| 10,000 | 3, each `1.0 / (1.0 - rng.float())` | 18 to 169 s | 6 to 8 s |
| 10,000 | 3, each `(3.0 * rng.normal()).exp()` | 27 to 117 s | 6 to 8 s |

The last two depend on the draw. The slowest were from `random.new(4)` and `random.new(1)`, in that order. A slow draw was as slow with swaps off.

### For the owner to decide

- **A gallery that grows one item at a time gets rough, whatever the allowance.** Adding 256 random colors to 16 by 16, one in each update, ends with a mean difference at a border of 0.38, against 0.18 for arranging them afresh. Packed, it's 0.67, which is no better than a random seating. An allowance for every item at every step only brings those to 0.30 and 0.31. Each step follows the rules, but README.md doesn't say to arrange afresh now and then.
- **A grid that's accepted but too large for memory ends the caller's program.** `Grid.new(:square, 1 << 24, 1 << 24)` stops with "ran out of memory", and gives no `GridError` to catch. It matters if a user types the size. README.md says that the proofs don't cover memory.

### Tried, with nothing else found

All through a caller that added the package with `stet add`.

- 50 histories of 60 updates, each from the last one's seats, which added, removed, edited and reordered items, and changed the size, shape, blocked cells, pins and packing. Seats, pins, moves, the allowance, totals and packed cells agreed with an independent model. Updating again with nothing changed and no allowance moved nothing, and reordering or repeating pins and blocked cells changed nothing.
- The same seats from a development build and an optimized one, and from eight tasks at once. The same seats too after scaling, shifting, negating or reordering the features, or adding a constant one of 1e300.
- Known answers: rows of up to 1,000 distinct values, even, skewed or in two clumps, come back sorted. Sheets that are stretched, hexagonal or cut to a ring, an L, a U or two rooms come back within 1.6 times their own total. Packing is about as smooth on 10,000 rows as on just enough.
- Times for up to 4,000 pins, swap reaches of up to 100, allowances from 10 to every item, items that differ in their last bit, and 768 features.
- The drawing points of every pair of cells on both shapes, cells at the ends of an Int's range, the demo and its arguments, and `stet prove deps` in the caller.
