# Reviews

## 2027-01-08, after the packed option (8d32e7b)

### Bugs

**1. Many copies of one item, among varied ones, take minutes where seconds would do.** A real list has these: blank icons, silent sounds, or the background color among a picture's pixels.

Input: 10,000 items of 8 features, of which 2,500 are the same, with the default options.

```stet
var rng = random.new(1)
items = List.filled_by(10_000, item => {
  List.filled_by(8, _ => if item < 2_500 { 1.0 } else { rng.float() })
})
gallery = lookalikes.arrange(items, Grid.new(:square, 100, 100))
```

The right answer is a gallery in about 10 s. README.md says that time grows with items × cells × features, and gives 8 to 14 s for 10,000 colors. The same size takes 7.5 s with no copies, 4.5 s if all are copies, and 16 s if noise of 0.001 is added to the copies.

The program took 89 s by itself, after `stet build`. These were timed with up to three running at once:

| Items, on a full square grid | Features | Copies | Time | With no copies |
|-:|-:|-:|-:|-:|
| 2,500 | 8 | 1,250 | 5.9 s | 0.6 s |
| 10,000 | 3 | 5,000 | 85 s | 7.7 s |
| 10,000 | 8 | 2,500 | 120 s | 9.9 s |
| 10,000 | 8 | 5,000 | 168 s | 9.9 s |
| 22,500 | 3 | 11,250 | 246 s | 32 s |

With 2,500 copies of 8 zeros, shuffled among the rest on 110 by 110, it took 74 s, or 68 s packed. With the copies' features drawn like any other item's, on 100 by 100, it took 48 s.

**2. Minor: the largest float, as a difference, is reported as infinity.** Input: the items `[0.0]` and `[F64.max_value()]` on 2 by 1. The border's difference and the total should be `F64.max_value()`, or within a trillionth of it, since NOTES.md keeps infinity for those that are too large for a float. The program gave infinity for both.

### For the owner to decide

- **By default, a packed update leaves a removed item's gap.** On 5 by 1, with 0, 20 and 30 at (0, 0), (2, 0) and (3, 0), packed and with no allowance given, nothing moves, (1, 0) stays empty, and there's no error. The ticket says that no such gap is left. This is the open question in NOTES.md. A caller also can't ask for every gap to be closed without counting the gaps or letting swaps move settled items.
- **Many newcomers can be much rougher than one more would be.** Take the points of a 40 by 40 sheet as items, settle the first 800 in their own cells, and add the other 800, shuffled, in a packed update. The mean difference at a border is 2.3 to 2.6. With 799 settled and 801 new, it's 1.0, which is perfect. Adding 1,250 random colors to 1,250 gives 0.167, against 0.118 for adding 1,251 to 1,249, and an allowance for every item only brings it to 0.166. The tickets leave the newcomers' places open, and NOTES.md gives the threshold.
- **One far-off value roughens the whole gallery, with no warning,** long before the trillionth that README.md warns of. With 1,600 colors from 0 to 1 on 40 by 40, the others' mean difference is 0.10 with one item at 1e6, 0.16 at 1e7, 0.30 at 1e8 and 0.59 at 1e13. A random seating gives about 0.66. A marker for a missing value, such as 999999999, would do it. NOTES.md gives the limit of about a million.

### Tried, with nothing else found

All through a caller that added the package with `stet add`.

- 20,000 random arrangements and updates of up to 56 cells, against an independent model: seats, pins, borders, totals, moves, the allowance, packed cells, a lone newcomer's cell, and no useful swap left. They had both shapes, blocked cells, repeated pins, many ties, 0 to 33 features at scales from 1e-300 to 1e306, and extreme seeds, reaches and allowances.
- 2,000 packed galleries with items removed. An allowance of one for each always closed the gaps.
- Known answers: shuffled sheets and ramps come back in order, and sheets nearly so with up to 390 pins. Packing is as smooth as blocking by hand, even on 8 by 1,000, and pins among the spare cells cost little.
- Times for 14 kinds of data on full, roomy, narrow and one-column grids, for grids of up to a million cells, and for updates of 10,000 items that were all edited or half new.
- Subnormal and huge features, empty grids, some errors' wording, and both examples in README.md.
