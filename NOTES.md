# Notes

## Open questions about the spec
- **Do empty cells count toward the total difference?** Here they don't: the total is over pairs of neighboring items. Moving an item away from all the others would then always lower it, so a swap only ever exchanges two items, and the empty cells stay where the seating left them.
- **Should spare cells be gathered at one edge?** Here they aren't: the map spreads the items over the whole grid. So 100 items on 20 by 20 cells have about 36 borders, and six on 5 by 5 may have none, which hardly reads as neighborhoods. The alternative is to fill a compact block of cells, which a caller gets today by blocking the rest.
- **Should one huge value be refused?** Here it isn't, though it makes the steps coarse for everyone. Beside an item at 1e15, those at 0, 1 and 2 have a difference of 0, and sit in any order. The alternatives are an error, or differences that are floats and totals that aren't exact.
- **Are the "examples" the items?** Here they are. The map is trained on the same vectors that it seats.
- **How many borders "differ most"?** The spec gives no cutoff, so the result ranks every border between two items, and the caller takes as many as it wants.

## Rules that must always hold
1. Every item gets exactly one cell, which is on the grid and isn't blocked, and no two items share one.
2. A pinned item is in the cell where I put it.
3. A swap is kept only if it lowers the total difference between neighbors.
4. Too many items for the grid is an error before any training starts, and a request that makes sense is never refused.
5. The borders are those of the seating that I was given, with the largest difference first, and the total is theirs.
6. The same items, grid, pins and options give me the same gallery.
7. A request that makes sense ends, without a panic.

## Other rules that a user would notice
- A border needs an item on both sides. Borders with equal differences are in reading order, and `sharpest_borders` leaves out those with no difference.
- Differences are rounded to about a trillionth of the widest feature's range, both for swaps and in the result, and a swap has to gain more than rounding could explain. With over 2,000 features the floats' own errors add to that, up to a billionth for the pixels of a 512 by 512 icon. The total is added up exactly, and then rounded to a float. A difference or a total that's too large for a float is reported as infinity.
- An odd item, or a gap between families, doesn't scramble the rest, though the cells near it are rougher. That holds until it's about a million times their spread. Past that the seating can't tell them apart, and only swaps sort them.
- Pins bend the map, so a pinned item's lookalikes tend to gather around it. A pin that goes against the map's order still holds, but may sit among strangers.
- A blocked cell parts the items on either side of it, but the map's pull reaches across it.
- A pin or a blocked cell may be listed twice, and their order doesn't matter. A blocked cell outside the grid is an error.
- If a request has several faults, too many items is reported first, then features, then pins.
- No items, items with no features and a grid with no cells are all accepted.
