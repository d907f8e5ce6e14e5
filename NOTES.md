# Notes

## Open questions about the spec
None.

## Rules that must always hold
Rules 1 to 7 and 10 to 12 hold for a fresh gallery and for an updated one.

1. Every item gets exactly one cell, which is on the grid and isn't blocked, and no two items share one.
2. A pinned item is in the cell where I put it.
3. A swap is kept only if it lowers the total difference between neighbors.
4. Too many items for the grid is an error before any training starts, and a request that makes sense is never refused.
5. The borders are those of the seating that I was given, with the largest difference first, and the total is theirs.
6. The same items, grid, pins and options give me the same gallery. For an update, that's with the same earlier cells and allowance.
7. A request that makes sense ends, without a panic.
8. No more settled items leave their earlier cells than I allowed. An item is settled if it isn't pinned, and its earlier cell is open and has no pin on it.
9. The list of moves has exactly the items that moved.
10. In a packed gallery, no gap is left that a later item could have filled. A pinned item can't fill one, and nor can a settled item once the allowance is used up.
11. Identical items are grouped about as well as nearly identical ones, however full the grid is, except in the cases that README.md gives under "Identical items".
12. The differences that I'm given are those of my own features, so identical items differ by exactly 0.

## Other rules that a user would notice
- Empty cells don't count toward the total, so a swap only ever exchanges two items, and the empty cells stay where the seating left them.
- The map is trained on the items themselves. Identical ones are shown to it a little blurred, by the seed, and so are any within about a billionth of the widest feature's range of each other.
- A border needs an item on both sides. Borders with equal differences are in reading order, and `sharpest_borders` leaves out those with no difference.
- Differences are rounded to about a trillionth of the widest feature's range, both for swaps and in the result, and a swap has to gain more than rounding could explain. With over 2,000 features the floats' own errors add to that, up to a billionth for the pixels of a 512 by 512 icon. The total is added up exactly, and then rounded to a float. A difference or a total that's too large for a float is reported as infinity, unless it's within the total's rounding of the largest float, and then it's reported as that.
- An odd item, or a gap between families, doesn't scramble the rest, though the cells near it are rougher. That holds until it's about a million times their spread. Past a million the seating can't tell them apart, and only swaps sort them.
- Pins bend the map, so a pinned item's lookalikes tend to gather around it. A pin that goes against the map's order still holds, but may sit among strangers.
- A blocked cell parts the items on either side of it, but the map's pull reaches across it.
- A pin or a blocked cell may be listed twice, and their order doesn't matter. A blocked cell outside the grid is an error.
- If a request has several faults, too many items is reported first, then features, then pins.
- No items, items with no features and a grid with no cells are all accepted.
- In an update, an unpinned item that isn't settled is a newcomer. An earlier cell that's now blocked, outside the grid or pinned is no error. If no item is settled, the gallery is the one that arranging afresh gives.
- Unless the update is packed, a lone newcomer takes the free cell whose neighboring items differ least from it on average. Cells with no neighboring item come last, and ties go by reading order. Averages that are within rounding of the least count as ties.
- With cells to spare, several newcomers do the same, one at a time in item order, and then swap among themselves. But if they outnumber the settled items, a map is trained around those and the pins, and seats them as it would a fresh gallery, gaps and all.
- If the newcomers fill the free cells, or the update is packed, that map is trained for any batch of two or more that's over one for each hundred settled items. In a smaller batch, each free cell in reading order takes the newcomer that fits it best, and then newcomers trade cells where that lowers the total. Trades are part of seating, so they happen at any distance, even with a `swap_reach` of 0.
- In a packed update, newcomers get only the earliest free cells, of which there's one for each. Then the last unpinned item moves up into the first gap, the last but one into the second, and so on while the allowance lasts. No gap is closed past it. Swaps get what's left of it.
- An allowance above 0 starts from the gallery that 0 gives, and only adds swaps, after any moves up in a packed update. It counts the settled items that are away from their earlier cells, and no swap takes that count past it, even for a while. At any allowance, no useful swap is left that's within reach and fits.
- A move is forced if its item wasn't settled. Moves are in item order, and a new item has none.
- An update reports a fresh request's faults first, then a wrong number of earlier cells, then two items with the same earlier cell, whether or not it's open and they're pinned. Of several such pairs, it names the first item that repeats a cell, and the one that gave it before. Nothing is trained for a refused update.
