# Notes

## Open questions about the spec
None.

## Rules that must always hold
These hold for a fresh gallery and for an updated one.

1. Every item gets exactly one cell, which is on the grid and isn't blocked, and no two items share one. A pinned item is in the cell where I put it.
2. A request that makes sense gives me a gallery, and is never refused, endless or ended by a panic. Any other, such as one with too many items for the grid, is an error before any training starts.
3. The same request gives me the same gallery.
4. A swap is kept only if it lowers the total difference between neighbors.
5. The borders are those of the seating that I was given, with the largest difference first, and the total is theirs. The differences are those of my own features, so identical items differ by exactly 0.
6. In a packed gallery, no gap is left that a later item could have filled. A pinned item can't fill one, and nor can a settled item once the allowance is used up.
7. Identical items are grouped about as well as nearly identical ones, however full the grid is, within the limits that README.md gives under "Identical items".

These hold for an update.

8. No more settled items leave their earlier cells than I allowed. An item is settled if it isn't pinned, and its earlier cell is open and has no pin on it.
9. The list of moves has exactly the items that moved.

## Other rules that a user would notice
- No items, items with no features and a grid with no cells are all accepted. A pin or a blocked cell may be listed twice, and their order doesn't matter.
- Two items with the same earlier cell are refused whether or not it's open and they're pinned. Of several such pairs, the error names the first item that repeats a cell, and the one that gave it before.
- Identical items are shown to the map a little blurred, by the seed, and so are any within about a billionth of the widest feature's range of each other.
- A wide distance between families acts as one far-off item does. It doesn't scramble the rest, though the cells near it are rougher. Past about a million times their spread, the seating can't tell the rest apart, and only swaps sort them.
- Pins bend the map. A pin that goes against the map's order may sit among strangers.
- A blocked cell parts the items on either side of it, but the map's pull reaches across it.
- With over 2,000 features, the floats' own errors add to the rounding of a difference, up to a billionth for the pixels of a 512 by 512 icon.
- The total is added up exactly, and then rounded to a float. A difference or a total that's within the total's rounding of the largest float is reported as that, and not as infinity.
- Newcomers that choose their own cells do so in item order, each as a lone one would, and averages that are within rounding of the least count as ties.
- If a batch fills its cells or is packed, but is too small for a map, each free cell in reading order takes the newcomer that fits it best. Then newcomers trade cells where that lowers the total.
- A map for newcomers is trained around the settled items and the pins, and seats them as it would a fresh gallery, gaps and all. However they were seated, newcomers then swap among themselves.
- No swap takes the number of settled items that are away from their earlier cells past the allowance, even for a while.
