// Checks the benchmark's jobs, with thousands of items each.

import lookalikes { Gallery }

import /support/timing { Side }
import /support/workloads { Spread, add_one_color, fill_grid, remove_a_third }

fn main() -> u8 {
  verdicts = Spread.all.map(spread => seats_everyone(48, 3, spread))
    + [seats_everyone(32, 256, :clumps), updates_in_place(100), stays_packed(100)]
  if verdicts.has(false) { 1 } else { 0 }
}

fn seats_everyone(side: Side, width: Size, spread: Spread) -> Bool {
  (gallery, _) = fill_grid(side, width, spread)
  cells = Set.of(gallery.seats).size
  Console.print("{side * side} items, {width} features, {spread.name}: {cells} cells are filled")
  cells == side * side
}

// With nothing changed, the gallery is the same. Adding one color keeps to its allowance, and takes
// under a fifth of the time that arranging did.
fn updates_in_place(side: Side) -> Bool {
  added = add_one_color(side, allowance: 10)
  before = added.before
  same = lookalikes.update(added.colors, before.grid, before.seats.map(cell => cell))
  is_same = same.gallery.seats == before.seats
    and same.gallery.borders == before.borders
    and same.gallery.total_difference() == before.total_difference()
    and same.moves.is_empty()
  Console.print("with nothing changed, the gallery is the same: {is_same}")

  moves = added.after.moves.size
  Console.print("adding one: {moves} moves in {added.updating}, and arranging in {added.arranging}")
  is_same and moves <= 10 and added.updating < added.arranging / 5
}

fn stays_packed(side: Side) -> Bool {
  removed = remove_a_third(side)
  is_packed = fills_first_cells(removed.before) and fills_first_cells(removed.after.gallery)
  Console.print("the gallery is packed before and after a third is removed: {is_packed}")
  is_packed
}

fn fills_first_cells(gallery: Gallery) -> Bool {
  Set.of(gallery.seats) == Set.of(gallery.grid.cells()[..gallery.seats.size])
}
