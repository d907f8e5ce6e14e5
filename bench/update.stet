// Arranges random colors on a square grid with one cell to spare, and then checks and times
// updates.

import lookalikes { Cell, Grid }
import random

fn main() -> u8 {
  side = parse(Env.args().map(arg => "{arg}")) else {
    Log.line("usage: update SIDE")
    return 2
  }

  var rng = random.new(1)
  grid = Grid.new(:square, side, side)
  colors = List.filled_by(grid.capacity(), _ => List.filled_by(3, _ => rng.float()))
  all_but_one = colors[..colors.size - 1]
  (before, arranging) = timed(() => lookalikes.arrange(all_but_one, grid))
  Console.print("arranging {all_but_one.size} colors: {arranging}")

  earlier: List<Cell?> = List.filled_by(colors.size, item => before.seats.get(item))
  same = lookalikes.update(all_but_one, grid, earlier[..all_but_one.size])
  is_same = same.gallery.seats == before.seats
    and same.gallery.borders == before.borders
    and same.gallery.total_difference() == before.total_difference()
    and same.moves.is_empty()
  Console.print("with nothing changed, the gallery is the same: {is_same}")

  (added, adding) = timed(() => lookalikes.update(colors, grid, earlier, allowance: 10))
  Console.print("adding one, with an allowance of 10: {added.moves.size} moves in {adding}")
  if is_same and added.moves.size <= 10 and adding < arranging / 5 { 0 } else { 1 }
}

type Side = Int where it >= 1

fn parse(args: [Text]) -> Side? {
  [side] = args else return none
  Side.of(try side.to_int())
}

fn timed<T: Owned, E>(work: fn() -> T fails E) -> (T, Duration) fails E {
  start = Clock.monotonic()
  answer = work()
  (answer, Clock.monotonic() - start)
}
