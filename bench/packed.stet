// Packs random colors into three quarters of a hexagonal grid, removes every third, and checks and
// times the update that closes the gaps.

import lookalikes { Cell, Gallery, Grid, Options }
import random

fn main() -> u8 {
  side = parse(Env.args().map(arg => "{arg}")) else {
    Log.line("usage: packed SIDE")
    return 2
  }

  var rng = random.new(1)
  (grid, options) = (Grid.new(:hexagonal, side, side), Options { packed: true })
  colors = List.filled_by(grid.capacity() * 3 / 4, _ => List.filled_by(3, _ => rng.float()))
  start = Clock.monotonic()
  before = lookalikes.arrange(colors, grid, [], options)
  arranged = Clock.monotonic()
  Console.print("arranging {colors.size} colors: {arranged - start}")

  kept = List.filled_by(colors.size, item => item).filter(item => item % 3 != 0)
  earlier: List<Cell?> = kept.map(item => before.seats[item])
  after = lookalikes.update(kept.map(item => colors[item]), grid, earlier, [], options, kept.size)
  Console.print("keeping {kept.size}: {after.moves.size} moves in {Clock.monotonic() - arranged}")
  if fills_first_cells(before) and fills_first_cells(after.gallery) { 0 } else { 1 }
}

fn parse(args: [Text]) -> u16? {
  [side] = args else return none
  u16.of(try side.to_int())
}

fn fills_first_cells(gallery: Gallery) -> Bool {
  Set.of(gallery.seats) == Set.of(gallery.grid.cells()[..gallery.seats.size])
}
