// Times `arrange` on a full hexagonal grid, and checks that every item got a cell of its own.

import lookalikes { Grid }
import random

// How the items are spread. All but `even` make many items bid for the same few cells.
type Spread = even | clumps | twins | outlier

fn main() -> u8 {
  (side, width, spread) = parse(Env.args().map(arg => "{arg}")) else {
    Log.line("usage: bench SIDE FEATURES even|clumps|twins|outlier")
    return 2
  }

  items = make_items(Int(side) * Int(side), width, spread)
  start = Clock.monotonic()
  gallery = lookalikes.arrange(items, Grid.new(:hexagonal, side, side))
  took = Clock.monotonic() - start
  Console.print(
    "{items.size} items, {width} features, {spread.name}: total {gallery.total_difference().to_fixed(1)} in {took}"
  )
  if Set.of(gallery.seats).size == items.size { 0 } else { 1 }
}

fn parse(args: [Text]) -> (u16, u16, Spread)? {
  [side, width, spread] = args else return none
  (try u16.of(try side.to_int()), try u16.of(try width.to_int()), try Spread.from_name(spread))
}

fn make_items(count: Int, width: Size, spread: Spread) -> List<List<F64>> {
  var rng = random.new(1)
  families = List.filled_by(5, _ => List.filled_by(width, _ => rng.float()))
  List.filled_by(count, item => {
    family = families[min(rng.below(5), rng.below(5))]
    family.map(middle => match spread {
      :even => rng.float()
      :clumps => middle + 0.02 * rng.normal()
      :twins => middle
      :outlier => if item == 0 { 1000.0 } else { rng.float() }
    })
  })
}
