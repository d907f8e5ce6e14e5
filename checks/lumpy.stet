// Checks that a list with many copies or a long tail takes at most three times as long to arrange
// as an even one, on a full square grid. Given a usual total, it also allows only 5% more.

import lookalikes { Grid }
import random

import /support/timing { Side, parse_side, timed }

table Lumps   | width: Size {
  blank_icons | 8
  half_white  | 3
  sounds      | 8
  skewed      | 3
}

data Trial { side: Side, lumps: Lumps, draw: Int, usual_total: F64 }

// Other programs can slow either run, so a list is only too slow if it's so each time.
const tries = 3

fn main() -> u8 {
  trial = parse(Env.args().map(arg => "{arg}")) else {
    Log.line("usage: lumpy SIDE blank_icons|half_white|sounds|skewed DRAW [USUAL_TOTAL]")
    return 2
  }

  var rng = random.new(trial.draw)
  grid = Grid.new(:square, trial.side, trial.side)
  lumpy = make_items(trial.lumps, grid.capacity(), edit rng)
  even = lumpy.map(item => item.map(_ => rng.float()))
  for _ in 0..tries {
    (_, usual) = timed(() => lookalikes.arrange(even, grid))
    (gallery, took) = timed(() => lookalikes.arrange(lumpy, grid))
    total = gallery.total_difference()
    Console.print("{trial.lumps.name}: total {total.to_fixed(1)} in {took}, and even in {usual}")
    if took <= usual * 3 {
      return if total <= 1.05 * trial.usual_total { 0 } else { 1 }
    }
  }

  1
}

fn parse(args: [Text]) -> Trial? {
  [side, lumps, draw, ..] = args else return none
  Trial {
    side: try parse_side(side),
    lumps: try Lumps.from_name(lumps),
    draw: try draw.to_int(),
    usual_total: if args.get(3) is some(total) { try total.to_float() } else { F64.infinity() },
  }
}

fn make_items(lumps: Lumps, count: Int, edit rng: random.Rng) -> List<List<F64>> {
  List.filled_by(count, item => {
    loudness = if lumps is :sounds { F64(10).pow(-6.0 * rng.float()) } else { 1.0 }
    List.filled_by(lumps.width, _ => match lumps {
      :blank_icons => if item < count / 4 { 1.0 } else { rng.float() }
      :half_white => if item < count / 2 { 1.0 } else { rng.float() }
      :sounds => loudness * rng.float()
      :skewed => (3.0 * rng.normal()).exp()
    })
  })
}
