// Times one large job, on a grid with SIDE columns and as many rows. It only measures, and the
// checks are in checks/.

import /support/timing { Side, parse_side }
import /support/workloads { Revision, Spread, add_one_color, fill_grid, remove_a_third }

type Job = fill(Side, u16, Spread) | add(Side) | remove(Side)

fn main() -> u8 {
  job = parse(Env.args().map(arg => "{arg}")) else {
    Log.line("usage: bench fill SIDE FEATURES even|clumps|twins|outlier")
    Log.line("       bench add SIDE")
    Log.line("       bench remove SIDE")
    return 2
  }

  match job {
    :fill(side, width, spread) => {
      (gallery, took) = fill_grid(side, width, spread)
      total = gallery.total_difference().to_fixed(1)
      Console.print("arranging {gallery.seats.size} items: a total of {total} in {took}")
    }
    :add(side) => print_times(add_one_color(side, allowance: 10))
    :remove(side) => print_times(remove_a_third(side))
  }

  0
}

fn parse(args: [Text]) -> Job? {
  match args {
    ["fill", side, width, spread] =>
      Job.fill(try parse_side(side), try u16.of(try width.to_int()), try Spread.from_name(spread))
    ["add", side] => Job.add(try parse_side(side))
    ["remove", side] => Job.remove(try parse_side(side))
    else => none
  }
}

fn print_times(revision: Revision) {
  Console.print("arranging {revision.colors.size} colors: {revision.arranging}")
  (count, moves) = (revision.after.gallery.seats.size, revision.after.moves.size)
  Console.print("updating to {count}: {moves} moves in {revision.updating}")
}
