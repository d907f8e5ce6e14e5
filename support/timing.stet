// What the programs that time the package share.

// The number of columns in a grid that has as many rows.
pub type Side = Int where 1 <= it <= 65_535

pub fn parse_side(text: Str) -> Side? { Side.of(try text.to_int()) }

// The work's answer, and how long it took.
pub fn timed<T: Owned, E>(work: fn() -> T fails E) -> (T, Duration) fails E {
  start = Clock.monotonic()
  answer = work()
  (answer, Clock.monotonic() - start)
}
