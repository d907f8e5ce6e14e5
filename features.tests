fn difference(items: [List<F64>], a: Int, b: Int) -> F64 {
  features = Features.of(items)
  features.in_callers_units(features.difference(a, b))
}

test "a difference is the straight-line distance, in the caller's units" {
  unit = F64(1).ldexp(each(-1060, -600, 0, 600, 1020))
  expect difference([[0.0, 0.0], [3.0 * unit, -4.0 * unit]], 0, 1) == 5.0 * unit
}

test "a large offset that all items share doesn't hide their differences" {
  expect difference([[1e15, 1e300], [1e15 + 0.25, 1e300]], 0, 1) == 0.25
}

test "the largest floats can be compared" {
  items: List<List<F64>> = [[F64.max_value()], [F64.min_value()], [0.0]]
  features = Features.of(items)
  expect features.difference(0, 1) == 2 * features.difference(0, 2)
}

test "items that are equal, or have no features, don't differ" {
  expect difference([[7.0], [7.0]], 0, 1) == 0.0
  expect difference([[], []], 0, 1) == 0.0
  expect Features.of([]).count == 0
}

type Finite = F64 where it.is_finite()

test "any finite features are scaled to lie between -1 and 1" (pairs: List<(Finite, Finite)>) {
  features =
    Features.of(pairs.map(((x, y)) => List.filled_by(2, i => if i == 0 { F64(x) } else { F64(y) })))
  expect features.values.all(value => -1.0 <= value <= 1.0)
}

// The next three tests stand in for a proof that `unmeasurable` is never reached.

test "features at the edges of a float's range are scaled, and can be measured" {
  tiny = F64.from_bits(1)
  sizes = [
    0.0,
    tiny,
    2.0 * tiny,
    3.0 * tiny,
    F64.smallest_normal(),
    1.0,
    1.0 + F64.epsilon(),
    F64.from_bits(F64.max_value().bits() - 1),
    F64.max_value(),
  ]
  edges = sizes.flat_map(size => [size, -size])
  for x in edges {
    for y in edges {
      for z in edges {
        features = Features.of([[x, y], [y, z], [x, z]])
        expect features.values.all(value => -1.0 <= value <= 1.0)
        expect features.in_callers_units(features.difference(0, 1)) >= 0.0
        expect (features.difference(0, 1) == 0) == (x == y and y == z)
      }
    }
  }
}

type Width = Int where 1 <= it <= 9

test "any two items with finite features can be measured" (values: List<Finite>, width: Width) {
  items =
    List.filled_by(values.size / width, item => values[item * width..][..width].map(x => F64(x)))
  for item in 0..items.size { expect difference(items, 0, item) >= 0.0 }
}

test "items that are opposite in each of very many features can be measured" {
  expect difference([List.filled(1 << 18, -3.0), List.filled(1 << 18, 3.0)], 0, 1) == 6.0 * 512.0
}
