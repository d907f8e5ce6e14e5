// The items' feature vectors, and how different two items are.

import math

// A difference is a whole number of steps, so totals are exact, and rounding can't make a swap and
// its reverse both look like gains. A step is about a trillionth of the widest feature's range.
const step_bits = 40
const steps_per_unit = F64(1 << step_bits)

// A hexagon has six sides, and shares each with another.
const most_borders_per_item = 3.0

// The items' vectors, one after another. They're moved to center on 0, and all scaled by the same
// power of two to lie between -1 and 1, so squaring one can't overflow whatever units it came in.
internal type Features {
  internal readonly count: Size,
  internal readonly width: Size,
  // A difference is within this many steps of the true distance.
  internal readonly error: i128 where 1 <= it <= 1 << 80,
  values: List<F64>,
  exponent: Int where -1100 <= it <= 1100,
}
  claim @values.size == @count * @width

// The items' numbers have to be finite.
internal fn Features.of(items: [List<F64>]) -> Features {
  proved require every item in items { item.size == items[0].size }
  claim result.count == items.size
  claim never panics

  width = items.first()?.size else 0
  var middles = List<F64>(), reach = 0.0
  for feature in 0..width {
    var low = F64.infinity(), high = -F64.infinity()
    for item in items {
      (low, high) = (min(low, item[feature]), max(high, item[feature]))
    }

    middle = low / 2.0 + high / 2.0
    middles.push(middle)
    reach = max(reach, max(high - middle, middle - low))
  }

  (_, exponent) = reach.frexp()
  var values = List<F64>()
  for item in items {
    for feature, value in item { values.push((value - middles[feature]).ldexp(-exponent)) }
  }

  Features { count: items.size, width, error: error_in_steps(width), values, exponent }
}

// One step covers rounding to a whole number. Each float operation adds at most a part in 2^53 of a
// distance, which is at most 2^41 steps times the root of the width. `math` adds up the squares in
// 32 running sums, and there are under 16 other roundings. Up to 2,000 features, that's still one
// step.
fn error_in_steps(width: Size) -> i128 {
  claim 1 <= result <= 1 << 80

  1 + i128(width.isqrt() + 1) * i128(width / 32 + 16) / 4096
}

internal fn Features.vector(self, item: Int) -> [F64] {
  proved require 0 <= item < @count
  claim result.size == @width
  claim never panics

  @values[item * @width..][..@width]
}

internal fn Features.vectors(self) -> List<List<F64>> {
  claim result.size == @count and every vector in result { vector.size == @width }
  claim never panics

  List.filled_by(@count, item => copy @vector(item))
}

// The straight-line distance between two items, in steps.
internal fn Features.difference(self, a: Int, b: Int) -> Int {
  proved require 0 <= a < @count and 0 <= b < @count
  claim result == @difference_or_zero(a, b)

  @measure(min(a, b), max(a, b)) else unmeasurable()
}

// The one panic that the proofs allow, since they can't follow the floats through their scaling.
internal fn unmeasurable() -> never { panic("scaled features lie between -1 and 1") }

// The difference for claims, which is 0 if either item is missing. It's always measured from the
// lower item, so the order can't matter.
internal spec fn Features.difference_or_zero(self, a: Int?, b: Int?) -> Int {
  claim result >= 0

  if a is some(x) and b is some(y) and 0 <= x < @count and 0 <= y < @count {
    @measure(min(x, y), max(x, y)) else 0
  } else {
    0
  }
}

fn Features.measure(self, a: Int, b: Int) -> Int? {
  proved require 0 <= a < @count and 0 <= b < @count
  claim never panics

  (squared_distance(@vector(a), @vector(b)).sqrt() * steps_per_unit + 0.5).to_int(low: 0)
}

// Converts a difference or a total to the units that the caller's features are in. If it may only
// have been rounded past the largest float, it's given as that. Both are allowed a whole total's
// rounding, so that a border is never infinity while its total isn't.
internal fn Features.in_callers_units(self, steps: i128) -> F64 {
  rounding = most_borders_per_item * F64(@count) * F64(@error)
  could_fit = (F64(steps) - rounding).ldexp(@exponent - step_bits) <= F64.max_value()
  units = F64(steps).ldexp(@exponent - step_bits)
  if could_fit { min(units, F64.max_value()) } else { units }
}

inline fn squared_distance(a: [F64], b: [F64]) -> F64 {
  math.sum_of_pairs(a, b, (x, y) => (x - y) * (x - y))
}
