// Lists of items for the tests to share.

import random

pub fn numbers(values: [Int]) -> List<List<F64>> { values.map(value => List.filled(1, F64(value))) }

// Item i has the one feature i mod `kinds`.
pub fn ratings(count: Size, kinds: Int) -> List<List<F64>> {
  numbers(List.filled_by(count, item => item % kinds))
}

pub fn random_items(count: Int, width: Int, seed: Int) -> List<List<F64>> {
  var rng = random.new(seed)
  List.filled_by(count, _ => List.filled_by(width, _ => rng.float()))
}
