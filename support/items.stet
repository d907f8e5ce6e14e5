// Items and pins that the tests, the programs in checks/ and the benchmark share.

import lookalikes { Cell, Pin }
import random

pub fn numbers(values: [Int]) -> List<List<F64>> { values.map(value => List.filled(1, F64(value))) }

// Item i has the one feature i mod `kinds`.
pub fn ratings(count: Size, kinds: Int) -> List<List<F64>> {
  numbers(List.filled_by(count, item => item % kinds))
}

pub fn random_items(count: Int, width: Int, seed: Int) -> List<List<F64>> {
  var rng = random.new(seed)
  List.filled_by(count, _ => List.filled_by(width, _ => rng.float()))
}

pub fn random_colors(count: Int, seed: Int) -> List<List<F64>> { random_items(count, 3, seed) }

// A pin for each item, in the cell where it sits.
pub fn pins_at(seats: [Cell]) -> List<Pin> {
  List.filled_by(seats.size, item => Pin { item, cell: seats[item] })
}
