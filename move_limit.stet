// The limit on how many settled items an update may take away from their earlier cells.

part proofs/move_limit

import ./seating { Seating }

// `homes` has the earlier cell of each settled item, and `allowance` is how many of those items may
// be away. No other item ever counts, so with no homes, every swap fits.
internal data MoveLimit { homes: List<Int?> = [], allowance: Int = 0 }

internal fn MoveLimit.settled_count(self) -> Int { @homes.count(home => home is not none) }

// How many items are away from home.
internal spec fn MoveLimit.used_by(self, seating: Seating) -> Int {
  range_list(0, seating.seats.size).count(item => @is_away(item, seating.seats[item]))
}

internal fn MoveLimit.count_away(self, seating: Seating) -> Int {
  claim result == @used_by(seating)

  List
    .filled_by(seating.seats.size, item => item)
    .count(item => @is_away(item, seating.seats[item]))
}

// How many more would be away if the items in two cells changed places. It's negative if the swap
// brings more home than it takes away.
internal fn MoveLimit.cost_of_swap(self, seating: Seating, a: Int, b: Int) -> Int {
  proved require 0 <= a < seating.occupants.size and 0 <= b < seating.occupants.size
  claim -2 <= result <= 2

  @cost_of_move(seating.occupants[a], a, b) + @cost_of_move(seating.occupants[b], b, a)
}

fn MoveLimit.cost_of_move(self, occupant: Int?, from: Int, to: Int) -> Int {
  item = occupant else return 0
  Int(@is_away(item, to)) - Int(@is_away(item, from))
}

internal fn MoveLimit.is_away(self, item: Int, seat: Int?) -> Bool {
  0 <= item < @homes.size and @homes[item] is some(home) and seat != home
}
