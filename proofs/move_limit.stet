// Why the two swapped items are enough to tell how many are away after a swap.
part of move_limit

internal proof fn cost_is_right(limit: MoveLimit, was: Seating, now: Seating, a: Int, b: Int) {
  require a != b, 0 <= a < was.occupants.size, 0 <= b < was.occupants.size
  require was.occupants[a] is not none, was.occupants[b] is not none
  require now.seats.size == was.seats.size
  require every item, seat in was.seats {
    now.seats[item] == if seat == a { b } else if seat == b { a } else { seat }
  }

  claim limit.used_by(now) == limit.used_by(was) + limit.cost_of_swap(was, a, b)

  if was.occupants[a] is some(first) and was.occupants[b] is some(second) {
    items = range_list(0, was.seats.size)
    count_differs_at(
      items,
      first,
      item => limit.is_away(item, was.seats[item]),
      item => limit.is_away(item, if item == first { b } else { was.seats[item] }),
    )
    count_differs_at(
      items,
      second,
      item => limit.is_away(item, if item == first { b } else { was.seats[item] }),
      item => limit.is_away(item, now.seats[item]),
    )
  }
}
