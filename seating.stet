// Who sits where. Items and cells both go by their indexes here.

// Only this module can change a seating, and it keeps the two lists in agreement.
internal type Seating {
  internal readonly seats: List<Int?>,
  internal readonly occupants: List<Int?>,
}

// Makes a seating in which nobody has a seat yet.
internal fn Seating.new(item_count: Size, cell_count: Size) -> Seating {
  Seating { seats: List.filled(item_count, none), occupants: List.filled(cell_count, none) }
}

// Seats an item that has no seat, and returns whoever lost the cell to it.
internal fn Seating.seat(edit self, item: Int, cell: Int) -> Int? {
  require @seats[item] is none

  ousted = @occupants[cell]
  if ousted is some(loser) { @seats[loser] = none }
  @seats[item] = cell
  @occupants[cell] = item
  ousted
}

// Has the items in two cells change places.
internal fn Seating.swap(edit self, a: Int, b: Int) {
  @occupants.swap(a, b)
  if @occupants[a] is some(item) { @seats[item] = a }
  if @occupants[b] is some(item) { @seats[item] = b }
}
