// Why the borders of two cells are enough to tell what a swap does to the whole total.
part of swaps

spec fn is_swap(was: [Int?], now: [Int?], a: Int, b: Int) -> Bool {
  a != b
    and 0 <= a < was.size
    and 0 <= b < was.size
    and now.size == was.size
    and now[a] == was[b]
    and now[b] == was[a]
    and every cell in 0..was.size { cell == a or cell == b or now[cell] == was[cell] }
}

// A cell that isn't swapped sees a change only at its borders with the two that are.
proof fn bystander(site: Site, was: [Int?], now: [Int?], a: Int, b: Int, cell: Int, count: Int) {
  require is_swap(was, now, a, b), cell != a, cell != b
  claim site.around(now, cell, count) - site.around(was, cell, count)
    == (if a < count { site.across(now, cell, a) - site.across(was, cell, a) } else { 0 })
      + (if b < count { site.across(now, cell, b) - site.across(was, cell, b) } else { 0 })
  decreases max(count, 0)

  if count > 0 { bystander(site, was, now, a, b, cell, count - 1) }
}

// So the whole total changes by just as much as the totals around the two swapped cells do.
proof fn swap_is_local(site: Site, was: [Int?], now: [Int?], a: Int, b: Int, count: Int) {
  require is_swap(was, now, a, b)
  claim site.total_among(now, count) - site.total_among(was, count)
    == (if a < count { site.around(now, a, count) - site.around(was, a, count) } else { 0 })
      + (if b < count { site.around(now, b, count) - site.around(was, b, count) } else { 0 })
  decreases max(count, 0)

  if count > 0 {
    last = count - 1
    swap_is_local(site, was, now, a, b, last)
    if last != a and last != b { bystander(site, was, now, a, b, last, last) }

    // A border is the same from either side.
    prove site.across(was, last, a) == site.across(was, a, last)
      and site.across(was, last, b) == site.across(was, b, last)
      and site.across(now, last, a) == site.across(now, a, last)
      and site.across(now, last, b) == site.across(now, b, last)
  }
}
