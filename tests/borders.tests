// A gallery's borders and its total.

import lookalikes { Border, Grid, Options, Pin, arrange }
import random

import /support/items { numbers }
import ./helpers/expectations { expect_plain_borders }
import ./helpers/requests { Sketch, large_request }
import ./helpers/shorthand { at, picture }

test "the sharpest border is where two families meet" {
  values = [101, 1, 100, 1, 103, 0]
  gallery = arrange(numbers(values), Grid.new(:square, 6, 1), [Pin { item: 5, cell: at(0, 0) }])
  expect picture(gallery, values) == "0 1 1 100 101 103"
  expect gallery.sharpest_borders(1) == [Border { a: at(2, 0), b: at(3, 0), difference: 99.0 }]
  expect gallery.sharpest_borders(9).map(border => border.difference) == [99.0, 2.0, 1.0, 1.0]
  expect gallery.borders.map(border => border.a.column) == [2, 4, 0, 3, 1]
  expect gallery.total_difference() == 103.0
}

test "equal borders are in reading order, by their first cell and then their second" {
  // Each item is as far from one as from any other.
  items = List.filled_by(4, item => List.filled_by(4, axis => F64(Int(axis == item))))
  gallery = arrange(items, Grid.new(:hexagonal, 2, 2))
  expect gallery.borders.map(border => (border.a, border.b)) == [
    (at(0, 0), at(1, 0)),
    (at(0, 0), at(0, 1)),
    (at(1, 0), at(0, 1)),
    (at(1, 0), at(1, 1)),
    (at(0, 1), at(1, 1)),
  ]
}

test "the borders are those of the seating, each once, largest first" (sketch: Sketch) {
  asked = sketch.request()
  expect_plain_borders(asked, asked.run())
}

test "a large gallery's borders and total are those of the plain model" (seed: Int) {
  set_time_limit(120s)
  asked = large_request(seed)
  expect_plain_borders(asked, asked.run())
}

test "a total that's too large for a float is infinity, even if no border is" {
  gallery = arrange([[-1e308], [0.0], [1e308]], Grid.new(:square, 3, 1))
  expect gallery.borders.all(border => border.difference.is_finite())
  expect gallery.total_difference() == F64.infinity()
}

test "the largest float is a difference like any other, and twice it is infinity" {
  (grid, largest) = (Grid.new(:square, 2, 1), F64.max_value())
  fits = arrange([[0.0], [each(largest, -largest)]], grid)
  expect fits.borders.size == 1 and (fits.borders[0].difference / largest - 1.0).abs() <= 1e-12
  expect (fits.total_difference() / largest - 1.0).abs() <= 1e-12

  too_large = arrange([[largest], [-largest]], grid)
  expect too_large.borders.map(border => border.difference) == [F64.infinity()]
  expect too_large.total_difference() == F64.infinity()
}

// The items are pinned in a row, at points along a line whose length is the total.
test "a difference or a total is infinity only if it's too large for a float" (seed: Int) {
  var rng = random.new(seed)
  (count, width) = (2 + rng.below(1 + rng.below(30)), 1 + rng.below(4))
  length = each(0.5, 1.0 - 1e-11, 1.0 - 1e-14, 1.0 + 1e-9, 1.8)
  var points = List.filled_by(count, item => if item < 2 { F64(item) } else { rng.float() })
  points.sort_by(point => point)

  // Lengths are in units of the largest float, so the model can't overflow.
  middle = 0.47 + 0.06 * rng.float()
  places = points.map(point => (point - middle) * length)
  items = places.map(place => List.filled(width, place / F64(width).sqrt() * F64.max_value()))
  pins = List.filled_by(count, item => Pin { item, cell: at(item, 0) })
  gallery = arrange(items, Grid.new(:square, count, 1), pins, Options { rounds: 1 })

  for border in gallery.borders {
    expect is_reported_as(places[border.b.column] - places[border.a.column], border.difference, 1)
  }

  expect is_reported_as(places[count - 1] - places[0], gallery.total_difference(), count - 1)
}

// Whether a length, in units of the largest float, is what was reported for this many borders.
fn is_reported_as(length: F64, reported: F64, border_count: Int) -> Bool {
  if length > 1.0 { return reported == F64.infinity() }
  (reported / F64.max_value() - length).abs() <= 2e-12 * F64(border_count)
}
