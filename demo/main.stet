// A swatch picker. It arranges 300 random colors around a notch that's kept clear for a button,
// with white and black pinned to opposite corners, and prints the gallery as an SVG picture. White
// lines mark the sharpest borders, and rings mark the pins.

import colors { Color }
import lookalikes { Cell, Gallery, Grid, Options, Pin, Shape }
import markup
import random

const columns = 20
const rows = 16
const pixels_per_cell = 40.0

fn main() -> u8 {
  shape = chosen_shape() else {
    Log.line("usage: demo [square | hexagonal]")
    return 2
  }

  var swatches: List<Color> = [colors.rgb(255, 255, 255), colors.rgb(0, 0, 0)]
  var rng = random.new(7)
  while swatches.size < 300 {
    swatches.push(colors.rgb(u8(rng.below(256)), u8(rng.below(256)), u8(rng.below(256))))
  }

  notch = List.filled_by(20, at => Cell { column: columns - 5 + at % 5, row: at / 5 })
  grid = Grid.new(shape, columns, rows, blocked: notch)
  pins = [
    Pin { item: 0, cell: Cell { column: 0, row: 0 } },
    Pin { item: 1, cell: Cell { column: columns - 1, row: rows - 1 } },
  ]

  // Each seed folds the colors onto the grid in its own way, so it pays to try a few.
  items = swatches.map(features_of)
  tries =
    [0, 1, 2, 3, 4, 5, 6, 7].map(seed => lookalikes.arrange(items, grid, pins, Options { seed }))
  gallery = tries.min_by(tried => tried.total_difference()) else panic("there are eight tries")
  Console.print(picture(gallery, swatches, pins).text())
  0
}

fn chosen_shape() -> Shape? {
  match Env.args() {
    [] => Shape.hexagonal
    [name] => Shape.from_name(name)
    else => none
  }
}

// Distances in Oklab are close to how different two colors look.
fn features_of(color: Color) -> List<F64> {
  (lightness, a, b) = color.to_oklab()
  [lightness, a, b]
}

fn picture(gallery: Gallery, swatches: [Color], pins: [Pin]) -> Html {
  grid = gallery.grid
  var parts = List<Html>()
  for item, cell in gallery.seats {
    points = grid.corners(cell).map(corner => "{pixels(corner.x)},{pixels(corner.y)}").join(" ")
    color = "{swatches[item]}"
    parts.push("<polygon points='{points}' fill='{color}' stroke='{color}'/>\n")
  }

  for border in gallery.sharpest_borders(25) {
    (from, to) = grid.side_between(border.a, border.b) else panic("a border joins two neighbors")
    points = "{pixels(from.x)},{pixels(from.y)} {pixels(to.x)},{pixels(to.y)}"
    parts.push(
      "<polyline points='{points}' stroke='#ffffff' stroke-width='4' stroke-linecap='round'/>\n"
    )
  }

  for pin in pins {
    center = grid.center(pin.cell)
    parts.push(
      "<circle cx='{pixels(center.x)}' cy='{pixels(center.y)}' r='8' fill='none' stroke='#888888' stroke-width='3'/>\n"
    )
  }

  far = grid.center(Cell { column: columns - 1, row: rows - 1 })
  """
    <svg xmlns='http://www.w3.org/2000/svg' width='{pixels(far.x + 1.0)}' height='{pixels(far.y + 1.0)}'>
    <rect width='100%' height='100%' fill='#26262b'/>
    {parts}</svg>
    """
}

// Leaves a margin above and to the left of the first cell.
fn pixels(position: F64) -> Text { ((position + 1.0) * pixels_per_cell).to_fixed(1) }
