import random
import vectors { vec3 }
import ./grid { Wrap }

// Asks for the slopes in two parts, which meet at a cell that `cut` picks.
fn slopes_of(surface: Surface, rates: [F64], amounts: [F64], cut: Size = 0) -> List<F64> {
  spreading = Spreading.new(surface, rates)
  middle = cut % amounts.size
  var slopes = List.filled(amounts.size, 0.0)
  spreading.write_slopes(amounts, 0, edit slopes[..middle])
  spreading.write_slopes(amounts, middle, edit slopes[middle..])
  slopes
}

test "a peak flows to the four cells beside it" {
  amounts = [0.0, 0.0, 0.0, 0.0, 1.0, 0.0, 0.0, 0.0, 0.0]
  slopes = slopes_of(Surface.grid(3, 3, spacing: 0.5), [2.0; 9], amounts)
  expect slopes == [0.0, 8.0, 0.0, 8.0, -32.0, 8.0, 0.0, 8.0, 0.0]
}

test "unequal rates meet at their harmonic mean, and a rate of 0 is a wall" {
  expect slopes_of(Surface.grid(3, 1), [3.0, 1.0, 0.0], [1.0, 0.0, 9.0]) == [-1.5, 1.5, 0.0]
}

test "on a mesh too, unequal rates meet at their harmonic mean" {
  corners = [vec3(0.0, 0.0, 0.0), vec3(2.0, 0.0, 0.0), vec3(2.0, 2.0, 0.0), vec3(0.0, 2.0, 0.0)]
  square = Surface.mesh(corners, [[0, 1, 2], [0, 2, 3]])

  // Each corner has an area of 1, and each side a conductance of 1/2.
  slopes = slopes_of(square, [3.0, 1.0, 0.0, 6.0], [1.0, 0.0, 9.0, 0.0])
  for cell, expected in [-2.75, 0.75, 0.0, 2.0] { expect slopes[cell].is_near(expected, 1e-12) }
}

test "the longest step is set by the cell that drains fastest" {
  expect Spreading.new(Surface.grid(4, 1), [0.0, 2.0, 2.0, 2.0]).longest_step == 0.9 / 4.0
  expect Spreading.new(Surface.grid(2, 1), [0.0, -0.0]).longest_step == F64.infinity()
}

type Side = Int where 1 <= it <= 6

// This is the textbook's five-point formula, in terms of columns and rows.
fn plain_slope(width: Int, wrap: Wrap, rates: [F64], amounts: [F64], cell: Int) -> F64 {
  height = amounts.size / width
  var slope = 0.0
  for (dx, dy) in [(1, 0), (-1, 0), (0, 1), (0, -1)] {
    var x = cell % width + dx, y = cell / width + dy
    if wrap is :x | :both { x = x.floor_mod(width) }
    if wrap is :y | :both { y = y.floor_mod(height) }
    if not (0 <= x < width and 0 <= y < height) { continue }
    other = y * width + x
    slope += (amounts[other] - amounts[cell]) * 2.0 / (1.0 / rates[cell] + 1.0 / rates[other])
  }

  slope
}

test "a grid's slopes are the textbook's" (
  width: Side,
  height: Side,
  wrap: Wrap,
  cells: [(u8, u8); 36],
  cut: u8,
) {
  rates = cells[..width * height].map(cell => F64(cell.0))
  amounts = cells[..width * height].map(cell => F64(cell.1))
  for cell, slope in slopes_of(Surface.grid(width, height, wrap, 2.0), rates, amounts, cut) {
    expect slope.is_near(plain_slope(width, wrap, rates, amounts, cell) / 4.0, 1e-9)
  }
}

// Returns the largest fraction of itself that a lone cell's amount loses in the longest step.
fn most_lost(surface: Surface, rates: [F64]) -> F64 {
  drains = List.filled_by(rates.size, cell => {
    -slopes_of(surface, rates, List.filled_by(rates.size, other => F64(Int(other == cell))))[cell]
  })

  (drains.max() else 0.0) * Spreading.new(surface, rates).longest_step
}

// A cell that lost more than it had would become a new dip.
test "on any grid, the longest step takes 0.9 of the cell that drains fastest" (
  width: Side,
  height: Side,
  wrap: Wrap,
  levels: [u8; 36],
) {
  if width * height == 1 { return }
  rates = levels[..width * height].map(level => 1.0 + F64(level))
  expect most_lost(Surface.grid(width, height, wrap, 0.3), rates).is_near(0.9, 1e-12)
}

test "on a crumpled mesh, the longest step takes 0.9 of the cell that drains fastest" (seed: u16) {
  var rng = random.new(seed)
  points = List.filled_by(8, _ => vec3(rng.normal(), rng.normal(), rng.normal()))
  strip = Surface.mesh(points, List<[Int; 3]>.filled_by(6, i => [i, i + 1, i + 2]))
  expect most_lost(strip, List.filled_by(8, _ => rng.normal().exp())).is_near(0.9, 1e-12)
}
