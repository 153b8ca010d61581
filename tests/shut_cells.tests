// How a pattern is read beside shut cells, which are walls for both substances.

import turing { Budget, Reading, Simulation, Substance, Surface }

// The rate is too low to move anything, so that a reaction alone decides the amounts.
fn walled(surface: Surface, amounts: [F64], is_shut: fn(Int) -> Bool) -> Simulation {
  rates = List.filled_by(amounts.size, cell => if is_shut(cell) { 0.0 } else { 1e-300 })
  substance = Substance { rate: :by_cell(rates), amounts }
  Simulation.new(surface, substance, substance)
}

// Draws on a grid of 12 by 12, whose outermost cells are shut and have `wall`.
fn framed(wall: F64, inside: fn(F64, F64) -> F64) -> Simulation {
  is_shut = List.filled_by(144, i => i % 12 % 11 == 0 or i / 12 % 11 == 0)
  amounts =
    List.filled_by(144, i => if is_shut[i] { wall } else { inside(F64(i % 12), F64(i / 12)) })
  walled(Surface.grid(12, 12), amounts, cell => is_shut[cell])
}

fn dot(x: F64, y: F64) -> F64 { F64(Int((x - 5.5).hypot(y - 5.5) < 3.0)) }

test "a dot in a frame is a spot, and the frame is a blob if it's above the threshold" {
  (wall, sizes) = each((0.0, List<Size>.filled(1, 32)), (9.0, [44, 32]))
  pattern = framed(wall, dot).pattern()
  expect pattern.label == :spots and pattern.threshold == 0.5
  expect pattern.blobs.map(blob => blob.cells.size) == sizes
}

test "level amounts in a frame are uniform, and have no blobs unless a threshold is given" {
  (wall, size) = each((0.0, 100), (9.0, 44))
  run = framed(wall, (_, _) => 2.0)
  expect run.pattern().label == :uniform and run.pattern().blobs.is_empty()
  given = run.pattern(Reading { threshold: (wall + 2.0) / 2.0 })
  expect given.label == :uniform and given.blobs.map(blob => blob.cells.size) == [size]
}
