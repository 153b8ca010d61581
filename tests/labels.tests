// The blobs and labels of patterns that are drawn by hand.

import math { tau }
import turing { Budget, Pattern, Reading, Simulation, Substance, Surface, Wrap }
import ./shapes

fn pattern_of(surface: Surface, amounts: [F64], reading: Reading = Reading {}) -> Pattern {
  substance = Substance { rate: :everywhere(0.0), amounts }
  Simulation.new(surface, substance, substance).pattern(reading)
}

// Draws a function whose values are from -3 to 3 on a grid of 48 by 48.
fn drawn(wrap: Wrap, height: fn(F64, F64) -> F64) -> Pattern {
  pattern_of(
    Surface.grid(48, 48, wrap),
    List.filled_by(48 * 48, i => 3.0 + height(F64(i % 48), F64(i / 48))),
  )
}

fn wave(x: F64, length: F64) -> F64 { (tau * x / length).cos() }

test "dots are spots, and so are holes" {
  (wrap, sign) = (each(Wrap.all), each(1.0, -1.0))
  pattern = drawn(
    wrap,
    (x, y) => sign
      * (wave(x, 12.0) + wave(x / 2.0 + y * 0.875, 12.0) + wave(x / 2.0 - y * 0.875, 12.0)),
  )
  expect pattern.label == :spots and pattern.spot_share > 0.8
  expect if sign > 0.0 { pattern.blobs.size >= 12 } else { pattern.blobs.size <= 3 }
}

test "bands are stripes, however few or slanted" {
  (wrap, length, slant) = (each(Wrap.all), each(6.0, 24.0, 48.0), each(0.0, 1.0))
  expect drawn(wrap, (x, y) => wave(x + slant * y, length)).label == :stripes
}

test "rings are stripes, despite the dot at their center" {
  expect drawn(:neither, (x, y) => wave((x - 24.0).hypot(y - 24.0), 10.0)).label == :stripes
}

test "specks don't outvote a stripe" {
  pattern = drawn(:neither, (x, y) => if 2.0 < y < 6.0 or (y == 20.0 and x.floor_mod(6.0) == 3.0) {
    1.0
  } else {
    0.0
  })

  expect pattern.blobs.size == 9 and pattern.label == :stripes
}

test "bands around a thin tube are stripes, and dots on a globe are spots" {
  tube = shapes.tube(40, 6)
  bands = pattern_of(tube.surface(), tube.points.map(p => 1.0 + wave(p.z - 5.0, 13.0)))
  expect bands.label == :stripes and bands.blobs.size == 3

  globe = shapes.globe(20)
  dots = pattern_of(globe.surface(), globe.points.map(p => p.x.powi(8) + p.y.powi(8) + p.z.powi(8)))
  expect dots.label == :spots and dots.blobs.size == 6
}

test "bands along a line are stripes" {
  expect pattern_of(Surface.grid(5, 1, each(Wrap.all)), [0.0, 1.0, 0.0, 1.0, 0.0]).label == :stripes
}

test "flat amounts are uniform and have no blobs, unless faint contrast is asked for" {
  faint = [1.0, 1.005, 1.0, 1.0]
  pattern = pattern_of(Surface.grid(2, 2), each([0.0; 4], [7.0; 4], faint))
  expect pattern.label == :uniform and pattern.blobs.is_empty()
  expect pattern_of(Surface.grid(2, 2), faint, Reading { least_contrast: 0.001 }).blobs.size == 1
}

test "a threshold that nothing crosses gives a uniform pattern" {
  (threshold, count) = each((-1.0, 1), (5.0, 0))
  pattern = pattern_of(Surface.grid(2, 2), [0.0, 5.0, 1.0, 2.0], Reading { threshold })
  expect pattern.label == :uniform and pattern.blobs.size == count
}

test "a blob leaves out cells at the threshold, and doesn't join at corners" {
  amounts = [2.0, 1.0, 2.0, 0.0, 2.0, 0.0, 0.0, 2.0, 0.0]
  blobs = pattern_of(Surface.grid(3, 3, spacing: 2.0), amounts, Reading { threshold: 1.0 }).blobs
  expect blobs.map(blob => (blob.cells, blob.area)) == [([0], 4.0), ([2], 4.0), ([4, 7], 8.0)]
  expect pattern_of(Surface.grid(3, 3, :both), amounts, Reading { threshold: 1.0 }).blobs.size == 2
}

test "every cell above the threshold is in exactly one blob" (
  levels: [u8; 24],
  threshold: u8,
  wrap: Wrap,
) {
  surface = if each(true, false) { Surface.grid(6, 4, wrap) } else { shapes.tube(6, 4).surface() }
  pattern =
    pattern_of(surface, levels.map(n => F64(n % 4)), Reading { threshold: F64(threshold % 4) })
  cells = pattern.blobs.flat_map(blob => blob.cells)
  for cell, level in levels {
    expect cells.count(c => c == cell) == Int(level % 4 > threshold % 4)
  }

  expect 0.0 <= pattern.spot_share <= 1.0
  expect pattern.blobs.all(blob => blob.roundness.is_finite() and blob.outline.is_finite())
}

test "a substance that has died out is uniform, and the other is read by itself" {
  dot = Substance { rate: :everywhere(0.0), amounts: List.filled_by(25, i => F64(Int(i == 12))) }
  var simulation = Simulation.new(Surface.grid(5, 5), dot, dot)
  outcome = simulation.run((_, _, v) => (0.0, -v), Budget {}, Reading { substance: :v })
  expect outcome.ending == :settled and outcome.amounts.v[12] > 0.0
  expect outcome.pattern.label == :uniform and outcome.pattern.blobs.is_empty()
  expect simulation.pattern().label == :spots
}
