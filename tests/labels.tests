// The blobs and labels of patterns that are drawn by hand.

import math { tau }
import turing { Pattern, Reading, Surface, Wrap }
import vectors { vec3 }
import ../fixtures/meshes
import ./helpers { pattern_of }

// Draws a function whose values are from -3 to 3 on a grid of 48 by 48.
fn drawn(wrap: Wrap, height: fn(F64, F64) -> F64) -> Pattern {
  pattern_of(
    Surface.grid(48, 48, wrap),
    List.filled_by(48 * 48, i => 3.0 + height(F64(i % 48), F64(i / 48))),
  )
}

fn wave(x: F64, length: F64) -> F64 { (tau * x / length).cos() }

test "dots are spots, and so are holes" {
  (wrap, sign) = (each(Wrap.all), each(1.0, -1.0))
  pattern = drawn(
    wrap,
    (x, y) => sign
      * (wave(x, 12.0) + wave(x / 2.0 + y * 0.875, 12.0) + wave(x / 2.0 - y * 0.875, 12.0)),
  )
  expect pattern.label == :spots and pattern.spot_share > 0.8
  expect if sign > 0.0 { pattern.blobs.size >= 12 } else { pattern.blobs.size <= 3 }
}

test "bands are stripes, however few or slanted" {
  (wrap, length, slant) = (each(Wrap.all), each(6.0, 24.0, 48.0), each(0.0, 1.0))
  expect drawn(wrap, (x, y) => wave(x + slant * y, length)).label == :stripes
}

test "rings are stripes, despite the dot at their center" {
  expect drawn(:neither, (x, y) => wave((x - 24.0).hypot(y - 24.0), 10.0)).label == :stripes
}

test "specks don't outvote a stripe" {
  pattern = drawn(:neither, (x, y) => if 2.0 < y < 6.0 or (y == 20.0 and x.floor_mod(6.0) == 3.0) {
    1.0
  } else {
    0.0
  })

  expect pattern.blobs.size == 9 and pattern.label == :stripes
}

test "bands around a thin tube are stripes, and dots on a globe are spots" {
  tube = meshes.tube(40, 6)
  bands = pattern_of(tube.surface(), tube.points.map(p => 1.0 + wave(p.z - 5.0, 13.0)))
  expect bands.label == :stripes and bands.blobs.size == 3

  globe = meshes.globe(20)
  dots = pattern_of(globe.surface(), globe.points.map(p => p.x.powi(8) + p.y.powi(8) + p.z.powi(8)))
  expect dots.label == :spots and dots.blobs.size == 6
}

test "bands along a line are stripes" {
  expect pattern_of(Surface.grid(5, 1, each(Wrap.all)), [0.0, 1.0, 0.0, 1.0, 0.0]).label == :stripes
}

test "flat amounts are uniform and have no blobs, unless faint contrast is asked for" {
  faint = [1.0, 1.005, 1.0, 1.0]
  pattern = pattern_of(Surface.grid(2, 2), each([0.0; 4], [7.0; 4], faint))
  expect pattern.label == :uniform and pattern.blobs.is_empty()
  expect pattern_of(Surface.grid(2, 2), faint, Reading { least_contrast: 0.001 }).blobs.size == 1
}

test "a threshold that nothing crosses gives a uniform pattern" {
  (threshold, count) = each((-1.0, 1), (5.0, 0))
  pattern = pattern_of(Surface.grid(2, 2), [0.0, 5.0, 1.0, 2.0], Reading { threshold })
  expect pattern.label == :uniform and pattern.blobs.size == count
}

test "a blob leaves out cells at the threshold, and doesn't join at corners" {
  amounts = [2.0, 1.0, 2.0, 0.0, 2.0, 0.0, 0.0, 2.0, 0.0]
  blobs = pattern_of(Surface.grid(3, 3, spacing: 2.0), amounts, Reading { threshold: 1.0 }).blobs
  expect blobs.map(blob => (blob.cells, blob.area)) == [([0], 4.0), ([2], 4.0), ([4, 7], 8.0)]
  expect pattern_of(Surface.grid(3, 3, :both), amounts, Reading { threshold: 1.0 }).blobs.size == 2
}

test "every cell above the threshold is in exactly one blob" (
  levels: [u8; 24],
  threshold: u8,
  wrap: Wrap,
) {
  surface = if each(true, false) { Surface.grid(6, 4, wrap) } else { meshes.tube(6, 4).surface() }
  pattern =
    pattern_of(surface, levels.map(n => F64(n % 4)), Reading { threshold: F64(threshold % 4) })
  cells = pattern.blobs.flat_map(blob => blob.cells)
  for cell, level in levels {
    expect cells.count(c => c == cell) == Int(level % 4 > threshold % 4)
  }

  expect 0.0 <= pattern.spot_share <= 1.0
  expect pattern.blobs.all(blob => blob.roundness.is_finite() and blob.outline.is_finite())
}

test "the default threshold is halfway between the smallest amount and the largest" {
  pattern = pattern_of(Surface.grid(5, 1), [6.9, 2.0, 7.1, 7.0, 12.0])
  expect pattern.threshold == 7.0 and pattern.blobs.map(blob => blob.cells) == [[2], [4]]
}

test "amounts are flat if they differ by up to 1% of the largest" {
  expect pattern_of(Surface.grid(2, 1), [198.0, 200.0]).label == :uniform
  expect pattern_of(Surface.grid(2, 1), [197.9, 200.0]).label == :stripes
}

// A lone cell's outline is a diamond that's 2.83 long, and the border of the first row is 29 long.
test "a mixture gets the label of the part that has more outline" {
  (dots, label) = each((3, turing.Label.stripes), (10, :stripes), (11, :spots), (14, :spots))
  pattern = pattern_of(
    Surface.grid(30, 5),
    List.filled_by(150, i => F64(Int(i < 30 or (90 < i < 90 + 2 * dots and i % 2 == 1)))),
  )

  around_dots = F64(dots) * 8.0.sqrt()
  expect pattern.spot_share.is_near(around_dots / (around_dots + 29.0), 1e-12)
  expect pattern.label == label
}

test "each blob has its own area, outline and roundness" {
  // A disc of radius 8 and a band that's 6 wide, in cells that are 0.5 across.
  amounts = List.filled_by(40 * 30, i => {
    (x, y) = (F64(i % 40), F64(i / 40))
    50.0 + max(8.0 - (x - 12.3).hypot(y - 14.6), 3.0 - (x - 30.5).abs())
  })

  pattern = pattern_of(Surface.grid(40, 30, spacing: 0.5), amounts, Reading { threshold: 50.0 })
  [band, disc] = pattern.blobs else panic("there are two blobs")
  expect band.area == 45.0 and band.outline.is_near(29.0, 1e-9) and band.roundness == 0.0
  expect disc.area.is_near(8.0 * tau, 1.0) and disc.outline.is_near(4.0 * tau, 0.05)
  expect disc.roundness.is_near(1.0, 0.01)
}

test "on a mesh, a blob's area is that of its own cells" {
  // Each end of this strip has half of the rectangle that it belongs to, which is 1 or 5 long.
  points = List.filled_by(6, i => vec3([0.0, 1.0, 6.0][i / 2], 2.0 * F64(i % 2), 0.0))
  strip = Surface.mesh(points, [[0, 1, 2], [1, 2, 3], [2, 3, 4], [3, 4, 5]])
  [near, far] =
    pattern_of(strip, [1.0, 1.0, 0.0, 0.0, 1.0, 1.0]).blobs else panic("there are two blobs")
  expect near.area.is_near(1.0, 1e-12) and far.area.is_near(5.0, 1e-12)
}

test "flat amounts are uniform even if a given threshold finds blobs in them" {
  pattern = pattern_of(Surface.grid(2, 2), [1.0, 1.005, 1.0, 1.0], Reading { threshold: 1.001 })
  expect pattern.label == :uniform and pattern.blobs.size == 1
}

test "the long end of a slightly tapered tube isn't a spot" {
  tube = meshes.tube(40, 6)
  points = tube.points.map(p => vec3(p.x * (1.0 + 0.08 * p.z), p.y * (1.0 + 0.08 * p.z), p.z))
  pattern = pattern_of(Surface.mesh(points, tube.triangles), points.map(p => F64(Int(p.z < 30.0))))
  expect pattern.label == :stripes
}

test "dots with hard edges are spots on an uneven mesh" {
  sheet = meshes.sheet(40, 0.4, 1)
  amounts = sheet.points.map(
    p => F64(Int((p.x.floor_mod(20.0) - 10.0).hypot(p.y.floor_mod(20.0) - 10.0) < 6.0))
  )

  pattern = pattern_of(sheet.surface(), amounts)
  expect pattern.blobs.size == 4 and pattern.label == :spots
}

test "a shape's label doesn't depend on the mesh, or on how hard its edge is" (
  seed: u16,
  unevenness: u8,
  direction: u8,
  is_hard: Bool,
) {
  (half_length, label) = each((0.0, turing.Label.spots), (2.0, :spots), (13.0, :stripes))
  sheet = meshes.sheet(38, 0.4 * F64(unevenness) / 255.0, seed)
  angle = tau * F64(direction) / 256.0
  axis = vec3(angle.cos(), angle.sin(), 0.0)
  amounts = sheet.points.map(p => {
    offset = p - vec3(18.5, 18.5, 0.0)
    depth = 4.0 - (offset - axis * offset.dot(axis).clamp(-half_length, half_length)).length()
    50.0 + if is_hard { F64(Int(depth > 0.0)) - 0.5 } else { depth }
  })

  reading = Reading { threshold: 50.0 }
  expect pattern_of(sheet.surface(), amounts, reading).label == label
}

test "a mesh that lists each face's front and back has the same labels" {
  (half_length, label) = each((0.0, turing.Label.spots), (12.0, :stripes))
  sheet = meshes.sheet(30, 0.2, 1)
  both = Surface.mesh(sheet.points, sheet.triangles.flat_map(t => List<[Int; 3]>.filled_by(2, k => [
    t[k],
    t[1 - k],
    t[2],
  ])))
  amounts =
    sheet.points.map(p => 50.0 - max((p.x - 14.5).abs() - half_length, 0.0).hypot(p.y - 14.5))
  expect pattern_of(both, amounts, Reading { threshold: 48.0 }).label == label
}

test "the corner of a triangle that's listed four times has a roundness" {
  points = [vec3(0.0, 0.0, 0.0), vec3(1.0, 0.0, 0.0), vec3(0.0, 1.0, 0.0)]
  pattern = pattern_of(Surface.mesh(points, [[0, 1, 2]; 4]), [1.0, 0.0, 0.0])
  expect pattern.blobs[0].roundness.is_near(0.785, 0.001)
}

test "every roundness is finite, however flat two faces are and however often they're listed" {
  points = List.filled_by(4, i => vec3(F64(i), if i % 3 == 0 { each(0.0, 1.0) } else { 0.0 }, 0.0))
  triangles =
    List<[Int; 3]>.filled(each(1..7), [0, 1, 2]) + List<[Int; 3]>.filled(each(1..7), [1, 2, 3])
  above = each(1..15)
  pattern =
    pattern_of(Surface.mesh(points, triangles), List.filled_by(4, i => F64((above >> i) & 1)))
  expect pattern.blobs.all(blob => blob.roundness.is_finite())
}
