// The labels of shapes that meet a border of the surface.

import math { tau }
import turing { Pattern, Reading, Surface }
import vectors { Vec3, vec3 }
import ../fixtures/meshes
import ./helpers { fraction, pattern_of }

// An uneven sheet has straight borders, and a ragged one doesn't. A rolled sheet is bent around a
// tube, and a two-sided one lists each face's front and back.
type Canvas = grid | sheet | uneven | ragged | rolled | two_sided

// Draws a function of x and y on a square, and reads it at a threshold of 0.
fn drawn(canvas: Canvas, side: Size, depth: fn(Vec3<F64>) -> F64, seed: u16 = 0) -> Pattern {
  var sheet = meshes.sheet(side, if canvas is :uneven | :ragged { 0.25 } else { 0.0 }, seed)
  if canvas == :uneven {
    for i, edit p in sheet.points {
      if i % side % (side - 1) == 0 { p.x = F64(i % side) }
      if i / side % (side - 1) == 0 { p.y = F64(i / side) }
    }
  }

  surface = match canvas {
    :grid => Surface.grid(side, side)
    :sheet | :uneven | :ragged => sheet.surface()
    :rolled => {
      radius = F64(side) / 5.0
      points = sheet.points.map(p => vec3((p.x / radius).cos(), (p.x / radius).sin(), p.y / radius))
      Surface.mesh(points, sheet.triangles)
    }
    :two_sided => {
      var faces = List<[Int; 3]>()
      for t in sheet.triangles { faces.extend([t, [t[1], t[0], t[2]]]) }
      Surface.mesh(sheet.points, faces)
    }
  }

  amounts = sheet.points.map(p => 200.0 + depth(p))
  pattern_of(surface, amounts, Reading { threshold: 200.0, least_contrast: 0.0 })
}

fn hard(is_inside: Bool) -> F64 {
  if is_inside { 0.5 } else { -0.5 }
}

test "discs that graze a border are spots, and a band between borders is still a stripe" {
  canvas = each(Canvas.grid, :sheet)
  centers = [(7.5, 24.0), (39.5, 24.0), (24.0, 7.5), (24.0, 39.5)]
  discs = drawn(canvas, 48, p => hard(centers.any(((x, y)) => (p.x - x).hypot(p.y - y) < 8.0)))
  expect discs.label == :spots and discs.blobs.size == 4
  expect drawn(canvas, 48, p => hard(p.length() < 8.0)).label == :spots
  expect drawn(canvas, 48, p => hard(16.0 <= p.x <= 31.0)).label == :stripes
}

// The disc can be cut or grazed by one border, or by two that meet. Where they are ragged, that
// can leave too little of its edge to go by.
test "a disc or a round hole is a spot wherever its center is on the surface" (
  canvas: Canvas,
  seed: u16,
  size: u8,
  place: (u8, u8),
  corner: (Bool, Bool),
  is_hard: Bool,
  is_hole: Bool,
) {
  radius = 3.0 + 7.0 * fraction(size)
  x = 1.2 * radius * fraction(place.0)
  y = if canvas == :ragged { 12.0 + fraction(place.1) } else { 1.2 * radius * fraction(place.1) }
  center = vec3(if corner.0 { x } else { 25.0 - x }, if corner.1 { y } else { 25.0 - y }, 0.0)
  pattern = drawn(canvas, 26, p => {
    depth = (radius - (p - center).length()) * if is_hole { -1.0 } else { 1.0 }
    if is_hard { hard(depth > 0.0) } else { depth }
  }, seed)

  expect pattern.label == :spots
}

test "a stripe that ends at a border is still a stripe" (
  canvas: Canvas,
  seed: u16,
  slant: u8,
  is_hard: Bool,
) {
  angle = tau * (fraction(slant) - 0.5) / 4.0
  axis = vec3(angle.sin(), angle.cos(), 0.0)
  pattern = drawn(canvas, 30, p => {
    offset = p - vec3(14.5, 0.0, 0.0)
    depth = 2.0 - (offset - axis * min(offset.dot(axis), 14.0)).length()
    if is_hard { hard(depth > 0.0) } else { depth }
  }, seed)

  expect pattern.label == :stripes
}

// Gray-Scott grows this comb. Each gap is a stub that's 2.3 times as long as it's wide.
test "a comb whose gaps open on a border is stripes" {
  pattern = drawn(each(Canvas.grid, :sheet, :two_sided), 25, p => {
    in_gap = 3.5 - (p.x.floor_mod(12.0) - 6.0).hypot(max(p.y - 12.5, 0.0))
    min(-in_gap, 20.5 - p.y)
  })

  expect pattern.label == :stripes
}

test "a band that fills a strip is a stripe, even with round ends" {
  amounts = List.filled_by(60 * 9, i => {
    60.0 - max((F64(i % 60) - 29.5).abs() - 15.0, 0.0).hypot(F64(i / 60) - 4.0)
  })

  pattern = pattern_of(Surface.grid(60, 9), amounts, Reading { threshold: 55.9 })
  expect pattern.label == :stripes and pattern.blobs.size == 1
}

test "a square that's halved from corner to corner is stripes" {
  canvas = each(Canvas.grid, :sheet)
  is_slope = each(false, true)
  pattern = drawn(canvas, 48, p => if is_slope { p.x + p.y - 47.0 } else { hard(p.x > p.y) })
  expect pattern.label == :stripes and pattern.blobs.size == 1
}

// The line passes within a cell of the center, and often ends near two corners.
test "halves are stripes at any angle" (
  canvas: Canvas,
  seed: u16,
  size: u8,
  eighths: u8,
  tilt: i8,
  shift: u8,
  is_hard: Bool,
) {
  side = 16 + size % 16
  angle = tau * (F64(eighths) + (F64(tilt) / 128.0).powi(3) / 2.0) / 8.0
  center = vec3(1.0, 1.0, 0.0) * (F64(side - 1) / 2.0)
  pattern = drawn(canvas, side, p => {
    depth = (p - center).dot(vec3(angle.cos(), angle.sin(), 0.0)) + 2.0 * fraction(shift) - 1.0
    if is_hard { hard(depth > 0.0) } else { depth }
  }, seed)

  expect pattern.label == :stripes
}

test "a corner that's cut off straight is a spot if it's under a tenth of the rest" (
  seed: u16,
  is_hole: Bool,
) {
  canvas = each(Canvas.grid, :sheet, :uneven, :rolled, :two_sided)
  (part, label) =
    each((0.01, turing.Label.spots), (0.09, :spots), (0.11, :stripes), (0.5, :stripes))
  leg = 39.0 * (2.0 * part / (1.0 + part)).sqrt()
  sign = if is_hole { -1.0 } else { 1.0 }
  expect drawn(canvas, 40, p => sign * (leg - p.x - p.y), seed).label == label
}

test "a quarter of a disc is a spot, however much of the surface it covers" (
  seed: u16,
  size: u8,
  is_hard: Bool,
) {
  canvas = each(Canvas.grid, :sheet, :uneven, :rolled, :two_sided)
  radius = 8.0 + 14.0 * fraction(size)
  corner = vec3(each(0.0, 23.0), 0.0, 0.0)
  pattern = drawn(canvas, 24, p => {
    depth = radius - (p - corner).length()
    if is_hard { hard(depth > 0.0) } else { depth }
  }, seed)

  expect pattern.label == :spots
}

test "a diagonal line of single cells that don't touch is spots" {
  pattern = drawn(each(Canvas.grid, :sheet), 24, p => hard(p.x + p.y == 23.0))
  expect pattern.label == :spots and pattern.blobs.size == 24
}
