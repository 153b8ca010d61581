// The labels of shapes on triangles that are far longer than they're wide.

import math { tau }
import random
import turing { Model, Pattern, Reading, Surface, Vertex }
import vectors { Vec3, vec3 }
import ../fixtures/meshes
import ./helpers { fraction, pattern_of }

// Returns an open tube of radius 10 around the y axis, from 0 to `length`, as a divided model.
fn tube(sides: Size, length: F64) -> Model {
  vertices = List.filled_by(2 * sides, i => {
    angle = tau * F64(i / 2) / F64(sides)
    position = vec3(10.0 * angle.cos(), length * F64(i % 2), 10.0 * angle.sin())
    Vertex { position, s: 0.0, t: 0.0 }
  })

  Model.new(vertices, meshes.triangles_of_sheet(2, sides, :y), longest_side: 1.6)
}

fn drawn(model: Model, is_inside: fn(Vec3<F64>) -> Bool) -> Pattern {
  pattern_of(model.surface, model.positions.map(p => F64(Int(is_inside(p)))))
}

test "on a finely sided tube, hard dots are spots, and a band and a line are stripes" {
  model = tube(256, 50.0)
  for radius in [5.0, 8.0] {
    dot = drawn(model, p => (p - vec3(10.0, 25.0, 0.0)).length() < radius)
    expect dot.label == :spots and dot.blobs.size == 1
  }

  expect drawn(model, p => 20.0 < p.y < 30.0).label == :stripes
  expect drawn(model, p => (p - vec3(10.0, p.y.clamp(10.0, 40.0), 0.0)).length() < 3.0).label
    == :stripes
}

test "a hard dot is a spot wherever it is on a tube, however many sides that has" (seed: u16) {
  var rng = random.new(seed)
  model = tube(32 + rng.below(400), 14.0)
  for _ in 0..4 {
    (angle, radius) = (tau * rng.float(), 3.0 + 2.0 * rng.float())
    center = vec3(10.0 * angle.cos(), 14.0 * rng.float(), 10.0 * angle.sin())
    expect drawn(model, p => (p - center).length() < radius).label == :spots
  }
}

// Returns a sheet that's 20 across, whose triangles are about 1 long and `1 / thinness` wide. Each
// vertex is moved along them by up to `stagger`.
fn slivers(thinness: Size, stagger: F64, seed: u16) -> meshes.RawMesh {
  var rng = random.new(seed)
  width = 20 * thinness + 1
  points = List.filled_by(width * 21, i => {
    vec3(F64(i % width) / F64(thinness), F64(i / width) + stagger * (2.0 * rng.float() - 1.0), 0.0)
  })

  meshes.RawMesh { points, triangles: meshes.triangles_of_sheet(width, 21) }
}

// The shapes are 3 triangles wide, and as long, or half as long again, or 5.7 times as long.
test "a shape's label doesn't depend on how thin the triangles are, or which way it lies" (
  seed: u16,
  thinness: u8,
  stagger: u8,
  direction: u8,
  is_hard: Bool,
  is_hole: Bool,
) {
  sheet = slivers(1 + thinness % 12, 0.4 * fraction(stagger), seed)
  surface = sheet.surface()
  angle = tau * fraction(direction)
  axis = vec3(angle.cos(), angle.sin(), 0.0)
  for (half_length, label) in [(0.0, turing.Label.spots), (0.75, :spots), (7.0, :stripes)] {
    amounts = sheet.points.map(p => {
      offset = p - vec3(10.0, 9.5 + F64(seed % 8) / 8.0, 0.0)
      inside = 1.5 - (offset - axis * offset.dot(axis).clamp(-half_length, half_length)).length()
      depth = if is_hole { -inside } else { inside }
      50.0 + if is_hard { F64(Int(depth > 0.0)) - 0.5 } else { depth }
    })

    expect pattern_of(surface, amounts, Reading { threshold: 50.0 }).label == label
  }
}

test "an oval is a spot even if a row of vertices makes a comb of its side" {
  sheet = slivers(each(4, 12), 0.002, 0)
  amounts = sheet.points.map(p => F64(Int((p.x - p.x.clamp(9.0, 11.0)).hypot(p.y - 10.0) < 3.0)))
  expect pattern_of(sheet.surface(), amounts).label == :spots
}

test "the tip of a cone is a round spot, however sharp it is and however many sides it has" {
  (sides, height) = (each(16, 64, 1000), each(0.0, 1.0, 4.0))
  rim = List.filled_by(sides, i => tau * F64(i) / F64(sides)).map(a => vec3(a.cos(), a.sin(), 0.0))
  fan = List<[Int; 3]>.filled_by(sides, i => [sides, i, (i + 1) % sides])
  cone = Surface.mesh(rim + [vec3(0.0, 0.0, height)], fan)
  pattern = pattern_of(cone, List.filled(sides, 0.0) + [1.0])
  expect pattern.label == :spots and pattern.blobs[0].roundness.is_near(1.0, 0.2)
}
