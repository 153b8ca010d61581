// The labels of shapes on triangles that are far longer than they're wide.

import math { tau }
import turing { Model, Pattern, Reading, Simulation, Substance, Surface, Vertex }
import vectors { Vec3, vec3 }

// Returns an open tube of radius 10 around the y axis, from 0 to `length`, as a divided model.
fn tube(sides: Size, length: F64) -> Model {
  vertices = List.filled_by(2 * sides, i => {
    angle = tau * F64(i / 2) / F64(sides)
    position = vec3(10.0 * angle.cos(), length * F64(i % 2), 10.0 * angle.sin())
    Vertex { position, s: 0.0, t: 0.0 }
  })

  var triangles = List<[Int; 3]>()
  for i in 0..vertices.size by 2 {
    next = (i + 2) % vertices.size
    triangles.extend([[i, next, next + 1], [i, next + 1, i + 1]])
  }

  Model.new(vertices, triangles, longest_side: 1.6)
}

fn pattern_of(surface: Surface, amounts: [F64], reading: Reading = Reading {}) -> Pattern {
  substance = Substance { rate: :everywhere(0.0), amounts }
  Simulation.new(surface, substance, substance).pattern(reading)
}

fn drawn(model: Model, is_inside: fn(Vec3<F64>) -> Bool) -> Pattern {
  pattern_of(model.surface, model.positions.map(p => F64(Int(is_inside(p)))))
}

test "on a finely sided tube, hard dots are spots, and a band and a line are stripes" {
  model = tube(256, 50.0)
  for radius in [5.0, 8.0] {
    dot = drawn(model, p => (p - vec3(10.0, 25.0, 0.0)).length() < radius)
    expect dot.label == :spots and dot.blobs.size == 1
  }

  expect drawn(model, p => 20.0 < p.y < 30.0).label == :stripes
  expect drawn(model, p => (p - vec3(10.0, p.y.clamp(10.0, 40.0), 0.0)).length() < 3.0).label
    == :stripes
}
