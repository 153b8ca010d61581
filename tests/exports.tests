// Models as an exporter would write them, for the other tests to use.

import math { pi, tau }
import random
import turing { Budget, Model, Pair, Reading, Simulation, Substance, Surface, Vertex }
import vectors { Vec3, vec3 }
import ./shapes { Shape }

pub data Export { vertices: List<Vertex> = [], triangles: List<[Int; 3]> = [] }

pub fn Export.model(self, merge_distance: F64? = none, longest_side: F64? = none) -> Model {
  Model.new(@vertices, @triangles, merge_distance, longest_side)
}

// Adds a triangle with its own vertices.
pub fn Export.add_triangle(edit self, corners: [Vec3<F64>; 3]) {
  first = @vertices.size
  for position in corners { @vertices.push(Vertex { position, s: 0.0, t: 0.0 }) }
  @triangles.push([first, first + 1, first + 2])
}

// Adds a square with its own vertices. In the texture it goes from `left` to `right`, and t goes
// from 0 to 1.
pub fn Export.add_square(
  edit self,
  corner: Vec3<F64>,
  across: Vec3<F64>,
  down: Vec3<F64>,
  left: F64 = 0.0,
  right: F64 = 1.0,
) {
  first = @vertices.size
  @vertices.extend([
    Vertex { position: corner, s: left, t: 0.0 },
    Vertex { position: corner + across, s: right, t: 0.0 },
    Vertex { position: corner + across + down, s: right, t: 1.0 },
    Vertex { position: corner + down, s: left, t: 1.0 },
  ])

  @triangles.extend([[first, first + 1, first + 2], [first, first + 2, first + 3]])
}

// Its texture coordinates are its x and y.
pub fn unit_square() -> Export {
  var square = Export {}
  square.add_square(vec3(0.0, 0.0, 0.0), vec3(1.0, 0.0, 0.0), vec3(0.0, 1.0, 0.0))
  square
}

// Returns two squares of side 10, which meet at x = 10.
pub fn two_squares() -> Export {
  var squares = Export {}
  for x in [0.0, 10.0] {
    squares.add_square(vec3(x, 0.0, 0.0), vec3(10.0, 0.0, 0.0), vec3(0.0, 10.0, 0.0))
  }

  squares
}

pub fn cube(side: F64) -> Export {
  axes = [vec3(side, 0.0, 0.0), vec3(0.0, side, 0.0), vec3(0.0, 0.0, side)]
  var cube = Export {}
  for face in 0..6 {
    (corner, left) = (axes[face % 3] * F64(face / 3), F64(face) / 6.0)
    cube.add_square(corner, axes[(face + 1) % 3], axes[(face + 2) % 3], left, left + 0.125)
  }

  cube
}

// Returns three triangles whose first corners are in a row, 0.08 apart.
pub fn three_blades() -> Export {
  var blades = Export {}
  for k in [0.0, 1.0, 2.0] {
    blades.add_triangle([vec3(0.08 * k, 0.0, 0.0), vec3(k, 1.0, 0.0), vec3(k, 1.0, 1.0)])
  }

  blades
}

// Returns a sphere of radius 10, with 17 rings of 33 vertices from pole to pole.
pub fn sphere() -> Export {
  vertices = List.filled_by(17 * 33, i => {
    (s, t) = (F64(i % 33) / 32.0, F64(i / 33) / 16.0)
    (around, down) = (tau * s, pi * t)
    position = vec3(down.sin() * around.cos(), down.cos(), down.sin() * around.sin()) * 10.0
    Vertex { position, s, t }
  })

  var triangles = List<[Int; 3]>()
  for i in 0..16 * 33 {
    if i % 33 < 32 { triangles.extend([[i, i + 1, i + 34], [i, i + 34, i + 33]]) }
  }

  Export { vertices, triangles }
}

// Gives each vertex of a mesh three copies, of which each triangle names one at random.
pub fn split(shape: Shape, seed: u16) -> Export {
  var rng = random.new(seed), triangles = shape.triangles
  count = shape.points.size
  for edit corners in triangles {
    for edit corner in corners { corner += count * rng.below(3) }
  }

  vertices = List.filled_by(3 * count, i => Vertex {
    position: shape.points[i % count],
    s: rng.float(),
    t: rng.float(),
  })

  Export { vertices, triangles }
}

// Returns two crumpled pieces, a tube with a fin and a sheet. They have 24 points in all.
pub fn crumpled(seed: u16) -> Shape {
  var rng = random.new(seed)
  (tube, sheet) = (shapes.tube(3, 5), shapes.sheet(3, 0.0, seed))
  points =
    (tube.points + sheet.points).map(p => p + vec3(rng.normal(), rng.normal(), rng.normal()) * 0.3)

  renumbered: List<[Int; 3]> = sheet.triangles.map(t => [t[0] + 15, t[1] + 15, t[2] + 15])
  Shape { points, triangles: tube.triangles + [[5, 6, 13]] + renumbered }
}

// Returns how many blobs there are when u is 1 everywhere.
pub fn count_pieces(surface: Surface) -> Size {
  full = Substance { rate: :everywhere(0.0), amounts: List.filled(surface.cell_count(), 1.0) }
  Simulation.new(surface, full, full).pattern(Reading { threshold: 0.5 }).blobs.size
}

pub fn spread(surface: Surface, u: Substance, v: Substance, budget: Budget) -> Pair<List<F64>> {
  var run = Simulation.new(surface, u, v)
  _ = run.advance(turing.no_reaction, budget)
  run.amounts
}

// Whether they're the same to within 1e-9 of their size.
pub fn is_close(found: F64, expected: F64) -> Bool {
  found.is_near(expected, 1e-9 * expected.abs())
}
