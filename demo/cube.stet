// Grows spots on a cube, and saves its texture as cube.png. The faces are laid out as a cross.

import io
import turing { Budget, Model, Reading, Simulation, Substance, Vertex }
import vectors { Vec3, vec3 }

const side = 24.0

// A square's first corner, the ways across and down it, and its place in a texture of 4 by 4.
data Face { corner: Vec3<F64>, across: Vec3<F64>, down: Vec3<F64>, column: F64, row: F64 }

fn main() {
  (vertices, triangles) = cube()
  model = Model.new(vertices, triangles, longest_side: 1.6)
  v = model.positions.map(p => if (p - vec3(0.0, 2.0, 5.0)).length() < 5.0 { 0.25 } else { 0.0 })
  var simulation = Simulation.new(
    model.surface,
    Substance { rate: :everywhere(0.16), amounts: v.map(amount => 1.0 - 2.0 * amount) },
    Substance { rate: :everywhere(0.08), amounts: v },
  )

  outcome = simulation.run(
    (_cell, a, b) => turing.gray_scott(a, b, feed: 0.03, kill: 0.062),
    Budget { time: 10_000.0 },
    Reading { substance: :v },
  )

  io.save("cube.png", model.bake(outcome.amounts.v, 512, 512).png())
  Console.print("{outcome.pattern.label}, {outcome.pattern.blobs.size} blobs")
}

// Each face has its own four vertices, as an exporter would write them.
fn cube() -> (List<Vertex>, List<[Int; 3]>) {
  (x, y, z) = (vec3(side, 0.0, 0.0), vec3(0.0, side, 0.0), vec3(0.0, 0.0, side))
  faces = [
    Face { corner: z, across: -z, down: y, column: 0.0, row: 1.5 },
    Face { corner: Vec3.zero(), across: x, down: y, column: 1.0, row: 1.5 },
    Face { corner: x, across: z, down: y, column: 2.0, row: 1.5 },
    Face { corner: x + z, across: -x, down: y, column: 3.0, row: 1.5 },
    Face { corner: z, across: x, down: -z, column: 1.0, row: 0.5 },
    Face { corner: y, across: x, down: z, column: 1.0, row: 2.5 },
  ]

  var vertices = List<Vertex>(), triangles = List<[Int; 3]>()
  for face in faces {
    first = vertices.size
    triangles.extend([[first, first + 1, first + 2], [first, first + 2, first + 3]])
    for (right, below) in [(0.0, 0.0), (1.0, 0.0), (1.0, 1.0), (0.0, 1.0)] {
      position = face.corner + face.across * right + face.down * below
      vertices.push(Vertex {
        position,
        s: (face.column + right) / 4.0,
        t: (face.row + below) / 4.0,
      })
    }
  }

  (vertices, triangles)
}
