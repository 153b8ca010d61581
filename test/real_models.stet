// Models and pictures that are too large for the other tests.

import turing { Budget, Model, Picture, Reading, Simulation, Substance, Vertex }
import vectors { Vec3, vec3 }
import ../fixtures/confirming { Wrong, confirm }
import ../fixtures/exports { Export }

const axes = [vec3(1.0, 0.0, 0.0), vec3(0.0, 1.0, 0.0), vec3(0.0, 0.0, 1.0)]

// Each face of a cube of side 24 has its own patch, which is 144 texels square in a picture of 512.
fn vertex_at(face: Int, position: Vec3<F64>) -> Vertex {
  s = 16.0 + 168.0 * F64(face % 3) + 6.0 * position.dot(axes[(face + 1) % 3])
  t = 16.0 + 168.0 * F64(face / 3) + 6.0 * position.dot(axes[(face + 2) % 3])
  Vertex { position, s: s / 512.0, t: t / 512.0 }
}

fn point_on(face: Int, across: F64, down: F64) -> Vec3<F64> {
  axes[face % 3] * F64(24 * (face / 3))
    + axes[(face + 1) % 3] * across
    + axes[(face + 2) % 3] * down
}

fn textured_cube() -> Export {
  var cube = exports.cube(24.0)
  for i, edit vertex in cube.vertices { vertex = vertex_at(i / 4, vertex.position) }
  cube
}

fn look_up(picture: Picture, vertex: Vertex) -> F64 {
  (x, y) = ((vertex.s * 512.0).to_int_clamped(), (vertex.t * 512.0).to_int_clamped())
  picture.texels[y * 512 + x] else fail Wrong { what: "a texel at {vertex}" }
}

fn spots_go_around_a_cubes_edges() {
  model = textured_cube().model(longest_side: 1.6)
  v = model.positions.map(p => if (p - vec3(0.0, 2.0, 5.0)).length() < 5.0 { 0.25 } else { 0.0 })
  var simulation = Simulation.new(
    model.surface,
    Substance { rate: :everywhere(0.16), amounts: v.map(amount => 1.0 - 2.0 * amount) },
    Substance { rate: :everywhere(0.08), amounts: v },
  )

  outcome = simulation.run(
    (_cell, a, b) => turing.gray_scott(a, b, feed: 0.03, kill: 0.062),
    Budget { time: 10_000.0 },
    Reading { substance: :v },
  )

  count = outcome.pattern.blobs.size
  confirm(outcome.ending != :out_of_steps, "the default budget of steps to be enough")
  confirm(outcome.pattern.label == :spots and 15 <= count <= 35, "15 to 35 spots, and not {count}")
  confirm(outcome.pattern.blobs.all(blob => blob.roundness > 0.8), "round spots")

  // Each edge of the cube is where a face's `across` is 0 or 24.
  picture = model.bake(outcome.amounts.v, 512, 512)
  var in_spots = 0
  for face in 0..6 {
    for side in 0..2 {
      for row in 0..144 {
        point = point_on(face, 24.0 * F64(side), (F64(row) + 0.5) / 6.0)
        here = look_up(picture, vertex_at(face, point))
        beyond = look_up(picture, vertex_at((face + 1) % 3 + 3 * side, point))
        confirm(here.is_near(beyond, 0.02), "no seam at {point}")
        in_spots += Int(here > outcome.pattern.threshold)
      }
    }
  }

  confirm(in_spots > 100, "some spots on the edges")
}

// Returns a flat sheet of 200,000 triangles with their own vertices. The texture is either spread
// over all of it, or repeated on each square.
fn loose_sheet(is_repeated: Bool) -> (List<Vertex>, List<[Int; 3]>) {
  corners = [(0, 0), (1, 0), (1, 1), (0, 0), (1, 1), (0, 1)]
  vertices = List.filled_by(600_000, i => {
    (right, down) = corners[i % 6]
    (x, y) = (F64(i / 6 % 400 + right), F64(i / 6 / 400 + down))
    (s, t) = if is_repeated { (0.9 * F64(right), F64(down)) } else { (x / 400.0, y / 250.0) }
    Vertex { position: vec3(x, y, 0.0), s, t }
  })

  (vertices, List.filled_by(200_000, i => [3 * i, 3 * i + 1, 3 * i + 2]))
}

fn a_large_model_is_taken_and_baked_in_time(is_repeated: Bool, allowed: Duration) {
  (vertices, triangles) = loose_sheet(is_repeated)
  start = Clock.monotonic()
  model = Model.new(vertices, triangles)
  picture = model.bake(model.positions.map(p => p.x), 2048, 2048)
  took = Clock.monotonic() - start
  confirm(took < allowed, "it to take under {allowed}, and not {took}")
  confirm(model.positions.size == 401 * 251, "a cell for each place")
  for i, texel in picture.texels {
    s = (F64(i % 2048) + 0.5) / 2048.0
    if is_repeated and s > 0.9 { continue }
    expected = if is_repeated { s / 0.9 } else { 400.0 * s }
    confirm(texel is some(x) and x.is_near(expected, 1e-9 * expected), "each texel to have its x")
  }
}

fn too_many_cells_are_refused_in_time(longest_side: F64, allowed: Duration) {
  start = Clock.monotonic()
  _ = textured_cube().model(longest_side: longest_side) catch :too_many_cells(_) {
    return confirm(Clock.monotonic() - start < allowed, "a refusal within {allowed}")
  }

  fail Wrong { what: "too many cells" }
}

fn the_largest_picture_is_filled_by_a_wide_margin() {
  model = textured_cube().model(longest_side: 1.6)
  picture = model.bake(model.positions.map(p => p.x), 8192, 8192, margin: 1e4)
  confirm(picture.texels.all(texel => texel is some(x) and 0.0 <= x <= 24.0), "no empty texel")
  confirm(picture.png().size > 8192 * 8192, "a byte for each texel")
}

fn a_large_model_is_painted_in_time() {
  small = exports.cube(2.0)
  model = small.model(longest_side: 0.02)
  level = Substance { rate: :everywhere(1.0), amounts: List.filled(model.positions.size, 1.0) }
  var simulation = Simulation.new(model.surface, level, level)
  stroke = model.carry(small.vertices.map(vertex => vertex.position.x))

  start = Clock.monotonic()
  for _ in 0..100 { simulation.paint(:v, stroke) }
  took = Clock.monotonic() - start
  confirm(took < 1s, "100 strokes to take under 1s, and not {took}")
  for cell, p in model.positions {
    confirm(simulation.amounts.v[cell].is_near(1.0 + 100.0 * p.x, 1e-9), "100 times each cell's x")
  }
}

fn main() {
  spots_go_around_a_cubes_edges()
  a_large_model_is_taken_and_baked_in_time(false, 10s)

  // Visiting every texel of every triangle would take many minutes.
  a_large_model_is_taken_and_baked_in_time(true, 60s)
  too_many_cells_are_refused_in_time(1e-9, 1s)

  // This one is only found out by dividing.
  too_many_cells_are_refused_in_time(0.05, 30s)
  the_largest_picture_is_filled_by_a_wide_margin()
  a_large_model_is_painted_in_time()
}
