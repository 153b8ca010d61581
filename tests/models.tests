// Taking a model, and merging its vertices into cells.

import turing { Budget, Model, Problem, Substance, Surface, Vertex }
import vectors { vec3 }
import ../fixtures/exports { Export }
import ./helpers { count_pieces, is_close, spread }

test "a cube has eight cells in any units, and a stray vertex has none" {
  unit = each(1.0, 1e-6, 1e6)
  var cube = exports.cube(2.0 * unit)
  cube.vertices.push(Vertex { position: vec3(1e9 * unit, 0.0, 0.0), s: 0.0, t: 0.0 })
  model = cube.model()
  expect model.surface.cell_count() == 8 and count_pieces(model.surface) == 1
  expect is_close(model.surface.areas.sum(), 24.0 * unit * unit)
  expect model.cells.size == 25 and model.cells[24] is none
  for vertex in 0..24 {
    expect model.cells[vertex].map(cell => model.positions[cell]) == cube.vertices[vertex].position
  }
}

test "a vertex that no triangle names isn't checked, merged or part of a chain" {
  nowhere = Vertex { position: vec3(F64.nan(), 0.0, 0.0), s: F64.infinity(), t: 0.0 }
  var given = Export {
    vertices: [nowhere, Vertex { position: vec3(0.1, 0.0, 0.0), s: 0.0, t: 0.0 }],
  }

  given.add_triangle([vec3(0.0, 0.0, 0.0), vec3(0.2, 0.0, 0.0), vec3(0.0, 1.0, 0.0)])
  expect given.model(merge_distance: 0.15).cells == [none, none, 0, 1, 2]
}

test "a sphere of rings spreads as it does when it's merged by hand" {
  sphere = exports.sphere()
  points = sphere.vertices.map(vertex => vertex.position)
  expect Surface.mesh(points, sphere.triangles) fails :doubled_corner(_)

  by_hand = List.filled_by(17 * 33, i => (i / 33 * 32 + i % 33 % 32).clamp(31, 512) - 31)
  kept = List.filled_by(482, cell => points[by_hand.find(cell) else panic("each has a vertex")])
  merged: List<[Int; 3]> = sphere.triangles.map(t => [by_hand[t[0]], by_hand[t[1]], by_hand[t[2]]])
  model = sphere.model()
  expect model.positions == kept and model.cells == by_hand.map(cell => Size.of(cell))

  wave = Substance { rate: :everywhere(1.0), amounts: kept.map(p => 10.0 + p.y) }
  found = spread(model.surface, wave, wave, Budget { time: 10.0 })
  expected = spread(Surface.mesh(kept, merged), wave, wave, Budget { time: 10.0 })
  expect expected.u[0] < 19.0
  for cell in 0..482 {
    expect found.u[cell].is_near(expected.u[cell], 1e-6)
    expect found.v[cell].is_near(expected.v[cell], 1e-6)
  }
}

test "a chain of close vertices is one cell, which lies at the first" {
  model = exports.three_blades().model(merge_distance: 0.1)
  expect model.cells == [0, 1, 2, 0, 3, 4, 0, 5, 6]
  expect model.positions.size == 7 and model.positions[0] == vec3(0.0, 0.0, 0.0)
  expect exports.three_blades().model(merge_distance: 0.05).surface.cell_count() == 9
}

test "the default distance is a millionth of the bounding box's diagonal" {
  (gap, count) = each((12.9e-6, 5), (13.1e-6, 6))
  var given = Export {}
  given.add_triangle([vec3(0.0, 0.0, 0.0), vec3(3.0, 0.0, 0.0), vec3(0.0, 4.0, 0.0)])
  given.add_triangle([vec3(0.0, 0.0, gap), vec3(3.0, 0.0, 12.0), vec3(0.0, 4.0, 12.0)])
  expect given.model().surface.cell_count() == count
}

test "a triangle that collapses is dropped, with the cells that only it had" {
  var given = Export {}
  given.add_triangle([vec3(5.0, 0.0, 0.0), vec3(5.0, 0.0, 0.0), vec3(1.0, 0.0, 0.0)])
  given.add_triangle([vec3(0.0, 0.0, 0.0), vec3(1.0, 0.0, 0.0), vec3(0.0, 1.0, 0.0)])
  expect given.model().cells == [none, none, 0, 1, 0, 2]
}

test "however its vertices are split, a model keeps its cells, its area and its pieces" (
  seed: u16,
) {
  mesh = exports.crumpled(seed)
  surface = exports.split(mesh, seed).model().surface
  expect surface.cell_count() == 24 and count_pieces(surface) == 2
  expect is_close(surface.areas.sum(), mesh.surface().areas.sum())
}

test "a broken model is rejected" {
  bad = each(F64.nan(), F64.infinity())
  var cube = exports.cube(2.0)
  expect cube.model(merge_distance: 10.0) fails :no_triangles
  expect cube.model(merge_distance: each(bad, -1e-9)) fails :bad_merge_distance(_)
  expect Model.new(cube.vertices, []) fails :no_triangles

  cube.vertices[19].t = bad
  expect cube.model() fails :bad_texture_coordinates(19)
  cube.vertices[17].s = bad
  expect cube.model() fails :bad_texture_coordinates(17)
  cube.vertices[11].position.z = bad
  expect cube.model() fails :bad_vertex(11)
  cube.triangles[3][1] = each(99, 24, -1)
  expect cube.model() fails :missing_corner(3)
}

test "a merged surface's problem is in the caller's numbering" {
  var given = Export {}
  given.add_triangle([vec3(0.0, 0.0, 9.0); 3])
  given.add_triangle([vec3(0.0, 0.0, 0.0), vec3(1.0, 0.0, 0.0), vec3(0.0, 1e-9, 0.0)])
  expect given.model(merge_distance: 0.0) fails :doubled_corner(1)

  given.vertices[3].position = vec3(0.0, 1e200, 0.0)
  given.vertices[4].position = vec3(1e200, 0.0, 0.0)
  given.vertices[5].position = vec3(-1e200, 0.0, 0.0)
  expect given.model() fails :no_area(3)
}

expect "{Problem.bad_texture_coordinates(17)}" == "vertex 17's texture coordinates aren't finite"
