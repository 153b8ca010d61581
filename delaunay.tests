import math { tau }
import random
import vectors { vec3 }
import ./fixtures/meshes

fn conductance(found: Weights, a: Int, b: Int) -> F64 {
  found.links.filter(link => link.a == a and link.b == b).sum(link => link.conductance)
}

test "a square's corners share it equally, and nothing flows along its diagonal" {
  corners = [vec3(0.0, 0.0, 0.0), vec3(2.0, 0.0, 0.0), vec3(2.0, 2.0, 0.0), vec3(0.0, 2.0, 0.0)]
  second: [Size; 3] = each([0, 2, 3], [3, 2, 0])
  found = weights(corners, [[0, 1, 2], second])
  expect found.areas.all(area => area.is_near(1.0, 1e-12))
  expect found.links.size == 4 and found.links.all(link => link.conductance.is_near(0.5, 1e-12))
}

test "a rhombus that's cut the long way is cut again the short way" {
  corners = [vec3(-2.0, 0.0, 0.0), vec3(2.0, 0.0, 0.0), vec3(0.0, 1.0, 0.0), vec3(0.0, -1.0, 0.0)]
  found = weights(corners, [[0, 1, 2], [1, 0, 3]])
  expect conductance(found, 0, 1) == 0.0
  expect conductance(found, 2, 3).is_near(0.75, 1e-12)
  expect conductance(found, 0, 2).is_near(0.25, 1e-12)
}

test "a straight slope is steady inside a flat mesh, however it's distorted" (seed: u16) {
  var rng = random.new(seed)

  // The strong shear makes every triangle obtuse.
  points = List.filled_by(49, i => {
    (x, y) = (F64(i % 7) + 0.3 * rng.float(), F64(i / 7) + 0.3 * rng.float())
    vec3(x + 1.5 * y, y, 0.0)
  })

  triangles = meshes.triangles_of_sheet(7, 7).map(t => [Size(t[0]), Size(t[1]), Size(t[2])])
  var pull = vec3(0.0, 0.0, 0.0)
  for link in weights(points, triangles).links {
    if link.a == 24 {
      pull = pull + (points[link.b] - points[24]) * link.conductance
    }

    if link.b == 24 {
      pull = pull + (points[link.a] - points[24]) * link.conductance
    }
  }

  expect pull.length() < 1e-9
}

fn Cover.is_delaunay(self) -> Bool {
  List
    .filled_by(@lengths.size, edge => @facing(2 * edge).angle() + @facing(2 * edge + 1).angle())
    .all(angles => angles < pi + 1e-6)
}

test "the fan of an ellipse takes many flips, which stop early only if they reach their limit" {
  rim = List
    .filled_by(120, i => tau * F64(i) / 120.0)
    .map(angle => vec3(3.0 * angle.cos(), angle.sin(), 0.0))
  fan = List<[Size; 3]>.filled_by(118, i => [0, i + 1, i + 2])
  var cover = Cover.new(rim, fan, none)
  cover.flip_until_delaunay(most_flips: 2)
  expect not cover.is_delaunay()
  cover.flip_until_delaunay(most_flips: cover.lengths.size / 15)
  expect cover.is_delaunay()

  // The real limit isn't reached, so each vertex has the area of its opposite.
  areas = weights(rim, fan).areas
  for i in 0..60 { expect areas[i].is_near(areas[i + 60], 1e-9) }
}

// Points on a small lattice make many triangles that are flat, repeated or share an edge.
test "any heap of triangles keeps its area, and gets only positive weights" (
  seed: u16,
  picks: List<[u8; 3]>,
) {
  var rng = random.new(seed)
  points =
    rng.sample(List.filled_by(27, i => vec3(F64(i % 3), F64(i / 3 % 3) * 9.0, F64(i / 9) * 0.1)), 7)
  triangles = picks
    .map(pick => [Size(pick[0] % 7), Size(pick[1] % 7), Size(pick[2] % 7)])
    .filter(t => t[0] != t[1] and t[1] != t[2] and t[2] != t[0])

  found = weights(points, triangles)
  area = triangles.sum(
    t => (points[t[1]] - points[t[0]]).cross(points[t[2]] - points[t[0]]).length() / 2.0
  )
  expect found.areas.sum().is_near(area, 0.002 * F64(triangles.size))
  expect triangles.all(t => t.all(corner => found.areas[corner] > 0.0))
  expect found.links.all(link => link.conductance > 0.0 and link.conductance.is_finite())
}

test "a long, thin rectangle keeps the weak links along its length" {
  corners = [vec3(0.0, 0.0, 0.0), vec3(1e4, 0.0, 0.0), vec3(1e4, 1.0, 0.0), vec3(0.0, 1.0, 0.0)]
  found = weights(corners, [[0, 1, 2], [0, 2, 3]])
  expect conductance(found, 0, 1).is_near(0.5e-4, 1e-10)
}
