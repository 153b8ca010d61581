// Whole runs on meshes, through the package's public names.

import math { pi }
import random
import turing { Budget, Simulation, Substance, Surface }
import vectors { Vec3, vec3 }
import ../fixtures/meshes

test "a wave on a sphere fades as the heat equation says" {
  globe = meshes.globe(11)
  surface = globe.surface()
  expect surface.areas.sum().is_near(4.0 * pi, 0.25)

  var run = Simulation.new(
    surface,
    Substance { rate: :everywhere(1.0), amounts: globe.points.map(p => 1.0 + p.z) },
    Substance { rate: :everywhere(0.5), amounts: globe.points.map(p => 1.0 + p.x) },
  )

  expect run.advance(turing.no_reaction, Budget { time: 0.25 }) == :out_of_time
  for cell, p in globe.points {
    expect run.amounts.u[cell].is_near(1.0 + p.z * (-0.5).exp(), 0.01)
    expect run.amounts.v[cell].is_near(1.0 + p.x * (-0.25).exp(), 0.01)
  }
}

test "on a crumpled mesh, spreading keeps each total and makes no new peak or dip" (seed: u16) {
  var rng = random.new(seed)
  tube = meshes.tube(3, 5)
  points = tube.points.map(p => p + vec3(rng.normal(), rng.normal(), rng.normal()))

  // The extra triangle is a fin, which makes three along one edge.
  surface = Surface.mesh(points, tube.triangles + [[5, 6, 13]])
  spike = List.filled_by(15, cell => if cell == seed % 15 { 1.0 } else { 0.0 })
  start = turing.Pair { u: spike, v: List.filled_by(15, _ => 1.0 + rng.float()) }
  var run = Simulation.new(
    surface,
    Substance { rate: :everywhere(1.0), amounts: start.u },
    Substance { rate: :by_cell(List.filled_by(15, _ => F64(rng.below(4)))), amounts: start.v },
  )

  _ = run.advance(turing.no_reaction, Budget { steps: 40 })
  expect run.amounts.u != spike
  expect run.amounts.u.all(x => 0.0 <= x <= 1.0) and run.amounts.v.all(x => 1.0 <= x <= 2.0)
  for which in turing.Which.all {
    total = surface.total(start.of(which))
    expect surface.total(run.amounts.of(which)).is_near(total, 1e-13 * total)
  }
}

test "a triangle with no area doesn't shorten the steps" {
  // Vertex 4 is on the diagonal from 0 to 2, and the last triangle closes the crack beside it.
  points =
    [(0.0, 0.0), (2.0, 0.0), (2.0, 2.0), (0.0, 2.0), (1.0, 1.0)].map(((x, y)) => vec3(x, y, 0.0))
  surface = Surface.mesh(points, [[0, 1, 2], [0, 4, 3], [4, 2, 3], [0, 2, 4]])
  substance = Substance { rate: :everywhere(1.0), amounts: [0.0, 0.0, 0.0, 0.0, 2.0] }
  var run = Simulation.new(surface, substance, substance)
  expect run.advance(turing.no_reaction, Budget { steps: 300 }) == :settled

  // The flat triangle is given a sliver of area, so the level isn't quite 1.
  expect surface.areas.sum().is_near(4.0, 1e-4)
  level = surface.total(substance.amounts) / surface.areas.sum()
  expect run.amounts.u.all(x => x.is_near(level, 1e-9))
}

// Modeling tools make a sphere from rings. If those span pi radians of latitude, the ring at each
// pole is only a rounding error wide.
fn ringed_sphere(span: F64) -> meshes.RawMesh {
  tube = meshes.tube(17, 32)
  points = tube.points.map(p => {
    latitude = span * (p.z / 16.0 - 0.5)
    Vec3.of(p.xy().normalize_or_zero() * latitude.cos(), latitude.sin()) * 10.0
  })

  meshes.RawMesh { points, triangles: tube.triangles }
}

test "a wave isn't settled because a sphere's poles make the steps tiny" {
  sphere = ringed_sphere(pi - 4e-6)
  wave = Substance { rate: :everywhere(1.0), amounts: sphere.points.map(p => 20.0 + p.x) }
  var run = Simulation.new(sphere.surface(), wave, wave)
  expect run.advance(turing.no_reaction, Budget { steps: 100 }) == :out_of_steps
}

test "a sphere of rings is rejected until each pole's ring is merged" {
  sphere = ringed_sphere(pi)
  expect sphere.surface() fails :doubled_corner(0)

  // The rings at the poles are the first 32 vertices and the last.
  var merged = sphere.triangles
  for edit corners in merged {
    for edit corner in corners { corner = corner.clamp(31, 512) - 31 }
  }

  expect Surface.mesh(sphere.points[31..513], merged).areas.sum().is_near(400.0 * pi, 15.0)
}

// One vertex is moved toward a neighbor, until the gap is from 0.3 to 3e-19 of what it was.
test "a mesh is rejected at its first pinched triangle, and only if it has one" (
  seed: u16,
  closeness: u8,
  unit_digits: u8,
) {
  var rng = random.new(seed)
  sheet = meshes.sheet(4, 0.1, seed)
  (gap, unit) = (0.3 * 10.0.powi(-Int(closeness % 19)), 10.0.powi(Int(unit_digits) - 128))
  neighbor = [0, 1, 4, 6, 9, 10][rng.below(6)]
  var points = sheet.points, triangles = sheet.triangles + [[5, neighbor, 5]]
  points[5] = points[neighbor].mix(points[5], gap)
  points = points.map(point => point * unit)
  rng.shuffle(edit triangles)
  for edit corners in triangles { rng.shuffle(edit corners) }

  if gap < 1e-6 {
    first = triangles.find_where(t => t.count(corner => corner == 5) == 1 and t.has(neighbor))
      else panic("they touch")
    expect Surface.mesh(points, triangles) fails :doubled_corner(first)
  } else {
    expect Surface.mesh(points, triangles) succeeds
  }
}
