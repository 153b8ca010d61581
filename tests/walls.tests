// Cells whose rate is 0 or small, on meshes, where a substance can also flow across an edge.

import random
import turing { Budget, Substance, Surface }
import vectors { vec3 }
import ../fixtures/meshes
import ./helpers { spread }

// Spreads u at these rates, and v from the same start with no walls.
fn spread_at(
  surface: Surface,
  rates: [F64],
  amounts: [F64],
  budget: Budget,
) -> turing.Pair<List<F64>> {
  u = Substance { rate: :by_cell(rates), amounts }
  spread(surface, u, Substance { rate: :everywhere(1.0), amounts }, budget)
}

test "a wall along the diagonal of an uneven sheet holds, and only for its own substance" {
  rates = List.filled_by(21 * 21, i => F64(Int(i % 21 != i / 21)))
  start = List.filled_by(21 * 21, i => F64(Int(i % 21 > i / 21)))
  end = spread_at(meshes.sheet(21, 0.1, 1).surface(), rates, start, Budget { time: 500.0 })
  expect end.u == start
  expect end.v.all(amount => 0.4 < amount < 0.6)
}

test "a wall with a door in it only lets a substance through the door" {
  rates = List.filled_by(21 * 21, i => F64(Int(i % 21 != i / 21 or i == 0)))
  start = List.filled_by(21 * 21, i => F64(Int(i % 21 > i / 21)))

  // Two steps can't carry anything from the door to the tenth row.
  end = spread_at(meshes.sheet(21, 0.1, 1).surface(), rates, start, Budget { steps: 2 })
  expect end.u[21] > 0.0 and end.u[10 * 21..] == start[10 * 21..]
}

// Returns how fast u flows across the long edge of a rhombus, as a rate. The edge's ends are the
// first two cells.
fn rate_across(rates: [F64]) -> F64 {
  rhombus = Surface.mesh(
    [vec3(-2.0, 0.0, 0.0), vec3(2.0, 0.0, 0.0), vec3(0.0, 1.0, 0.0), vec3(0.0, -1.0, 0.0)],
    [[0, 1, 2], each([1, 0, 3], [0, 1, 3])],
  )

  // The link across has a conductance of 0.75, and each of the four sides has 0.25.
  end = spread_at(rhombus, rates, [0.0, 0.0, 1.0, 0.0], Budget { time: 1e-6 })
  end.u[3] * rhombus.areas[3] / (0.75 * 1e-6)
}

test "a substance flows across an edge at up to twice the rate of its faster end" {
  (left, right, rate) = each(
    (0.0, 0.0, 0.0),
    (0.0, 1e-30, 2e-30),
    (1e-3, 1e-4, 2e-3),
    (0.1, 0.1, 0.2),
    (0.499, 0.499, 0.998),
    (0.0, 0.6, 1.0),
  )

  expect rate_across([left, right, 1.0, 1.0]).is_near(rate, 1e-5 * rate)
}

test "an edge's ends limit the flow across it, however alike the rates are" (
  slowness: [u8; 4],
  digits: u8,
) {
  rates = slowness.map(n => 10.0.pow(-F64(1 + digits % 4) * F64(n % 16) / 15.0))
  rate = min(2.0 / (1.0 / rates[2] + 1.0 / rates[3]), 2.0 * max(rates[0], rates[1]))
  expect rate_across(rates).is_near(rate, 1e-4 * rate)
}

// Returns which cells a walk from `start` can reach along the triangles' sides, without a wall.
fn reachable(start: Int, triangles: [[Int; 3]], rates: [F64]) -> List<Bool> {
  var reached = List.filled_by(rates.size, cell => cell == start)
  for _ in 0..rates.size {
    for corners in triangles {
      if corners.any(cell => reached[cell] and rates[cell] > 0.0) {
        for cell in corners { reached[cell] = rates[cell] > 0.0 }
      }
    }
  }

  reached
}

// Returns a crumpled mesh with rates of 0 and 1, and amounts that fill one of its rooms.
fn walled_room(seed: u16) -> (Surface, List<F64>, List<F64>) {
  var rng = random.new(seed)
  flat = if each(true, false) { meshes.sheet(6, 0.0, seed) } else { meshes.tube(6, 6) }

  // The shear makes many edges flip more than once, and the extra triangle is a fin.
  shear = 6.0 * rng.float() - 3.0
  points = flat.points.map(
    p => p
      + vec3(shear * (p.y + p.z), 0.0, 0.0)
      + vec3(rng.normal(), rng.normal(), rng.normal()) * 0.2
  )

  triangles = flat.triangles + [[7, 8, 20]]
  source = rng.below(36)
  rates = List.filled_by(36, cell => if cell == source { 1.0 } else { F64(rng.below(2)) })
  start = reachable(source, triangles, rates).map(is_reached => F64(Int(is_reached)))
  (Surface.mesh(points, triangles), rates, start)
}

test "on a crumpled mesh, nothing gets into a wall or past one" (seed: u16) {
  (surface, rates, start) = walled_room(seed)
  expect spread_at(surface, rates, start, Budget { steps: 3 }).u == start
}

// At a rate of 1, a step can replace most of a cell's amount. Beside a slow cell, the harmonic mean
// is at most twice its rate.
test "on a crumpled mesh, slow cells let through no more than their rate allows" (
  seed: u16,
  digits: u8,
) {
  (surface, rates, start) = walled_room(seed)
  slow = 10.0.powi(-1 - Int(digits % 12))
  end = spread_at(surface, rates.map(rate => max(rate, slow)), start, Budget { steps: 3 })
  for cell, amount in end.u { expect amount.is_near(start[cell], 3.0 * 2.0 * slow) }
}

test "a slow line along the diagonal of an uneven sheet holds a substance back" {
  rates = List.filled_by(21 * 21, i => if i % 21 == i / 21 { 1e-9 } else { 1.0 })
  start = List.filled_by(21 * 21, i => F64(Int(i % 21 > i / 21)))
  end = spread_at(meshes.sheet(21, 0.1, 1).surface(), rates, start, Budget { time: 100.0 })
  expect 0.0 < end.u[20 * 21] < 1e-6
}
