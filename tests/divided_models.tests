// Models that are given a longest side.

import random
import turing { Budget, Model, Substance, Surface }
import vectors { vec3 }
import ./exports { Export, count_pieces, is_close }

fn longest_edge(model: Model) -> F64 {
  lengths = model.surface.edges().map(e => (model.positions[e.a] - model.positions[e.b]).length())
  lengths.max() else panic("a model has a triangle")
}

fn keeps_total(surface: Surface, before: [F64], after: [F64]) -> Bool {
  surface.total(after).is_near(surface.total(before), 1e-12 * surface.total(before))
}

test "two squares are divided finely enough, and each cell is carried its own x" {
  squares = exports.two_squares()
  model = squares.model(longest_side: 1.0)
  expect is_close(model.surface.areas.sum(), 200.0) and longest_edge(model) <= 1.0
  expect model.carry(squares.vertices.map(v => v.position.x)) == model.positions.map(p => p.x)
}

test "a wall along a seam holds after dividing, and without it the seam is open" {
  model = exports.two_squares().model(longest_side: 1.0)
  (rate, is_walled) = each((0.0, true), (1.0, false))
  rates = model.carry([1.0, rate, rate, 1.0, 1.0, 1.0, 1.0, 1.0])
  amounts = model.positions.map(p => F64(Int(p.x < 9.0)))
  end = exports.spread(
    model.surface,
    Substance { rate: :by_cell(rates), amounts },
    Substance { rate: :everywhere(0.0), amounts },
    Budget { time: 100.0 },
  )

  expect keeps_total(model.surface, amounts, end.u)
  for cell, p in model.positions {
    expect if is_walled { p.x <= 11.0 or end.u[cell] == 0.0 } else { end.u[cell] > 0.25 }
  }
}

test "however it's split and divided, a model keeps its area and its pieces" (seed: u16, step: u8) {
  longest_side = 0.5 + F64(step) / 100.0
  given = exports.split(exports.crumpled(seed), seed)
  (whole, model) = (given.model(), given.model(longest_side: longest_side))
  expect longest_edge(model) <= longest_side and count_pieces(model.surface) == 2
  expect is_close(model.surface.areas.sum(), whole.surface.areas.sum())
  expect model.cells == whole.cells and model.positions[..24] == whole.positions

  slope = vec3(3.0, -2.0, 5.0)
  carried = model.carry(given.vertices.map(vertex => vertex.position.dot(slope)))
  for cell, p in model.positions { expect carried[cell].is_near(p.dot(slope), 1e-12) }
}

// The tube's middle ring is a wall, though only one copy of each of its vertices says so. The fin
// doesn't cross it.
test "a painted wall holds on a crumpled, split and divided model" (seed: u16, step: u8) {
  var rng = random.new(seed)
  given = exports.split(exports.crumpled(seed), seed)
  var rates = List.filled_by(72, _ => 1.0 + rng.float())
  for point in 5..10 {
    named = given.triangles.flat_map(corners => corners.filter(vertex => vertex % 24 == point))
    rates[named[rng.below(named.size)]] = 0.0
  }

  model = given.model(longest_side: 0.5 + F64(step) / 100.0)
  amounts = model.carry(List.filled_by(72, vertex => F64(Int(vertex % 24 < 5))))
  end = exports.spread(
    model.surface,
    Substance { rate: :by_cell(model.carry(rates)), amounts },
    Substance { rate: :everywhere(1.0), amounts },
    Budget { steps: 10 },
  )

  expect every cell, amount in amounts { amount > 0.0 or end.u[cell] == 0.0 }
  expect any cell, amount in amounts { amount == 0.0 and end.v[cell] > 0.0 }
  expect keeps_total(model.surface, amounts, end.u) and keeps_total(model.surface, amounts, end.v)
}

test "carrying the largest numbers doesn't overflow, and equal ones stay equal" {
  model = exports.two_squares().model(longest_side: 3.0)
  top = each(0.1, F64.max_value())
  expect model.carry([top; 8]).all(number => number == top)
  expect model.carry([top, -top, -top, top, top, top, top, top]).all(n => -top <= n <= top)
}

test "a longest side has to be positive, and not make too many cells" {
  cube = exports.cube(2.0)
  expect cube.model(longest_side: 1e-9) fails :too_many_cells(2_000_000)
  expect cube.model(
    longest_side: each(0.0, -1.0, F64.nan(), F64.infinity())
  ) fails :bad_longest_side(_)
}

test "dividing doesn't hide a merged surface's problem" {
  var given = Export {}
  given.add_triangle([vec3(0.0, 0.0, 0.0), vec3(1.0, 0.0, 0.0), vec3(0.0, 9e-7, 0.0)])
  expect given.model(merge_distance: 0.0, longest_side: 0.1) fails :doubled_corner(0)
}

test "cells whose areas would be too small for a float are a problem" {
  expect exports.cube(1e-153).model() succeeds
  expect exports.cube(1e-153).model(longest_side: 1e-154) fails :too_fine(_)
}
