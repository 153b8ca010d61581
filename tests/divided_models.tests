// Models that are given a longest side.

import random
import turing { Budget, Model, Simulation, Substance, Surface }
import vectors { vec3 }
import ../fixtures/exports { Export }
import ./helpers { count_pieces, is_close, spread }

fn longest_edge(model: Model) -> F64 {
  lengths = model.surface.edges().map(e => (model.positions[e.a] - model.positions[e.b]).length())
  lengths.max() else panic("a model has a triangle")
}

fn keeps_total(surface: Surface, before: [F64], after: [F64]) -> Bool {
  surface.total(after).is_near(surface.total(before), 1e-12 * surface.total(before))
}

test "two squares are divided finely enough, and each cell is carried its own x" {
  squares = exports.two_squares()
  model = squares.model(longest_side: 1.0)
  expect is_close(model.surface.areas.sum(), 200.0) and longest_edge(model) <= 1.0
  expect model.carry(squares.vertices.map(v => v.position.x)) == model.positions.map(p => p.x)
}

test "a wall along a seam holds after dividing, and without it the seam is open" {
  model = exports.two_squares().model(longest_side: 1.0)
  (rate, is_walled) = each((0.0, true), (1.0, false))
  rates = model.carry([1.0, rate, rate, 1.0, 1.0, 1.0, 1.0, 1.0])
  amounts = model.positions.map(p => F64(Int(p.x < 9.0)))
  end = spread(
    model.surface,
    Substance { rate: :by_cell(rates), amounts },
    Substance { rate: :everywhere(0.0), amounts },
    Budget { time: 100.0 },
  )

  expect keeps_total(model.surface, amounts, end.u)
  for cell, p in model.positions {
    expect if is_walled { p.x <= 11.0 or end.u[cell] == 0.0 } else { end.u[cell] > 0.25 }
  }
}

test "however it's split and divided, a model keeps its area and its pieces" (seed: u16, step: u8) {
  longest_side = 0.5 + F64(step) / 100.0
  given = exports.split(exports.crumpled(seed), seed)
  (whole, model) = (given.model(), given.model(longest_side: longest_side))
  expect longest_edge(model) <= longest_side and count_pieces(model.surface) == 2
  expect is_close(model.surface.areas.sum(), whole.surface.areas.sum())
  expect model.cells == whole.cells and model.positions[..24] == whole.positions

  slope = vec3(3.0, -2.0, 5.0)
  carried = model.carry(given.vertices.map(vertex => vertex.position.dot(slope)))
  for cell, p in model.positions { expect carried[cell].is_near(p.dot(slope), 1e-12) }
}

// The tube's middle ring is a wall, though only one copy of each of its vertices says so. The fin
// doesn't cross it.
test "a painted wall holds on a crumpled, split and divided model" (seed: u16, step: u8) {
  var rng = random.new(seed)
  given = exports.split(exports.crumpled(seed), seed)
  var rates = List.filled_by(72, _ => 1.0 + rng.float())
  for point in 5..10 {
    named = given.triangles.flat_map(corners => corners.filter(vertex => vertex % 24 == point))
    rates[named[rng.below(named.size)]] = 0.0
  }

  model = given.model(longest_side: 0.5 + F64(step) / 100.0)
  amounts = model.carry(List.filled_by(72, vertex => F64(Int(vertex % 24 < 5))))
  end = spread(
    model.surface,
    Substance { rate: :by_cell(model.carry(rates)), amounts },
    Substance { rate: :everywhere(1.0), amounts },
    Budget { steps: 10 },
  )

  expect every cell, amount in amounts { amount > 0.0 or end.u[cell] == 0.0 }
  expect any cell, amount in amounts { amount == 0.0 and end.v[cell] > 0.0 }
  expect keeps_total(model.surface, amounts, end.u) and keeps_total(model.surface, amounts, end.v)
}

test "carrying the largest numbers doesn't overflow, and equal ones stay equal" {
  model = exports.two_squares().model(longest_side: 3.0)
  top = each(0.1, F64.max_value())
  expect model.carry([top; 8]).all(number => number == top)
  expect model.carry([top, -top, -top, top, top, top, top, top]).all(n => -top <= n <= top)
}

test "a longest side has to be positive, and not make too many cells" {
  cube = exports.cube(2.0)
  expect cube.model(longest_side: 1e-9) fails :too_many_cells(2_000_000)
  expect cube.model(
    longest_side: each(0.0, -1.0, F64.nan(), F64.infinity())
  ) fails :bad_longest_side(_)
}

test "dividing doesn't hide a merged surface's problem" {
  var given = Export {}
  given.add_triangle([vec3(0.0, 0.0, 0.0), vec3(1.0, 0.0, 0.0), vec3(0.0, 9e-7, 0.0)])
  expect given.model(merge_distance: 0.0, longest_side: 0.1) fails :doubled_corner(0)
}

test "cells whose areas would be too small for a float are a problem" {
  expect exports.cube(1e-153).model() succeeds
  expect exports.cube(1e-153).model(longest_side: 1e-154) fails :too_fine(_)
}

// Returns the length of a step at a rate of 1.
fn step_of(model: Model) -> F64 {
  slope = Substance { rate: :everywhere(1.0), amounts: model.positions.map(p => 1e3 + p.x) }
  var run = Simulation.new(model.surface, slope, slope)
  _ = run.advance(turing.no_reaction, Budget { steps: 1 })
  run.time
}

test "a long, thin strip gets few cells, and its steps stay about as long" {
  var strip = Export {}
  strip.add_square(vec3(0.0, 0.0, 0.0), vec3(100.0, 0.0, 0.0), vec3(0.0, 0.1, 0.0))
  model = strip.model(longest_side: each(1.0, 0.9))
  expect model.surface.cell_count() < 450 and step_of(model) > 0.5 * step_of(strip.model())
}

// One triangle lies below a line, and several above it. Flat ones close the cracks between them.
fn patched(count: Size, gap: F64) -> Export {
  on_line = List.filled_by(count + 1, i => vec3(F64(i), gap * F64(i % count), 0.0))
  var given = Export {}
  given.add_triangle([on_line[0], on_line[count], vec3(1.0, -2.0, 0.0)])
  for i in 0..count {
    given.add_triangle([on_line[i], on_line[i + 1], vec3(1.0, 2.0, 0.0)])
    if i > 0 { given.add_triangle([on_line[0], on_line[i], on_line[i + 1]]) }
  }

  given
}

test "flat triangles are divided without putting two cells in one place" {
  (given, longest_side) = (patched(each(2, 3, 4), each(0.0, 1e-8)), each(2.0, 1.0, 0.5, 0.3))
  model = given.model(longest_side: longest_side)
  expect longest_edge(model) <= longest_side and count_pieces(model.surface) == 1
  for cell, p in model.positions {
    expect model.positions[..cell].all(other => (p - other).length() > 0.02 * longest_side)
  }
}

test "slivers and flat triangles keep their area too, though a mesh thickens them" {
  var strip = Export {}
  strip.add_square(vec3(0.0, 0.0, 0.0), vec3(10.0, 0.0, 0.0), vec3(0.0, each(1e-4, 1.1e-5), 0.0))
  longest_side = each(1.0, 0.77)
  for given in [strip, patched(2, 0.0), patched(4, 1e-8)] {
    area = given.model().surface.areas.sum()
    expect is_close(given.model(longest_side: longest_side).surface.areas.sum(), area)
  }
}

// Floats near 1e15 are 0.125 apart, so cutting there could go on for ever without making headway.
test "a side that would be lost in the rounding of its positions is a problem" {
  (far, longest_side) = (each(1e9, 1e15), each(0.2, 0.3, 1.0))
  var given = Export {}
  given.add_square(vec3(far, far, far), vec3(5.0, 1.0, 2.0), vec3(-1.0, 3.0, 1.0))
  if far == 1e15 {
    expect given.model(longest_side: longest_side) fails :too_fine(_)
  } else {
    expect longest_edge(given.model(longest_side: longest_side)) <= longest_side
  }
}
