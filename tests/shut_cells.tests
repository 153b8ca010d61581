// How a pattern is read beside shut cells, which are walls for both substances.

import math { tau }
import turing { Budget, Pattern, Reading, Simulation, Substance, Surface }
import vectors { Vec3, vec3 }
import ../fixtures/meshes
import ./helpers { fraction }

// The rate is too low to move anything, so that a reaction alone decides the amounts.
fn walled(surface: Surface, amounts: [F64], is_shut: fn(Int) -> Bool) -> Simulation {
  rates = List.filled_by(amounts.size, cell => if is_shut(cell) { 0.0 } else { 1e-300 })
  substance = Substance { rate: :by_cell(rates), amounts }
  Simulation.new(surface, substance, substance)
}

// Draws on a grid of 12 by 12, whose outermost cells are shut and have `wall`.
fn framed(wall: F64, inside: fn(F64, F64) -> F64) -> Simulation {
  is_shut = List.filled_by(144, i => i % 12 % 11 == 0 or i / 12 % 11 == 0)
  amounts =
    List.filled_by(144, i => if is_shut[i] { wall } else { inside(F64(i % 12), F64(i / 12)) })
  walled(Surface.grid(12, 12), amounts, cell => is_shut[cell])
}

fn dot(x: F64, y: F64) -> F64 { F64(Int((x - 5.5).hypot(y - 5.5) < 3.0)) }

test "a dot in a frame is a spot, and the frame is a blob if it's above the threshold" {
  (wall, sizes) = each((0.0, List<Size>.filled(1, 32)), (9.0, [44, 32]))
  pattern = framed(wall, dot).pattern()
  expect pattern.label == :spots and pattern.threshold == 0.5
  expect pattern.blobs.map(blob => blob.cells.size) == sizes
}

test "level amounts in a frame are uniform, and have no blobs unless a threshold is given" {
  (wall, size) = each((0.0, 100), (9.0, 44))
  run = framed(wall, (_, _) => 2.0)
  expect run.pattern().label == :uniform and run.pattern().blobs.is_empty()
  given = run.pattern(Reading { threshold: (wall + 2.0) / 2.0 })
  expect given.label == :uniform and given.blobs.map(blob => blob.cells.size) == [size]
}

test "a wall for just one substance counts, and so do all the cells if every one is shut" {
  amounts = [9.0, 1.0, 1.0, 2.0]
  wall = Substance { rate: :by_cell([0.0, 1.0, 1.0, 1.0]), amounts }
  (none_spreads, all_spreads) =
    (Substance { ..wall, rate: :everywhere(0.0) }, Substance { ..wall, rate: :everywhere(1.0) })
  (u, v, threshold) = each(
    (wall, all_spreads, 5.0),
    (all_spreads, wall, 5.0),
    (none_spreads, none_spreads, 5.0),
    (wall, none_spreads, 1.5),
    (none_spreads, wall, 1.5),
  )

  expect Simulation.new(Surface.grid(4, 1), u, v).pattern().threshold == threshold
}

// Returns 0, or an amount from 1e-20 to 1e20.
fn any_amount(n: u8) -> F64 {
  if n == 0 { 0.0 } else { 10.0.powi(Int(n % 41) - 20) }
}

test "a room is read as it would be without the shut cells around it, whatever they hold" (
  levels: [u8; 36],
  walls: [u8; 7],
  is_faint: Bool,
  is_mesh: Bool,
  threshold: u8?,
) {
  inside = levels.map(n => F64(n % 5) + if is_faint { 500.0 } else { 0.0 })
  is_shut = List.filled_by(81, i => not (1 <= i % 9 <= 6 and 2 <= i / 9 <= 7))
  amounts = List.filled_by(81, i => {
    if is_shut[i] { any_amount(walls[i % 7]) } else { inside[(i / 9 - 2) * 6 + i % 9 - 1] }
  })

  (whole, room) = if is_mesh {
    // The room is in the same place, since rounding decides a shape that's exactly on a limit.
    small = meshes.sheet(6, 0.0, 0)
    moved = small.points.map(p => p + vec3(1.0, 2.0, 0.0))
    (meshes.sheet(9, 0.0, 0).surface(), Surface.mesh(moved, small.triangles))
  } else {
    (Surface.grid(9, 9, :both), Surface.grid(6, 6))
  }

  reading = Reading { threshold: threshold.map(n => F64(n % 5)) }
  found = walled(whole, amounts, cell => is_shut[cell]).pattern(reading)
  alone = walled(room, inside, _ => false).pattern(reading)
  expect found.label == alone.label and found.spot_share == alone.spot_share
  if alone.blobs.is_empty() and threshold is none {
    expect found.blobs.is_empty()
  } else {
    expect found.threshold == alone.threshold
  }

  cells = found.blobs.flat_map(blob => blob.cells)
  for cell, amount in amounts {
    expect cells.count(each => each == cell) == Int(amount > found.threshold)
  }
}

// u is a clock, whose spreading keeps the steps short. v fades in the open cells.
test "a dot dies out by its own peak and its own fall, whatever the walls hold or are given" (
  wall: u8,
  dab: u8,
  wall_fades: Bool,
) {
  rates = List.filled_by(49, i => F64(Int(i % 7 != 0)))
  var run = Simulation.new(
    Surface.grid(7, 7),
    Substance { rate: :by_cell(rates), amounts: List.filled(49, 0.0) },
    Substance {
      rate: :everywhere(0.0),
      amounts: List.filled_by(49, i => if i % 7 == 0 {
        any_amount(wall)
      } else {
        F64(Int(i == 24))
      }),
    },
  )

  for _ in 0..8 {
    _ = run.advance(
      (cell, _, v) => (1.0, if cell % 7 != 0 or wall_fades { -v } else { 0.0 }),
      Budget { time: 2.5 },
    )

    for stroke in [any_amount(dab), -0.5 * run.amounts.v[0]] {
      run.paint(:v, [stroke] + List.filled(48, 0.0))
      pattern = run.pattern(Reading { substance: :v })
      expect pattern.label == if run.amounts.v[24] > 1e-6 { :spots } else { :uniform }
      expect pattern.blobs.is_empty() == (pattern.label == :uniform)
    }
  }
}

fn toward(direction: u8) -> Vec3<F64> {
  vec3((tau * F64(direction) / 256.0).cos(), (tau * F64(direction) / 256.0).sin(), 0.0)
}

// Draws in a round dish of radius 14, from its center, and reads that at a depth of 0.
fn in_dish(is_mesh: Bool, is_hard: Bool, wall: u8, depth: fn(Vec3<F64>) -> F64) -> Pattern {
  sheet = meshes.sheet(30, 0.0, 0)
  points = sheet.points.map(p => p - vec3(14.5, 14.5, 0.0))
  amounts = points.map(p => if p.length() > 14.0 {
    any_amount(wall)
  } else {
    50.0 + if is_hard { F64(Int(depth(p) > 0.0)) - 0.5 } else { depth(p) }
  })

  surface = if is_mesh { sheet.surface() } else { Surface.grid(30, 30) }
  walled(surface, amounts, cell => points[cell].length() > 14.0)
    .pattern(Reading { threshold: 50.0 })
}

test "a disc or a round hole is a spot wherever its center is in a dish" (
  is_mesh: Bool,
  is_hard: Bool,
  wall: u8,
  size: u8,
  direction: u8,
  inset: u8,
  is_hole: Bool,
) {
  // README.md warns of a hard shape that's only a few cells across at a mesh's ragged border.
  radius = 4.0 * fraction(size) + if is_mesh and is_hard { 3.5 } else { 3.0 }
  center = toward(direction) * (13.5 - 1.2 * radius * fraction(inset))
  sign = if is_hole { -1.0 } else { 1.0 }
  pattern = in_dish(is_mesh, is_hard, wall, p => sign * (radius - (p - center).length()))
  expect pattern.label == :spots
}

test "a small hard dot on a grid is a spot where a slanting wall cuts it in half" {
  center = toward(each(32, 96, 160, 224)) * 13.5
  expect in_dish(false, true, 0, p => 3.0 - (p - center).length()).label == :spots
}

test "a hard dot on a mesh is a spot where it grazes a ragged wall" {
  center = toward(110) * (13.5 - 1.2 * 3.0 * fraction(212))
  expect in_dish(true, true, 0, p => 3.0 - (p - center).length()).label == :spots
}

test "halves of a dish, and a band across it, are stripes at any angle" (
  is_mesh: Bool,
  is_hard: Bool,
  wall: u8,
  direction: u8,
  shift: u8,
  is_band: Bool,
) {
  pattern = in_dish(is_mesh, is_hard, wall, p => {
    across = p.dot(toward(direction)) + 4.0 * fraction(shift)
    if is_band { 3.0 - across.abs() } else { across }
  })

  expect pattern.label == :stripes
}

test "a dot that's rubbed out has died out by its own peak, whatever happens in the walls" (
  wall: u8,
  dab: u8,
) {
  (left, label) = each((1e-13, turing.Label.uniform), (1e-11, :spots))
  var run = framed(any_amount(wall), dot)
  stroke = List.filled_by(144, i => (left - 1.0) * dot(F64(i % 12), F64(i / 12)))
  run.paint(:u, [any_amount(dab)] + stroke[1..])
  expect run.pattern().label == label
}
