import random
import vectors { vec3 }
import ./fixtures/meshes
import ./surface { Surface }

// Takes a step on two cells that don't exchange anything.
fn step_with(step: F64, reaction: pure fn(Int, F64, F64) -> (F64, F64)) -> (Amounts, Pair<Motion>) {
  still = Spreading.new(Surface.grid(2, 1), [0.0, 0.0])
  start = Amounts { u: [1.0, 2.0], v: [4.0, 0.0] }
  var stepper = Stepper.new(2)
  motion = stepper.try_step(Pair { u: still, v: still }, OpenCells.all(2), reaction, start, step)
  (stepper.end, motion)
}

test "a step of decay matches the first three terms of the exponential" {
  (end, motion) = step_with(0.5, (_, u, _) => (-u, 0.0))
  expect end == Amounts { u: [0.625, 1.25], v: [4.0, 0.0] }
  expect motion.u == Motion { before: 2.0, after: 1.25, open_after: 1.25, change: 1.0, bend: 0.5 }
  expect motion.v == Motion { before: 4.0, after: 4.0, open_after: 4.0, change: 0.0, bend: 0.0 }
}

test "a step that makes a bad amount says where" {
  expect step_with(1.0, (_, _, _) => (0.0, -1.0)) fails :negative(:v, 1)
  expect step_with(1.0, (_, _, v) => (1.0 / v, 0.0)) fails :not_finite(:u, 1)
  expect step_with(1.0, (_, _, _) => (F64.nan(), 0.0)) fails :not_finite(:u, 0)
}

test "a step is refused if only its second half goes wrong" {
  expect step_with(1.0, (_, u, _) => (if u > 2.0 { -9.0 } else { 1.0 }, 0.0)) fails :negative(:u, 1)
}

test "the reaction never sees a negative amount" {
  expect step_with(1.0, (_, u, _) => if u < 0.0 {
    panic("negative")
  } else {
    (-1.5, 0.0)
  }) fails :negative(:u, 0)
}

fn mixing(cell: Int, u: F64, v: F64) -> (F64, F64) { (v - u * u, F64(cell % 7) - v) }

// Heun's method as textbooks give it, on the whole surface at once.
fn plain_step(spreading: Pair<Spreading>, start: Amounts, step: F64) -> Amounts {
  first = plain_slopes(spreading, start)
  second = plain_slopes(spreading, moved(start, first, step))
  moved(moved(start, first, step / 2.0), second, step / 2.0)
}

fn plain_slopes(spreading: Pair<Spreading>, at: Amounts) -> Amounts {
  var u = List.filled(at.u.size, 0.0), v = List.filled(at.v.size, 0.0)
  spreading.u.write_slopes(at.u, 0, edit u)
  spreading.v.write_slopes(at.v, 0, edit v)
  for cell in 0..u.size {
    u[cell] += mixing(cell, at.u[cell], at.v[cell]).0
    v[cell] += mixing(cell, at.u[cell], at.v[cell]).1
  }

  Amounts { u, v }
}

fn moved(from: Amounts, slopes: Amounts, step: F64) -> Amounts {
  Amounts {
    u: List.filled_by(from.u.size, cell => from.u[cell] + step * slopes.u[cell]),
    v: List.filled_by(from.v.size, cell => from.v[cell] + step * slopes.v[cell]),
  }
}

fn sheet_mesh(width: Size, height: Size) -> Surface {
  points =
    List.filled_by(width * height, i => vec3(F64(i % width), F64(i / width), F64(i % 5) / 9.0))
  Surface.mesh(points, meshes.triangles_of_sheet(width, height))
}

test "a step over several blocks is the plain one" {
  surface = if each(true, false) { Surface.grid(67, 63, :both) } else { sheet_mesh(67, 33) }
  count = surface.cell_count()
  var rng = random.new(1)
  noise = List.filled_by(4, _ => List.filled_by(count, _ => 1.0 + rng.float()))
  spreading = Pair { u: Spreading.new(surface, noise[0]), v: Spreading.new(surface, noise[1]) }
  start = Amounts { u: noise[2], v: noise[3] }

  var stepper = Stepper.new(count)
  open = OpenCells.new(count, cell => cell % 3 != 0)
  motion = stepper.try_step(spreading, open, mixing, start, 0.01)
  expected = plain_step(spreading, start, 0.01)
  for which in Which.all {
    end = stepper.end.of(which)
    for cell, amount in expected.of(which) { expect end[cell].is_near(amount, 1e-14) }
    expect motion.of(which).before == start.of(which).max() and motion.of(which).after == end.max()
    expect motion.of(which).open_after == end.chunks(3).map(three => three[0]).max()
  }

  bad = each(block_size - 1, block_size, count - 1)
  expect stepper.try_step(
    spreading,
    open,
    (cell, _, _) => (0.0, if cell == bad { -1e3 } else { 0.0 }),
    start,
    0.01,
  ) fails :negative(:v, bad)
}

test "every block counts toward a step's motion, and is checked before the reaction sees it" {
  count = 2 * block_size + 1
  special = each(0, block_size, count - 1)
  still = Spreading.new(Surface.grid(count, 1), List.filled(count, 0.0))
  spreading = Pair { u: still, v: still }
  start = Amounts { u: List.filled(count, 2.0), v: List.filled(count, 2.0) }
  var stepper = Stepper.new(count)
  motion = stepper.try_step(
    spreading,
    OpenCells.all(count),
    (cell, u, _) => (if cell == special { -u } else { 0.0 }, 0.0),
    start,
    0.5,
  )
  expect motion.u == Motion { before: 2.0, after: 2.0, open_after: 2.0, change: 1.0, bend: 0.5 }

  expect stepper.try_step(spreading, OpenCells.all(count), (cell, _, v) => {
    if v < 0.0 { panic("negative") }
    (0.0, if cell == special { -9.0 } else { 0.0 })
  }, start, 0.5) fails :negative(:v, special)
}

test "the smallest normal amount is kept" {
  var end = [F64.smallest_normal(), F64.smallest_normal() / 2.0]
  start = end
  _ = go_halfway(start, start, [true, true], edit end)
  expect end == [F64.smallest_normal(), 0.0]
}
