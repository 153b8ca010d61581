import ./surface { Surface }

// Takes a step on two cells that don't exchange anything.
fn step_with(step: F64, reaction: pure fn(Int, F64, F64) -> (F64, F64)) -> (Amounts, Pair<Motion>) {
  still = Spreading.new(Surface.grid(2, 1), [0.0, 0.0])
  start = Amounts { u: [1.0, 2.0], v: [4.0, 0.0] }
  var stepper = Stepper.new(2)
  motion = stepper.try_step(Pair { u: still, v: still }, reaction, start, step)
  (stepper.end, motion)
}

test "a step of decay matches the first three terms of the exponential" {
  (end, motion) = step_with(0.5, (_, u, _) => (-u, 0.0))
  expect end == Amounts { u: [0.625, 1.25], v: [4.0, 0.0] }
  expect motion.u == Motion { before: 2.0, after: 1.25, change: 1.0, bend: 0.5 }
  expect motion.v == Motion { before: 4.0, after: 4.0, change: 0.0, bend: 0.0 }
}

test "a step that makes a bad amount says where" {
  expect step_with(1.0, (_, _, _) => (0.0, -1.0)) fails :negative(:v, 1)
  expect step_with(1.0, (_, _, v) => (1.0 / v, 0.0)) fails :not_finite(:u, 1)
  expect step_with(1.0, (_, _, _) => (F64.nan(), 0.0)) fails :not_finite(:u, 0)
}

test "a step is refused if only its second half goes wrong" {
  expect step_with(1.0, (_, u, _) => (if u > 2.0 { -9.0 } else { 1.0 }, 0.0)) fails :negative(:u, 1)
}

test "the reaction never sees a negative amount" {
  expect step_with(1.0, (_, u, _) => if u < 0.0 {
    panic("negative")
  } else {
    (-1.5, 0.0)
  }) fails :negative(:u, 0)
}
