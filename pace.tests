fn motion_of_u(change: F64, bend: F64) -> Pair<Motion> {
  Pair {
    u: Motion { before: 2.0, after: 2.0, change, bend },
    v: Motion { before: 0.0, after: 0.0, change: 0.0, bend: 0.0 },
  }
}

test "accuracy is measured against the substance's own amount" {
  expect is_accurate(motion_of_u(1.0, 0.0039), 1e-3)
  expect not is_accurate(motion_of_u(1.0, 0.0041), 1e-3)

  scarce = Motion { before: 1e-30, after: 1e-30, change: 1e-31, bend: 1e-32 }
  expect not is_accurate(Pair { ..motion_of_u(0.0, 0.0), v: scarce }, 1e-3)
}

test "only an instant's step gets past a switch, and only for a substance that was still" {
  expect is_switch(motion_of_u(0.0019, 1.0), 1e-9, 1.0, 1e-3)
  expect not is_switch(motion_of_u(0.0019, 1.0), 2e-9, 1.0, 1e-3)
  expect not is_switch(motion_of_u(0.0021, 1.0), 1e-9, 1.0, 1e-3)
}

test "steps grow while all is smooth, or nothing moves" {
  expect next_step(4.0, 4.0, motion_of_u(0.1, 1e-6), 1e-3) == 5.0
  expect next_step(4.0, 4.0, motion_of_u(0.0, 0.0), 1e-3) == 5.0
  expect next_step(4.0, 4.0, motion_of_u(1e-16, 2e-16), 1e-3) == 5.0
}

test "steps shrink near the limit of accuracy" {
  expect next_step(4.0, 4.0, motion_of_u(1.0, 0.004), 1e-3).is_near(3.6, 1e-12)
}

test "steps shrink when the amounts jitter, however little" {
  expect next_step(4.0, 4.0, motion_of_u(1e-12, 2e-12), 1e-3) == 2.0
}

test "a step that a budget cut short doesn't slow the next" {
  expect next_step(4.0, 0.01, motion_of_u(0.1, 1e-6), 1e-3) == 4.0
}

test "the first step is positive and finite, whatever the slopes" {
  (amount, net) = (each(0.0, 1.0, 1e308), each(0.0, 1e-300, 1.0, F64.infinity(), F64.nan()))
  step = first_step([Pair { u: Activity { amount, net }, v: Activity {} }], 1e-3)
  expect step > 0.0 and step.is_finite()
}
