import ./surface { Surface }

fn activity_with(reaction: pure fn(Int, F64, F64) -> (F64, F64)) -> Pair<Activity> {
  spreading = Spreading.new(Surface.grid(2, 1), [1.0, 1.0])
  measure(Pair { u: spreading, v: spreading }, reaction, Amounts { u: [1.0, 3.0], v: [5.0, 5.0] })
}

test "a pattern is balanced when its reaction undoes its spreading" {
  activity = activity_with((_, u, _) => (2.0 * (u - 2.0), -0.5))
  expect activity.u == Activity { amount: 3.0, unevenness: 2.0, spreading: 2.0, net: 0.0 }
  expect activity.v == Activity { amount: 5.0, spreading: 0.0, net: 0.5 }
  expect activity.u.is_balanced(1e-3) and not activity.v.is_balanced(1e-3)
}

test "faint ripples that are growing are neither balanced nor at rest" {
  ripples = Activity { amount: 1.0, spreading: 1e-7, net: 1e-8 }
  expect not ripples.is_balanced(1e-3) and not ripples.is_at_rest(1.0, 1.0, 16)
}

test "a slope that's only rounding is at rest, even after a very long run" {
  expect Activity { amount: 1.0, spreading: 1e-16, net: 1e-16 }.is_at_rest(1.0, 1e9, 1_000_000_000)
}

test "a reaction that isn't finite in some cell never looks settled" {
  (bad_cell, bad_slope) = (each(0, 1), each(F64.nan(), F64.infinity()))
  activity = activity_with((cell, _, _) => (0.0, if cell == bad_cell { bad_slope } else { 0.0 })).v
  expect not activity.is_balanced(0.5) and not activity.is_at_rest(5.0, 1.0, 16)
}
