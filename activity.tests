import ./surface { Surface }
import ./watch { Watch }

fn activity_with(reaction: pure fn(Int, F64, F64) -> (F64, F64)) -> Pair<Activity> {
  spreading = Spreading.new(Surface.grid(2, 1), [1.0, 1.0])
  amounts = Amounts { u: [1.0, 3.0], v: [5.0, 5.0] }
  Slopes.new(Pair { u: spreading, v: spreading }, amounts).measure(reaction, [0, 1])
}

test "the net slope is 0 where the reaction undoes the spreading" {
  activity = activity_with((_, u, _) => (2.0 * (u - 2.0), -0.5))
  expect activity.u == Activity {
    mean: 2.0,
    deviation: 1.0,
    amount: 3.0,
    unevenness: 2.0,
    spreading: 2.0,
    net: 0.0,
  }

  expect activity.v == Activity { mean: 5.0, amount: 5.0, spreading: 0.0, net: 0.5 }
}

test "a reaction that isn't finite in some cell never looks settled" {
  (bad_cell, bad_slope) = (each(0, 1), each(F64.nan(), F64.infinity()))
  activity =
    activity_with((cell, u, _) => (2.0 * (u - 2.0), if cell == bad_cell { bad_slope } else { 0.0 }))
  var watch = Watch.new([0, 1])
  for time in [0.0, 1.0, 2.0] { expect not watch.look(activity, time, 1.0, 16, 0.5) }
}
