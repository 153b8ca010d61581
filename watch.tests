// Returns the times, from 1 on, at which a pattern with these imbalances counts as settled.
fn settled_times(imbalances: [F64], unevenness: F64 = 0.5) -> List<Int> {
  var watch = Watch.new([0]), times = List<Int>()
  for look, net in imbalances {
    activity = Pair { u: Activity { amount: 1.0, unevenness, spreading: 1.0, net }, v: Activity {} }
    if watch.look(activity, F64(look + 1), 0.1, 16 * look, 0.01) { times.push(look + 1) }
  }

  times
}

test "a pattern settles once it has been balanced for half of the run" {
  expect settled_times([0.5, 0.02, 0.009, 0.008, 0.007, 0.006, 0.005]) == [6, 7]
  expect settled_times([0.5, 0.009, 0.02, 0.008, 0.007, 0.006, 0.005]).is_empty()
}

test "a pattern that's picking up speed isn't settled" {
  expect settled_times([0.5, 0.009, 0.001, 0.003, 0.002, 0.0005]) == [6]
}

test "a balance starts again if the mean or the deviation moves by a twentieth of the deviation" {
  (change, settles) = each((0.004, true), (-0.004, true), (0.006, false), (-0.006, false))
  first = Activity {
    mean: 0.7,
    deviation: 0.1,
    amount: 1.0,
    unevenness: 0.5,
    spreading: 1.0,
    net: 0.001,
  }

  later =
    each(Activity { ..first, mean: 0.7 + change }, Activity { ..first, deviation: 0.1 + change })
  var watch = Watch.new([0])
  expect not watch.look(Pair { u: first, v: first }, 1.0, 0.1, 16, 0.01)
  activity = each(Pair { u: later, v: first }, Pair { u: first, v: later })
  expect watch.look(activity, 2.0, 0.1, 32, 0.01) == settles
  expect watch.look(activity, 4.0, 0.1, 64, 0.01)
}

test "a run that starts in balance lasts for as long as spreading takes to act" {
  activity = Pair {
    u: Activity { amount: 1.0, unevenness: 0.5, spreading: 0.25, net: 0.001 },
    v: Activity {},
  }

  var watch = Watch.new([0])
  for time in [0.0, 1.0, 1.9, 2.0] {
    expect watch.look(activity, time, 0.1, 16, 0.01) == (time == 2.0)
  }
}

test "faint ripples only settle by coming to rest" {
  expect settled_times([0.003, 0.002, 0.001, 1e-8, 1e-14], unevenness: 0.005) == [5]
}

test "a slope that's only rounding is at rest, even after a very long run" {
  expect is_at_rest(Activity { amount: 1.0, spreading: 1e-16, net: 1e-16 }, 1.0, 1e9, 1_000_000_000)
}

test "either substance can hold the pattern, and both have to be in balance" {
  patterned = Activity { amount: 1.0, unevenness: 0.5, spreading: 1.0, net: 0.001 }
  (net, settles) = each((0.001, true), (0.5, false))
  faintly = Activity { amount: 1.0, unevenness: 0.001, spreading: 1.0, net }
  activity = each(Pair { u: patterned, v: faintly }, Pair { u: faintly, v: patterned })
  var watch = Watch.new([0])
  expect not watch.look(activity, 1.0, 0.1, 16, 0.01)
  expect watch.look(activity, 2.0, 0.1, 32, 0.01) == settles
}
