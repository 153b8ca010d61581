import ./substance { Rate }

// One cell, where there's only the reaction.
fn beaker(u: F64, v: F64, tolerances: Tolerances = Tolerances {}) -> Simulation {
  Simulation.new(
    Surface.grid(1, 1),
    Substance { rate: :everywhere(0.0), amounts: [u] },
    Substance { rate: :everywhere(0.0), amounts: [v] },
    tolerances,
  )
}

fn start_with(rate: Rate, amounts: List<F64>) -> Simulation {
  good = Substance { rate: :everywhere(1.0), amounts: [1.0, 1.0] }
  Simulation.new(Surface.grid(2, 1, spacing: 0.01), good, Substance { rate, amounts })
}

test "bad amounts and rates are rejected" {
  bad = each(-1e-300, F64.nan(), F64.infinity())
  expect start_with(:everywhere(1.0), [0.0, bad]) fails :bad_amount(:v, 1)
  expect start_with(:by_cell([0.0, bad]), [0.0, 0.0]) fails :bad_rate(:v, 1)
  expect start_with(:everywhere(bad), [0.0, 0.0]) fails :bad_rate(:v, 0)
  expect start_with(:everywhere(1.0), [0.0]) fails :wrong_count(:v)
  expect start_with(:by_cell([1.0, 1.0, 1.0]), [0.0, 0.0]) fails :wrong_count(:v)
  expect start_with(:everywhere(1e308), [0.0, 0.0]) fails :rates_too_high(:v)
}

test "decay follows the exponential, in any units" {
  (unit, speed) = (each(1e-20, 1.0, 1e20), each(1e-40, 1.0, 1e40))
  var run = beaker(unit, 0.0)
  ending = run.advance((_, u, _) => (-speed * u, speed * u), Budget { time: 2.0 / speed })
  expect ending == :out_of_time and run.time == 2.0 / speed
  expect (run.amounts.u[0] / unit).is_near((-2.0).exp(), 2e-4)
  expect (run.amounts.v[0] / unit).is_near(1.0 - (-2.0).exp(), 2e-4)
}

test "a finer accuracy gives a closer answer" {
  var run = beaker(1.0, 0.0, Tolerances { accuracy: 1e-7 })
  _ = run.advance((_, u, _) => (-u, 0.0), Budget { time: 2.0 })
  expect run.amounts.u[0].is_near((-2.0).exp(), 2e-8)
}

test "substances can start from nothing" {
  var run = beaker(0.0, 0.0)
  expect run.advance((_, u, _) => (1.0, u), Budget { time: 4.0 }) == :out_of_time
  expect run.amounts.u[0].is_near(4.0, 1e-9) and run.amounts.v[0].is_near(8.0, 1e-9)
}

test "an oscillation uses up its budget, and a run in two parts is the same as in one" {
  var whole = beaker(2.0, 1.0), parts = beaker(2.0, 1.0)
  expect whole.advance(predators, Budget { steps: 500 }) == :out_of_steps and whole.steps == 500
  for steps in [0, 123, 377] {
    expect parts.advance(predators, Budget { steps }) == :out_of_steps
  }

  expect parts.amounts == whole.amounts and parts.time == whole.time
}

fn predators(_cell: Int, u: F64, v: F64) -> (F64, F64) { (u - u * v, u * v - v) }

test "the largest budget can follow another" {
  var run = beaker(1.0, 0.0)
  _ = run.advance((_, u, _) => (-u, 0.0), Budget { steps: 5 })
  expect run.advance((_, u, _) => (-u, 0.0), Budget { steps: 1 << 56 }) == :settled
}

test "a step that would overshoot zero is retried smaller" {
  var run = beaker(1.0, 1.0, Tolerances { accuracy: 1.0 })
  _ = run.advance((_, _, _) => (0.0, 1.0), Budget { steps: 10 })
  expect run.retries == 0
  expect run.advance((_, u, _) => (-1000.0 * u, 0.0)) == :settled
  expect run.retries > 0 and 0.0 <= run.amounts.u[0] < 1e-12
}

test "a drain that goes on past zero is refused, and the run can go on another way" {
  var run = beaker(3.0, 1.0)
  expect run.advance((_, _, _) => (0.0, -0.5)) fails :negative(:v, 0)
  expect run.time.is_near(2.0, 1e-9) and 0.0 <= run.amounts.v[0] < 1e-9
  expect run.advance((_, _, _) => (0.0, 1.0), Budget { time: 1.0 }) == :out_of_time
  expect run.amounts.v[0].is_near(1.0, 1e-9)
}

test "a refused first step changes nothing" {
  var run = beaker(0.0, 1.0)
  expect run.advance((_, _, _) => (-1.0, 1.0)) fails :negative(:u, 0)
  expect run.advance((_, u, _) => (0.0, 1.0 / u)) fails :not_finite(:v, 0)
  expect run.advance((_, _, _) => (F64.nan(), 0.0)) fails :not_finite(:u, 0)
  expect run.amounts == Amounts { u: [0.0], v: [1.0] } and run.time == 0.0 and run.steps == 0
}

test "an explosion is refused when it happens" {
  var run = beaker(1.0, 0.0)
  expect run.advance((_, u, _) => (u * u, 0.0)) fails :too_fast
  expect run.time.is_near(1.0, 0.01) and run.amounts.u[0].is_finite()
}

test "a substance that dies out reaches exactly 0" {
  var run = beaker(1e-300, 1.0)
  expect run.advance((_, u, _) => (-u, 1.0), Budget { time: 30.0 }) == :out_of_time
  expect run.amounts.u == [0.0]
}

test "a stiff reaction settles without jitter" {
  var run = beaker(5.0, 0.0)
  expect run.advance((_, u, v) => (1000.0 * (v - u), 1.0 - v)) == :settled
  expect run.amounts.u[0].is_near(1.0, 1e-9) and run.amounts.v[0].is_near(1.0, 1e-9)
}

test "growth from a trace is followed, and isn't taken for rest" {
  var run = beaker(1e-30, 1.0)
  _ = run.advance((_, u, _) => (u * (1.0 - u), 0.0), Budget { time: 1e30.ln() })
  expect run.amounts.u[0].is_near(0.5, 0.01)
  expect run.advance((_, u, _) => (u * (1.0 - u), 0.0)) == :settled
  expect run.amounts.u[0].is_near(1.0, 1e-9)
}

test "a reaction with a jump in it gets past the jump" {
  var run = beaker(0.0, 0.0)
  expect run.advance((_, u, _) => (if u < 1.0 { 1.0 } else { 10.0 * (2.0 - u) }, 0.0)) == :settled
  expect run.amounts.u[0].is_near(2.0, 1e-9)
}

expect Tolerances {} == Tolerances { accuracy: 1e-3, imbalance: 1e-2 }
expect Budget {}.steps == 100_000

test "a substance that's coming back from nearly nothing isn't at rest" {
  var run = beaker(1.0, 100.0)
  expect run.advance((_, u, v) => (u * (1.0 - u - v), -v)) == :settled
  expect run.amounts.u[0].is_near(1.0, 1e-9)
}

test "a substance that has faded away can be switched back on" {
  var run = beaker(0.0, 1.0)
  expect run.advance((_, u, v) => ((2.0 - u) / 100.0, max(u - 1.0, 0.0) - v)) == :settled
  expect run.amounts.v[0].is_near(1.0, 1e-9)
}

// u starts at 1 or passes it at time `delay`. From then on v is made, at once or more and more.
test "a switch is followed however little there was before it, in any units" (
  digits: u8,
  slowness: u8,
  unit_digits: u8,
  power: u8,
) {
  before = if digits == 0 { 0.0 } else { 10.0.powi(-5 - Int(digits % 40)) }
  (delay, unit) = (10.0.powi(Int(slowness % 19) - 9), 10.0.powi(Int(unit_digits % 19) - 9))
  order = Int(power % 3)
  start = each(0.0, 1.0)
  var run = beaker(start, before * unit)
  ending = run.advance(
    (_, u, _) => (1.0 / delay, if u > 1.0 { (u - 1.0).powi(order) * unit / delay } else { 0.0 }),
    Budget { time: (2.0 - start) * delay },
  )

  expect ending == :out_of_time
  expect (run.amounts.v[0] / unit).is_near(1.0 / F64(order + 1), 2e-3)
}

test "a run that starts exactly on a switch follows it, at any accuracy" {
  var run = beaker(1.0, each(0.0, 1e-20), Tolerances { accuracy: each(1e-3, 1e-7, 1e-8, 1e-10) })
  ending = run.advance((_, u, _) => (1.0, F64(Int(u > 1.0))), Budget { time: 1.0 })
  expect ending == :out_of_time
  expect run.amounts.u[0].is_near(2.0, 1e-6) and run.amounts.v[0].is_near(1.0, 1e-6)
}

// u rises or falls to a switch that's no more than a hair away, and from then on v is made faster.
// The run may be too short to change u by much.
test "a switch at the start is followed at any accuracy, however large the amount that trips it" (
  accuracy_digits: u8,
  level_digits: u8,
  hair_digits: u8,
  falls: Bool,
  was_making: Bool,
) {
  accuracy = 1.0 / 10.0.powi(Int(accuracy_digits % 11))
  (level, way) = (2.0 * 10.0.powi(Int(level_digits % 10)), if falls { -1.0 } else { 1.0 })
  hair = level * 10.0.powi(Int(hair_digits % 5) - 17)
  var run = beaker(level - way * hair, each(0.0, 1e-20), Tolerances { accuracy })
  ending = run.advance(
    (_, u, _) => (way, F64(Int(was_making) + Int(way * (u - level) > 0.0))),
    Budget { steps: 1000, time: 1.0 },
  )

  expect ending == :out_of_time and run.amounts.u[0].is_near(level + way * (1.0 - hair), 1e-5)
  expect run.amounts.v[0].is_near(F64(Int(was_making)) + 1.0 - hair, 1e-5 + 2.0 * accuracy)
}

test "a switch at 0 is followed when both substances start from nothing" {
  (accuracy, speed) = (each(1e-3, 1e-10), each(1e-20, 1.0, 1e20))
  var run = beaker(0.0, 0.0, Tolerances { accuracy })
  ending = run.advance((_, u, _) => (speed, if u > 0.0 { speed } else { 0.0 }), Budget {
    time: 1.0 / speed,
  })

  expect ending == :out_of_time and run.amounts.v[0].is_near(1.0, 1e-6)
}

test "a substance isn't at rest because a thermostat makes the steps tiny" {
  var run = beaker(1.0, 1.0, Tolerances { accuracy: 1e-10 })
  expect run.advance((_, u, _) => (if u > 1.0 { -1.0 } else { 1.0 }, 1.0)) == :out_of_steps
}
