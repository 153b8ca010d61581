// How a run is read, and how it goes on, after a stroke.

import turing { Budget, Reading, Simulation, Substance, Surface, Which }

fn two_cells(u: List<F64>, rate: F64 = 1.0) -> Simulation {
  Simulation.new(
    Surface.grid(2, 1),
    Substance { rate: :everywhere(rate), amounts: u },
    Substance { rate: :everywhere(rate), amounts: [0.0, 0.0] },
  )
}

// It holds the cells at 8 and 12, against spreading at a rate of 1.
fn pull_apart(cell: Int, u: F64, _v: F64) -> (F64, F64) { (10.0 - u + F64(12 * cell - 6), 0.0) }

fn decay(_cell: Int, u: F64, v: F64) -> (F64, F64) { (-u, -v) }

test "a run that had settled shows a stroke at once, and then settles again" {
  level = Substance { rate: :everywhere(1.0), amounts: List.filled(64, 1.0) }
  var run = Simulation.new(Surface.grid(8, 8, :both), level, level)
  expect run.advance(turing.no_reaction) == :settled
  steps = run.steps
  run.paint(:u, [64.0] + List.filled(63, 0.0))
  expect run.pattern().blobs.map(blob => blob.cells) == [[0]]

  outcome = run.run(turing.no_reaction)
  expect run.steps > steps and outcome.ending == :settled and outcome.pattern.label == :uniform
  expect outcome.amounts.u.all(amount => amount.is_near(2.0, 1e-6))
}

// The stroke is toward the pattern's end, so it leaves the slopes gentler than they've ever been.
test "a balance from before a stroke doesn't count after it" {
  var run = two_cells([10.0, 10.0])
  expect run.advance(pull_apart) == :settled
  run.paint(:u, [8.0 - run.amounts.u[0], 12.0 - run.amounts.u[1]].map(gap => gap / 2.0))
  expect run.advance(pull_apart, Budget { steps: 0 }) == :out_of_steps
  expect run.advance(pull_apart) == :settled
}

test "a pattern heals as quickly the twentieth time as the first" {
  var run = two_cells([10.0, 10.0])
  expect run.advance(pull_apart) == :settled
  first = run.time
  for _ in 0..20 {
    start = run.time
    run.paint(:u, run.amounts.u.map(amount => 10.0 - amount))
    expect run.advance(pull_apart) == :settled and (run.time - start).is_near(first, 0.01 * first)
    expect run.amounts.u[0].is_near(8.0, 0.01) and run.amounts.u[1].is_near(12.0, 0.01)
  }
}

// The stroke puts u in balance, just short of rest. v only keeps the steps short.
test "a stroke doesn't cut short the wait of a run that hasn't settled" {
  var run = Simulation.new(
    Surface.grid(2, 1),
    Substance { rate: :everywhere(1.0), amounts: [7.0, 7.0] },
    Substance { rate: :everywhere(100.0), amounts: [0.0, 0.0] },
  )

  expect run.advance((_, _, _) => (1.0, 0.0), Budget { time: 3.0 }) == :out_of_time
  run.paint(:u, [-1.999, 1.999])
  expect run.advance(pull_apart) == :settled and 6.0 <= run.time <= 6.5
}

// The reaction widens a gap a little faster than spreading closes it, as in settled_runs.tests.
test "a ripple that's painted on a settled run isn't settled while it grows" (
  size: u8,
  slowness: u8,
) {
  var run = two_cells([0.5, 1.5], 0.5)
  expect run.advance(turing.no_reaction) == :settled
  (gap, growth) = (0.5 / (1.0 + F64(size)), 0.05 / (1.0 + F64(slowness)))
  run.paint(:u, [-gap / 2.0, gap / 2.0])
  budget = Budget { time: min(0.5 / growth, 20.0) }
  expect run.advance((_, u, _) => ((1.0 + growth) * (u - 1.0), 0.0), budget) == :out_of_time
}

test "a stroke of all 0 changes nothing, at any point in a run" (steps: u8, which: Which) {
  // u either makes a pattern or dies out.
  (rate, feed) = each((1.0, 4.0), (0.0, 0.0))
  var plain = two_cells([1.0, 20.0], rate), painted = two_cells([1.0, 20.0], rate)
  for budget in [Budget { steps: Int(steps) * 2 }, Budget {}, Budget {}] {
    outcome = plain.run((cell, u, _) => (feed * F64(1 + 3 * cell) - u, 0.0), budget)
    expect painted.run((cell, u, _) => (feed * F64(1 + 3 * cell) - u, 0.0), budget) == outcome
    painted.paint(which, [0.0, -0.0])
    expect painted.pattern() == outcome.pattern
    expect painted.time == plain.time and painted.steps == plain.steps
  }
}

test "a painted run takes the same steps as a new one from its amounts" (steps: u8, dab: u8) {
  rate = each(0.0, 1.0)
  var run = two_cells([1.0, 20.0], rate)
  _ = run.advance(pull_apart, Budget { steps })
  run.paint(:u, [1.0 + F64(dab), 0.0])
  var fresh = two_cells(run.amounts.u, rate)
  expect run.advance(pull_apart, Budget { steps: 10 }) == :out_of_steps
  _ = fresh.advance(pull_apart, Budget { steps: 10 })
  expect run.amounts == fresh.amounts
}

// Returns a run that had u and v, and whose clock says `time`, with both rubbed out.
fn wiped_at(time: F64) -> Simulation {
  some_of = Substance { rate: :everywhere(0.0), amounts: [1.0] }
  var run = Simulation.new(Surface.grid(1, 1), some_of, some_of)
  _ = run.advance((_, _, _) => (1.0 / time, 0.0), Budget { time })
  for which in Which.all { run.paint(which, [-run.amounts.of(which)[0]]) }
  run
}

// u is fed in, and makes v at once or more and more.
test "a run that's wiped clean starts again, however late it is" {
  (time, order) = (each(1.0, 1e3, 1e5, 1e7), each(0, 1, 2))
  var run = wiped_at(time)
  ending =
    run.advance((_, u, _) => (1.0, if u > 0.0 { u.powi(order) } else { 0.0 }), Budget { time: 1.0 })
  expect ending == :out_of_time and run.time == time + 1.0
  expect run.amounts.u[0].is_near(1.0, 1e-5)
  expect run.amounts.v[0].is_near(1.0 / F64(order + 1), 1e-3)
}

// Beside the old 1e20, a step of any length across the switch would pass for accurate.
test "a peak that was rubbed out doesn't make the steps after it coarse" {
  var run = Simulation.new(
    Surface.grid(1, 1),
    Substance { rate: :everywhere(0.0), amounts: [0.0] },
    Substance { rate: :everywhere(0.0), amounts: [1e20] },
  )

  _ = run.advance((_, _, _) => (0.5, 0.0), Budget { time: 1.0 })
  run.paint(:v, [-1e20])
  expect run.advance((_, u, _) => (1.0, F64(Int(u > 1.0))), Budget { time: 1.5 }) == :out_of_time
  expect run.amounts.u[0].is_near(2.0, 1e-6) and run.amounts.v[0].is_near(1.0, 1e-6)
}

test "an explosion that's painted in is still refused when it happens" {
  var run = wiped_at(1000.0)
  run.paint(:u, [1.0])
  expect run.advance((_, u, _) => (u * u, 0.0)) fails :too_fast
  expect run.time.is_near(1001.0, 0.01)
}

// Returns a run in which both substances have died out in cell 0, and there's none in cell 1.
fn faded(budget: Budget) -> Simulation {
  dot = Substance { rate: :everywhere(0.0), amounts: [1.0, 0.0] }
  var run = Simulation.new(Surface.grid(2, 1), dot, dot)
  _ = run.advance(decay, budget)
  run
}

// The first is still fading, at about 1e-8, and the second has settled.
const fades = [Budget { time: 18.0 }, Budget {}]

fn blobs_of(run: Simulation, substance: Which) -> List<List<Size>> {
  run.pattern(Reading { substance }).blobs.map(blob => blob.cells)
}

test "the faintest dab shows on a substance that had died out, and doesn't revive the other" {
  (which, other) = each((Which.u, Which.v), (Which.v, Which.u))
  var run = faded(each(fades))
  expect blobs_of(run, which).is_empty() and run.amounts.of(which)[0] > 0.0
  run.paint(which, [0.0, 3.0 * run.amounts.of(which)[0]])
  expect blobs_of(run, which) == [[1]] and blobs_of(run, other).is_empty()
}

test "rubbing doesn't revive a substance that has died out" {
  var run = faded(each(fades))
  run.paint(:u, [-0.5 * run.amounts.u[0], 0.0])
  expect run.amounts.u[0] > 0.0 and blobs_of(run, :u).is_empty()
}

test "a remnant that's rubbed is still at rest" {
  var run = two_cells([1.0, 0.0], 0.0)
  outcome = run.run(decay)
  expect outcome.ending == :settled and outcome.pattern.label == :uniform

  steps = run.steps
  run.paint(:u, [-0.5 * run.amounts.u[0], 0.0])
  expect run.advance(decay) == :settled and run.steps == steps
  expect run.pattern().label == :uniform
}

test "a dab dies out in its turn" {
  var run = faded(Budget {})
  run.paint(:u, [0.0, 1e-9])
  _ = run.advance(decay, Budget { time: 13.0 })
  expect blobs_of(run, :u) == [[1]]
  _ = run.advance(decay, Budget { time: 2.0 })
  expect blobs_of(run, :u).is_empty()
}

test "what's left when a peak is rubbed out has died out, but isn't taken for rest" {
  var run = two_cells([1e20, 1.0])
  _ = run.advance(turing.no_reaction, Budget { steps: 0 })
  run.paint(:u, [-1e20, 0.0])
  expect run.amounts.u == [0.0, 1.0] and blobs_of(run, :u).is_empty()
  expect run.advance(turing.no_reaction) == :settled
  expect run.amounts.u.all(amount => amount.is_near(0.5, 1e-9))
}

// A rub leaves 10^-n of each cell or of just one, a dab adds 10^-n to one cell, and growth is by a
// reaction, to about 10^n times as much.
type Change = rub_all(u8) | rub_one(Bool, u8) | dab(Bool, u8) | grow(u8)

fn stroke_on(is_second: Bool, number: F64) -> List<F64> {
  if is_second { [0.0, number, 0.0] } else { [number, 0.0, 0.0] }
}

test "a substance is read just while it's above 1e-12 of the most since it was last dabbed" (
  changes: [Change; 6],
  which: Which,
) {
  start = Substance { rate: :everywhere(0.0), amounts: [1.0, 1e-7, 0.0] }
  var run = Simulation.new(Surface.grid(3, 1), start, start, turing.Tolerances { accuracy: 0.1 })
  var most = 1.0
  for change in changes {
    before = run.amounts.of(which)
    match change {
      :rub_all(n) => run.paint(which, before.map(x => (0.1.powi(Int(n % 17)) - 1.0) * x))
      :rub_one(is_second, n) => {
        run.paint(
          which,
          stroke_on(is_second, (0.1.powi(Int(n % 17)) - 1.0) * before[Int(is_second)]),
        )
      }
      :dab(is_second, n) => {
        run.paint(which, stroke_on(is_second, 0.1.powi(Int(n % 40))))
        most = 0.0
      }
      :grow(n) => _ = run.advance((_, u, v) => (u, v), Budget { time: F64(n % 8) * 10.0.ln() })
    }

    high = max(run.amounts.of(which)[0], run.amounts.of(which)[1])
    most = max(most, high)
    expect blobs_of(run, which).is_empty() == (high <= 1e-12 * most)
  }
}

// A run only looks at its amounts every 16 steps.
test "the most that there has been counts, however briefly it was there" (steps: u8) {
  var run = two_cells([0.0, 0.0], 0.0)
  _ = run.advance((cell, _, _) => (F64(cell), 0.0), Budget { steps: 1 + steps % 20 })
  most = run.amounts.u[1]
  _ = run.advance((cell, _, _) => (-most * F64(cell), 0.0), Budget { time: 0.9 })
  (left, count) = each((0.9e-12, 0), (1.1e-12, 1))
  run.paint(:u, [0.0, left * most - run.amounts.u[1]])
  expect blobs_of(run, :u).size == count
}
