// Runs whose ends are known exactly, to see that "settled" is only said near those ends.

import random
import turing { Budget, Simulation, Substance, Surface }
import vectors { vec3 }
import ../fixtures/meshes
import ./helpers { Percent, between }

// In the end as much leaks out as the tap lets in, wherever the tap is.
test "a leaky tank settles at its final level, whether it fills or drains" (
  tap: u8,
  leakage: Percent,
  fullness: Percent,
) {
  surface = Surface.grid(12, 12)
  leak = between(0.002, 0.1, leakage)
  level = 1.0 / (144.0 * leak)
  tank = Substance {
    rate: :everywhere(0.1),
    amounts: List.filled(144, level * F64(fullness) / 50.0),
  }

  var run = Simulation.new(surface, tank, tank)
  ending = run.advance((cell, u, _) => (F64(Int(cell == tap % 144)) - leak * u, 0.0))
  expect ending == :settled and surface.total(run.amounts.u).is_near(144.0 * level, 2.0 * level)
}

// The reaction widens the gap between the cells a little faster than spreading closes it, so it
// grows without end. v's own gap fades, which makes the run seem to be calming down at first.
// The run has to be short, since this reaction also multiplies the rounding of u's mean by e^time.
test "a ripple that grows never settles, however large or slow it is" (
  size: Percent,
  slowness: Percent,
  other_gap: Percent,
) {
  (gap, growth) = (between(1e-3, 0.5, size), between(0.05, 1e-4, slowness))
  v_gap = 0.009 * F64(other_gap) / 100.0
  var run = Simulation.new(
    Surface.grid(2, 1),
    Substance { rate: :everywhere(0.5), amounts: [1.0 - gap / 2.0, 1.0 + gap / 2.0] },
    Substance { rate: :everywhere(5.0), amounts: [0.0, 1.0 + v_gap] },
  )

  ending = run.advance((cell, u, _) => ((1.0 + growth) * (u - 1.0), F64(10 * cell - 5)), Budget {
    time: min(0.5 / growth, 20.0),
  })

  expect ending == :out_of_time
}

// v poisons u and then fades. u comes back if it grows faster than it's washed out.
test "a poisoned substance settles where it ends up, however far it falls first" (
  dose: Percent,
  washout: u8,
  rate: Percent,
) {
  loss = F64(washout % 4) * 0.4
  var run = Simulation.new(
    Surface.grid(3, 1),
    Substance { rate: :everywhere(F64(rate) / 100.0), amounts: [1.0, 0.5, 0.25] },
    Substance { rate: :everywhere(0.0), amounts: List.filled(3, between(1.0, 200.0, dose)) },
  )

  expect run.advance((_, u, v) => (u * (1.0 - loss - u - v), -v)) == :settled
  expect run.amounts.u.all(amount => amount.is_near(max(1.0 - loss, 0.0), 1e-9))
}

// Returns a flat ring whose cells shrink toward its middle, where they're `pinch` times their size.
// That shortens the steps by its square. It's gradual, or the mesh would be rejected.
fn pinched(pinch: F64, seed: u16) -> meshes.RawMesh {
  var rng = random.new(seed)
  tube = meshes.tube(4, 6)
  points = tube.points.map(p => {
    radius = (1.0 + p.z + 0.2 * rng.float()) * pinch.pow(1.0 - p.z / 3.0)
    vec3(p.x, p.y, 0.0) * radius
  })

  meshes.RawMesh { points, triangles: tube.triangles }
}

test "a pinched mesh is only settled once it's level, however tiny its steps are" (
  seed: u16,
  pinch: Percent,
  reacts: Bool,
) {
  ring = pinched(between(1.0, 1e-12, pinch), seed)

  // Either a slope has to level out, or a level substance has to die away.
  substance = Substance {
    rate: :everywhere(1.0),
    amounts: ring.points.map(p => if reacts { 1.0 } else { 5.0 + p.x }),
  }

  var run = Simulation.new(ring.surface(), substance, substance)
  decay = F64(Int(reacts))
  if run.advance((_, u, v) => (-decay * u, -decay * v), Budget { steps: 2000 }) == :settled {
    level = if reacts { 0.0 } else { run.amounts.u[0] }
    expect run.amounts.u.all(amount => amount.is_near(level, 1e-6))
  } else {
    expect pinch > 0
  }
}

test "a pinched mesh that's level settles at once" {
  level = Substance { rate: :everywhere(each(0.0, 1.0)), amounts: List.filled(24, 0.3) }
  var run = Simulation.new(pinched(1e-15, 1).surface(), level, level)
  expect run.advance(turing.no_reaction, Budget { steps: 0 }) == :settled
}

// One substance snaps to a level, which sets the length of the steps. The other has a long way to
// go, by its reaction or by spreading, at a pace that's far above the limit for spreading.
test "a run isn't settled while a substance is on its way, however fast the other reacts" (
  speed: Percent,
  fineness: Percent,
  fast: turing.Which,
  slope: i8,
) {
  (snap, drift) = (between(1e3, 1e30, speed), F64(slope % 2))
  snapping = Substance { rate: :everywhere(0.0), amounts: [1.0, 1.0] }
  slow = Substance { rate: :everywhere(1.0 - drift.abs()), amounts: [1.0, 2.0] }
  (u, v) = if fast == :u { (snapping, slow) } else { (slow, snapping) }
  accuracy = between(1e-5, 1.0, fineness)
  var run = Simulation.new(Surface.grid(2, 1), u, v, turing.Tolerances { accuracy })
  ending = run.advance(
    (_, a, b) => if fast == :u { (snap * (2.0 - a), drift) } else { (drift, snap * (2.0 - b)) },
    Budget { steps: 1000, time: 0.5 },
  )

  expect ending != :settled
}

// Beside a sheet lies one tiny triangle. Only the substance that spreads is stiff because of it.
fn run_beside_a_speck(leg: F64, spreads: turing.Which, other_rate: F64) -> turing.Ending {
  sheet = meshes.sheet(5, 0.0, 1)
  speck = [vec3(0.0, 0.0, 9.0), vec3(leg, 0.0, 9.0), vec3(0.0, leg, 9.0)]
  surface = Surface.mesh(sheet.points + speck, sheet.triangles + [[25, 26, 27]])
  sloped = Substance {
    rate: :everywhere(1.0),
    amounts: sheet.points.map(p => 1.0 + p.x) + [1.0; 3],
  }

  level = Substance {
    rate: :by_cell(List.filled(25, other_rate) + [0.0; 3]),
    amounts: List.filled(28, 1.0),
  }

  (u, v) = if spreads == :u { (sloped, level) } else { (level, sloped) }
  var run = Simulation.new(surface, u, v)
  run.advance(turing.no_reaction, Budget { steps: 100 })
}

expect run_beside_a_speck(1e-7, each(turing.Which.all), 0.0) == :out_of_steps

test "a slope isn't settled, whichever substance makes the steps tiny" (
  size: Percent,
  spreads: turing.Which,
  other_rate: u8,
) {
  expect run_beside_a_speck(between(1.0, 1e-30, size), spreads, F64(other_rate)) == :out_of_steps
}

test "spreading settles when each side of a wall is level, however slow it is" {
  rate = each(1e-12, 1.0, 1e12)
  var run = Simulation.new(
    Surface.grid(5, 1),
    Substance { rate: :by_cell([rate, rate, 0.0, rate, rate]), amounts: [4.0, 0.0, 7.0, 0.0, 2.0] },
    Substance { rate: :everywhere(rate), amounts: [5.0, 0.0, 0.0, 0.0, 0.0] },
  )

  expect run.advance(turing.no_reaction) == :settled
  for cell, level in [2.0, 2.0, 7.0, 1.0, 1.0] {
    expect run.amounts.u[cell].is_near(level, 1e-9) and run.amounts.v[cell].is_near(1.0, 1e-9)
  }
}

test "the faintest ripples grow into a pattern before a run settles" {
  noise = each(1e-2, 1e-8)
  var rng = random.new(1)
  var run = Simulation.new(
    Surface.grid(12, 1),
    Substance {
      rate: :everywhere(1.0),
      amounts: List.filled_by(12, _ => 1.0 + noise * rng.float()),
    },
    Substance { rate: :everywhere(20.0), amounts: List.filled(12, 0.9) },
  )

  expect run.advance((_, u, v) => turing.schnakenberg(u, v, 0.1, 0.9)) == :settled
  expect run.amounts.u.any(x => x > 1.5) and run.amounts.u.any(x => x < 0.5)

  // It really has settled: it stays much the same for as long again.
  var later = Simulation.new(
    run.surface,
    Substance { rate: :everywhere(1.0), amounts: run.amounts.u },
    Substance { rate: :everywhere(20.0), amounts: run.amounts.v },
    turing.Tolerances { imbalance: 0.0 },
  )

  _ = later.advance((_, u, v) => turing.schnakenberg(u, v, 0.1, 0.9), Budget { time: run.time })
  for cell, amount in later.amounts.u { expect amount.is_near(run.amounts.u[cell], 0.05) }
}

test "faint ripples aren't settled while they grow, however near to balance they are" {
  var run = Simulation.new(
    Surface.grid(2, 1),
    Substance { rate: :everywhere(0.25), amounts: [0.999, 1.001] },
    Substance { rate: :everywhere(2.5), amounts: [0.9995, 1.0005] },
  )

  // With these rates, the difference between the cells only just grows: by a factor of e in 650.
  ending =
    run.advance((_, u, v) => (u - v, 3.49 * (u - 1.0) - 2.0 * (v - 1.0)), Budget { time: 650.0 })
  expect ending == :out_of_time
  expect run.amounts.u[1].is_near(1.0 + 0.001 * 1.0.exp(), 1e-5)
}

test "ripples that are plain to see aren't settled while they grow" {
  var run = Simulation.new(
    Surface.grid(2, 1),
    Substance { rate: :everywhere(0.25), amounts: [0.99, 1.01] },
    Substance { rate: :everywhere(2.5), amounts: [0.995, 1.005] },
  )

  ending =
    run.advance((_, u, v) => (u - v, 3.49 * (u - 1.0) - 2.0 * (v - 1.0)), Budget { time: 650.0 })
  expect ending == :out_of_time
}

// Spreading closes the gap between the cells at 2 * gap, and the reaction opens it at gap + 4. So
// the imbalance is (4 - gap) / (2 * gap). v only keeps the steps short.
test "a pattern settles when it has been within the caller's imbalance for half of the run" {
  imbalance = each(0.1, 0.01, 0.0001)
  var run = Simulation.new(
    Surface.grid(2, 1),
    Substance { rate: :everywhere(1.0), amounts: [9.5, 10.5] },
    Substance { rate: :everywhere(100.0), amounts: [1.0, 1.0] },
    turing.Tolerances { imbalance },
  )

  ending = run.advance((cell, u, _) => (u - 10.0 + F64(4 * cell - 2), 0.0), Budget { time: 30.0 })

  // The gap is 4 - 3 * exp(-time).
  balanced_at = (3.0 * (0.5 + imbalance) / (4.0 * imbalance)).ln()
  expect ending == :settled and 2.0 * balanced_at <= run.time <= 2.0 * balanced_at + 0.25
}

test "a tank isn't settled while a tap is filling it" {
  empty = Substance { rate: :everywhere(1.0), amounts: List.filled(400, 0.0) }
  var run = Simulation.new(Surface.grid(20, 20), empty, empty)
  ending = run.advance((cell, _, _) => (F64(Int(cell == 210)), 0.0), Budget { time: 100.0 })
  expect ending == :out_of_time
}
