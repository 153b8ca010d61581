// Whole runs on grids, through the package's public names.

import math { pi }
import turing { Budget, Simulation, Substance, Surface, Wrap }

type Side = Int where 1 <= it <= 5

// Spreads a byte over many orders of magnitude, with 0 for 0.
fn magnitude(n: u8) -> F64 { F64(n % 16) * 10.0.powi(Int(n / 16) - 8) }

fn simulation_of(surface: Surface, cells: [[u8; 4]]) -> Simulation {
  columns = [0, 1, 2, 3].map(k => cells[..surface.cell_count()].map(cell => magnitude(cell[k])))
  Simulation.new(
    surface,
    Substance { rate: :by_cell(columns[0]), amounts: columns[1] },
    Substance { rate: :by_cell(columns[2]), amounts: columns[3] },
  )
}

test "spreading keeps each total, and makes no new peak or dip" (
  width: Side,
  height: Side,
  wrap: Wrap,
  cells: [[u8; 4]; 25],
) {
  surface = Surface.grid(width, height, wrap, 0.3)
  var run = simulation_of(surface, cells)
  start = run.amounts
  for _ in 0..10 {
    previous = run.amounts
    _ = run.advance(turing.no_reaction, Budget { steps: 5 })
    for which in turing.Which.all {
      total = surface.total(start.of(which))
      expect surface.total(run.amounts.of(which)).is_near(total, 1e-13 * total)
      (low, high) = (previous.of(which).min() else 0.0, previous.of(which).max() else 0.0)
      expect run.amounts.of(which).all(x => low * (1.0 - 1e-14) <= x <= high * (1.0 + 1e-14))
    }
  }
}

test "no reaction spoils an amount or overruns a budget" (
  cells: [[u8; 4]; 6],
  terms: [F64; 6],
  steps: u8,
  time: u8,
) {
  var run = simulation_of(Surface.grid(3, 2), cells)
  budget = Budget { steps, time: magnitude(time) }
  ending: turing.Ending? = run.advance(
    (_, u, v) => (
      terms[0] + terms[1] * u * v + terms[2] / v,
      terms[3] + terms[4] * u * u + terms[5] * v.sqrt(),
    ),
    budget,
  ) catch _ {
    none
  }

  expect (run.amounts.u + run.amounts.v).all(x => x >= 0.0 and x.is_finite())
  expect run.steps <= budget.steps and run.time <= budget.time
  if ending == :out_of_steps { expect run.steps == budget.steps }
  if ending == :out_of_time { expect run.time == budget.time }
}

test "a wave fades as the heat equation says" {
  wave = List.filled_by(40, x => (pi * (F64(x) + 0.5) / 40.0).cos())
  amounts = wave.map(height => 1.0 + height)
  var run = Simulation.new(
    Surface.grid(40, 1, spacing: 0.05),
    Substance { rate: :everywhere(0.3), amounts },
    Substance { rate: :everywhere(0.1), amounts },
  )

  expect run.advance(turing.no_reaction, Budget { time: 1.0 }) == :out_of_time
  for x, height in wave {
    expect run.amounts.u[x].is_near(1.0 + height * (-0.3 * pi * pi / 4.0).exp(), 3e-4)
    expect run.amounts.v[x].is_near(1.0 + height * (-0.1 * pi * pi / 4.0).exp(), 3e-4)
  }
}

test "a reaction can vary by place" {
  empty = Substance { rate: :everywhere(0.0), amounts: [0.0, 0.0, 0.0] }
  var run = Simulation.new(Surface.grid(3, 1), empty, empty)
  expect run.advance((cell, u, _) => (F64(cell) - u, 0.0)) == :settled
  for cell, amount in run.amounts.u { expect amount.is_near(F64(cell), 1e-9) }
}

test "the ready-made reactions have their textbook terms" {
  expect turing.gray_scott(0.5, 2.0, feed: 0.25, kill: 0.125) == (-1.875, 1.25)
  expect turing.schnakenberg(2.0, 0.5, a: 0.25, b: 0.75) == (0.25, -1.25)
}

// Ripples this faint are accurate at any length of step, so only the stable limit holds them down.
test "steps are stable for whichever substance spreads faster" {
  (u_rate, v_rate) = each((1.0, 50.0), (50.0, 1.0), (0.0, 1.0), (1.0, 0.0))
  amounts = List.filled_by(16, cell => 1.0 + 1e-9 * F64((cell + cell / 4) % 2))
  var run = Simulation.new(
    Surface.grid(4, 4, :both),
    Substance { rate: :everywhere(u_rate), amounts },
    Substance { rate: :everywhere(v_rate), amounts },
  )

  for _ in 0..5 {
    start = run.time
    expect run.advance(turing.no_reaction, Budget { steps: 1 }) == :out_of_steps
    expect run.time - start < 1.0 / (4.0 * max(u_rate, v_rate))
    expect (run.amounts.u + run.amounts.v).all(x => 1.0 <= x <= 1.0 + 1e-9)
  }
}

test "a long run keeps each total" {
  var run = Simulation.new(
    Surface.grid(400, 1),
    Substance { rate: :everywhere(1.0), amounts: List.filled_by(400, cell => F64(Int(cell == 0))) },
    Substance { rate: :everywhere(1.0), amounts: List.filled(400, 1.0) },
  )

  expect run.advance(turing.no_reaction, Budget { steps: 60_000 }) == :out_of_steps
  expect run.surface.total(run.amounts.u).is_near(1.0, 1e-9)
  expect run.amounts.v == List.filled(400, 1.0)
}
