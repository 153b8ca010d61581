// What a stroke does to the amounts, and which strokes are refused.

import turing { Budget, Pair, Problem, Simulation, Substance, Surface, Tolerances, Which }
import ../fixtures/exports

fn spreading(amounts: List<F64>) -> Substance { Substance { rate: :everywhere(1.0), amounts } }

fn four_cells() -> Simulation {
  Simulation.new(
    Surface.grid(4, 1, spacing: 2.0),
    spreading([1.0, 2.0, 3.0, 4.0]),
    spreading(List.filled(4, 5.0)),
  )
}

test "a stroke adds its numbers to one substance" {
  var run = four_cells()
  expect run.surface.total(run.amounts.u) == 40.0
  run.paint(:u, [0.5, 0.0, -1.0, 0.0])
  expect run.amounts.u == [1.5, 2.0, 2.0, 4.0] and run.surface.total(run.amounts.u) == 38.0
  expect run.amounts.v == List.filled(4, 5.0) and run.time == 0.0 and run.steps == 0
}

test "a run goes on from the painted amounts, by the same clock" {
  var run = Simulation.new(
    Surface.grid(2, 1),
    spreading([2.0, 0.0]),
    spreading([0.0, 0.0]),
    Tolerances { accuracy: 1e-6 },
  )

  _ = run.advance(turing.no_reaction, Budget { time: 1.0 })
  (steps, retries) = (run.steps, run.retries)
  run.paint(:u, [0.0, 1.0])
  expect run.time == 1.0 and run.steps == steps and run.retries == retries
  _ = run.advance(turing.no_reaction, Budget { time: 1.0 })
  expect run.time == 2.0
  expect run.amounts.u[0].is_near(1.4506, 0.001) and run.amounts.u[1].is_near(1.5494, 0.001)
}

test "a wall can be painted, and still holds" {
  var run = Simulation.new(
    Surface.grid(5, 1),
    Substance { rate: :by_cell([1.0, 1.0, 0.0, 1.0, 1.0]), amounts: List.filled(5, 0.0) },
    spreading(List.filled(5, 0.0)),
  )

  run.paint(:u, [2.0, 0.0, 7.0, 0.0, 0.0])
  expect run.advance(turing.no_reaction) == :settled
  expect run.amounts.u[..2].all(amount => amount.is_near(1.0, 1e-6))
  expect run.amounts.u[2..] == [7.0, 0.0, 0.0]
}

test "a stroke needs a finite number for each cell" {
  var run = four_cells()
  expect run.paint(:u, [1.0, 1.0, 1.0]) fails :not_one_per_cell(3, 4)
  expect run.paint(:u, []) fails :not_one_per_cell(0, 4)
  expect run.paint(:u, [0.0; 5]) fails :not_one_per_cell(5, 4)
  expect run.paint(:u, [1.0, 0.0, F64.nan(), F64.infinity()]) fails :bad_number_in_cell(2)
  expect run.paint(:u, [-9.0, 0.0, 0.0, -F64.infinity()]) fails :bad_number_in_cell(3)
  expect run.amounts == four_cells().amounts
}

test "a stroke can rub out all that a cell has, but no more" {
  var run = four_cells()
  expect run.paint(:u, [1.0, -2.000001, -9.0, 0.0]) fails :painted_out_of_range(:u, 1)
  expect run.amounts == four_cells().amounts
  run.paint(:u, [1.0, -2.0, -3.0, 0.0])
  expect run.amounts.u == [2.0, 0.0, 0.0, 4.0]
}

test "a stroke can't make an amount infinite" {
  var run = four_cells()
  run.paint(:v, [0.0, 0.0, 1e308, 0.0])
  expect run.paint(:v, [1.0, 0.0, 1e308, 0.0]) fails :painted_out_of_range(:v, 2)
  expect run.amounts.v == [5.0, 5.0, 1e308, 5.0]
}

expect "{Problem.painted_out_of_range(:v, 2)}"
  == "the stroke would make v negative or infinite in cell 2"

test "a number of 0 leaves its cell alone, to the last bit" {
  odd = spreading([-0.0, 1e-310, 1.0])
  var run = Simulation.new(Surface.grid(3, 1), odd, odd)
  run.paint(:u, [0.0, -0.0, 1.0])
  expect run.amounts.u.map(x => x.bits()) == [-0.0, 1e-310, 2.0].map(x => x.bits())
}

// A stroke, and how many steps follow it. Each number is in 128ths of its cell's amount if it's
// negative, so that it can be rubbed out.
data Turn { which: Which, numbers: [i8; 24], steps: u8 }

test "with reactions off, only strokes change the totals, on a grid, a mesh or a model" (
  seed: u16,
  turns: [Turn; 3],
) {
  mesh = exports.crumpled(seed)
  surface = match seed % 3 {
    0 => Surface.grid(6, 4, :x, 0.3)
    1 => mesh.surface()
    else => exports.split(mesh, seed).model().surface
  }

  start = spreading(List.filled(24, 1.0))
  var run = Simulation.new(surface, start, start)
  var totals = Pair { u: surface.areas.sum(), v: surface.areas.sum() }
  for Turn { which, numbers, steps } in turns {
    var expected = copy run.amounts
    edit amounts = if which == :u { expected.u } else { expected.v }
    stroke = List.filled_by(24, cell => {
      F64(numbers[cell]) / 128.0 * if numbers[cell] < 0 { amounts[cell] } else { 1.0 }
    })

    run.paint(which, stroke)
    for cell, number in stroke { amounts[cell] += number }
    expect run.amounts == expected

    edit total = if which == :u { totals.u } else { totals.v }
    total += surface.total(stroke)
    _ = run.advance(turing.no_reaction, Budget { steps: steps % 20 })
    for each in Which.all {
      expect surface.total(run.amounts.of(each)).is_near(totals.of(each), 1e-12)
    }
  }
}
