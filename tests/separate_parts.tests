// Settling on a surface that walls or gaps divide into parts.

import turing { Budget, Simulation, Substance, Surface, Which }
import vectors { vec3 }
import ./helpers { Percent, between }

// A staggered wall is one for u beside one for v, so that neither cell is shut.
type Divider = shut_cells | staggered_wall | gap

// Cells 0 and 1 are in one part, and 4 and 5 in another. In each, spreading at a rate of 1 closes
// the gap between those two at a rate of 1.
fn divided(divider: Divider, which: Which, rates: (F64, F64), amounts: [F64]) -> Simulation {
  (left, right) = rates
  (surface, own, other) = if divider == :gap {
    corners = [vec3(0.0, 0.0, 0.0), vec3(1.0, 0.0, 0.0), vec3(0.5, 0.75.sqrt(), 0.0)]
    points = List.filled_by(6, i => corners[i % 3] * 6.0.sqrt() + vec3(0.0, 0.0, F64(i / 3)))
    on_pieces = [left, left, left, right, right, right]
    (Surface.mesh(points, [[0, 1, 2], [3, 4, 5]]), on_pieces, on_pieces)
  } else {
    through = F64(Int(divider == :staggered_wall))
    (
      Surface.grid(6, 1, spacing: 2.0.sqrt()),
      [left, left, through, 0.0, right, right],
      [1.0, 1.0, 0.0, through, 1.0, 1.0],
    )
  }

  active = Substance { rate: :by_cell(own), amounts }
  idle = Substance { rate: :by_cell(other), amounts: List.filled(6, 0.0) }
  if which == :u {
    Simulation.new(surface, active, idle)
  } else {
    Simulation.new(surface, idle, active)
  }
}

// Holds a steep pattern of this height in cells 0 and 1, and leaves the other cells to `elsewhere`.
fn advance_beside_a_pattern(
  edit run: Simulation,
  which: Which,
  height: F64,
  budget: Budget,
  elsewhere: pure fn(Int, F64) -> F64,
) -> turing.Ending {
  run.advance((cell, u, v) => {
    amount = if which == :u { u } else { v }
    slope = if cell < 2 { 10.0 * (height * F64(cell) - amount) } else { elsewhere(cell, amount) }
    if which == :u { (slope, 0.0) } else { (0.0, slope) }
  }, budget)
}

// The reaction widens the ripple a little faster than spreading closes it, as in
// settled_runs.tests.
test "a finished pattern doesn't hide a ripple that grows in another part" (
  divider: Divider,
  which: Which,
  height_digits: Percent,
  size: Percent,
  slowness: Percent,
  is_new: Bool,
) {
  height = between(1.0, 1e15, height_digits)
  (gap, growth) = (between(1e-6, 0.5, size), between(0.05, 1e-4, slowness))
  var run = divided(divider, which, (10.0, 1.0), [0.0, 0.0, 0.0, 1.0, 1.0, 1.0])
  expect advance_beside_a_pattern(edit run, which, height, Budget {}, (_, _) => 0.0) == :settled

  run.paint(which, [0.0, 0.0, 0.0, 0.0, -gap / 2.0, gap / 2.0])
  if is_new {
    run = divided(divider, which, (10.0, 1.0), run.amounts.of(which))
  }

  ending = advance_beside_a_pattern(
    edit run,
    which,
    height,
    Budget { time: 15.0 },
    (cell, amount) => {
      if cell > 3 { (1.0 + growth) * (amount - 1.0) } else { 0.0 }
    },
  )

  expect ending == :out_of_time
}

test "beside a finished pattern, each other part settles at its own end" (
  divider: Divider,
  which: Which,
  height_digits: Percent,
  size: Percent,
  grows: Bool,
) {
  (height, trace) = (between(1.0, 1e15, height_digits), between(1e-9, 0.5, size))
  var run = divided(divider, which, (10.0, 1.0), [0.0, 0.0, 0.0, trace, trace, 2.0 * trace])
  ending = advance_beside_a_pattern(edit run, which, height, Budget {}, (cell, amount) => {
    if cell < 3 { 0.0 } else if grows { amount * (1.0 - amount) } else { trace - amount }
  })

  expect ending == :settled
  end = if grows { 1.0 } else { trace }
  expect run.amounts.of(which)[3..].all(amount => amount.is_near(end, 1e-9 * end))
}

test "a shut cell that's still reacting isn't hidden by a pattern" (which: Which, size: Percent) {
  trace = between(1e-9, 0.5, size)
  var run = divided(:shut_cells, which, (10.0, 1.0), [0.0, 0.0, trace, 0.0, 0.0, 0.0])
  ending = advance_beside_a_pattern(edit run, which, 1.0, Budget {}, (_, x) => x * (1.0 - x))
  expect ending == :settled and run.amounts.of(which)[2].is_near(1.0, 1e-9)
}

// Cell 2 is shut, so cells 0 and 1 are one room, and 3 and 4 are another.
fn two_rooms(u: [F64], v: [F64]) -> Simulation {
  rate = turing.Rate.by_cell([1.0, 1.0, 0.0, 1.0, 1.0])
  Simulation.new(Surface.grid(5, 1), Substance { rate, amounts: u }, Substance { rate, amounts: v })
}

// It holds the second room's cells at 8 and 12, and the others at 10.
fn pull_second_room_apart(cell: Int, u: F64, _v: F64) -> (F64, F64) {
  ([10.0, 10.0, 10.0, 4.0, 16.0][cell] - u, 0.0)
}

test "a stroke ends a balance in the second room too" {
  var run = two_rooms([10.0; 5], [0.0; 5])
  expect run.advance(pull_second_room_apart) == :settled
  expect run.amounts.u[3].is_near(8.0, 0.01) and run.amounts.u[4].is_near(12.0, 0.01)

  run.paint(:u, [0.0, 0.0, 0.0, (8.0 - run.amounts.u[3]) / 2.0, (12.0 - run.amounts.u[4]) / 2.0])
  expect run.advance(pull_second_room_apart, Budget { steps: 0 }) == :out_of_steps
  expect run.advance(pull_second_room_apart) == :settled
}

test "a run that's wiped clean starts again, though only the second room ever had anything" {
  second_room = [0.0, 0.0, 0.0, 1.0, 1.0]
  var run = two_rooms(second_room, second_room)
  _ = run.advance((cell, _, _) => (0.001 * second_room[cell], 0.0), Budget { time: 1000.0 })
  for which in Which.all {
    run.paint(which, run.amounts.of(which).map(amount => -amount))
  }

  ending = run.advance((cell, u, _) => (second_room[cell], u), Budget { time: 1.0 })
  expect ending == :out_of_time and run.time == 1001.0
  expect run.amounts.u[3..].all(amount => amount.is_near(1.0, 1e-5))
  expect run.amounts.v[3..].all(amount => amount.is_near(0.5, 0.001))
}

test "a very fast reaction doesn't hide a substance that's rising in the second room" {
  var run = two_rooms([1.0; 5], [1.0; 5])
  budget = Budget { steps: 1000 }
  expect run.advance((cell, u, _) => (1e20 * (2.0 - u), F64(Int(cell > 2))), budget)
    == :out_of_steps
}
