// What's left of a substance that was once plentiful.

import turing { Budget, Reading, Simulation, Substance, Surface }

// Returns 1 in the dots of a square grid, which are 3 cells across and 8 apart, and 0 elsewhere.
fn dots(side: Size) -> List<F64> {
  List.filled_by(side * side, i => F64(Int(3 <= i % side % 8 <= 5 and 3 <= i / side % 8 <= 5)))
}

fn starting_with(v: List<F64>) -> Simulation {
  Simulation.new(
    Surface.grid(v.size.isqrt(), v.size.isqrt()),
    Substance { rate: :everywhere(0.0), amounts: List.filled(v.size, 0.0) },
    Substance { rate: :everywhere(0.0), amounts: v },
  )
}

const reading_v = Reading { substance: :v }

test "steady dots are spots after a start that was ten million times as high" {
  fed = dots(24)
  var simulation = starting_with(List.filled(24 * 24, 1e7))
  outcome = simulation.run((cell, _, v) => (0.0, fed[cell] - v), Budget {}, reading_v)
  expect outcome.ending == :settled and outcome.pattern.label == :spots
  expect outcome.pattern.blobs.map(blob => blob.cells.size) == List<Size>.filled(9, 9)
}

test "dots that fade away from as high a start are uniform" {
  var simulation = starting_with(dots(24).map(amount => 1e7 * amount))
  outcome = simulation.run((_, _, v) => (0.0, -v), Budget {}, reading_v)
  expect outcome.ending == :settled and outcome.pattern.label == :uniform
  expect outcome.pattern.blobs.is_empty()
}

// u's rate only sets the length of the steps, so that the run takes from hundreds to thousands.
test "a steady dot is a spot down to 1e-12 of the peak, in any units" (
  height: u8,
  unit_digits: u8,
  u_rate: u8,
) {
  (fed, unit) = (dots(7), 10.0.powi(Int(unit_digits % 41) - 20))
  var simulation = Simulation.new(
    Surface.grid(7, 7),
    Substance { rate: :everywhere(F64(u_rate % 32)), amounts: List.filled(49, 0.0) },
    Substance {
      rate: :everywhere(0.0),
      amounts: List.filled(49, unit * 9e11.pow(F64(height % 16) / 15.0)),
    },
  )

  outcome = simulation.run((cell, _, v) => (0.0, unit * fed[cell] - v), Budget {}, reading_v)
  expect outcome.ending == :settled and outcome.pattern.label == :spots
  expect outcome.pattern.blobs.map(blob => blob.cells.size) == [9]
}

// u is a clock, which keeps the run from settling.
test "a dot that stays is a spot in every frame, even if it throbs" (throb: u8, frame: u8) {
  (fed, depth) = (dots(7), F64(throb) / 300.0)
  var simulation = starting_with(List.filled(49, 1e8))
  for time in [30.0] + List.filled(20, 0.1 + F64(frame) / 255.0) {
    outcome = simulation.run(
      (cell, u, v) => (1.0, fed[cell] * (1.0 + depth * u.sin()) - v),
      Budget { time },
      reading_v,
    )

    if simulation.time > 30.0 { expect outcome.pattern.label == :spots }
  }
}

test "a dot that's fading has died out in every frame, once it's under a millionth" (
  order: u8,
  steps: u8,
) {
  var simulation = starting_with(dots(7))
  power = 1 + Int(order % 3)
  loop {
    // The second call takes a step that's too short to change anything.
    _ = simulation.advance((_, _, v) => (0.0, -v.powi(power)), Budget { steps: 20 + Int(steps) })
    outcome = simulation.run(
      (_, _, v) => (0.0, -v.powi(power)),
      Budget { time: simulation.time * F64.epsilon() },
      reading_v,
    )

    expect outcome.pattern.label == if outcome.amounts.v[24] > 1e-6 { :spots } else { :uniform }
    if outcome.ending == :settled { break }
  }
}

test "a dot that stops fading is a spot again" (steps: u8) {
  var simulation = starting_with(dots(7))
  _ = simulation.advance((_, _, v) => (0.0, -v), Budget { time: 14.0 })
  _ = simulation.advance((_, _, v) => (0.0, -v), Budget { steps: steps % 16 })
  expect simulation.pattern(reading_v).label == :uniform
  expect simulation.run(turing.no_reaction, Budget {}, reading_v).pattern.label == :spots
}

test "a substance that has died out is uniform, and the other is read by itself" {
  dot = Substance { rate: :everywhere(0.0), amounts: List.filled_by(25, i => F64(Int(i == 12))) }
  var simulation = Simulation.new(Surface.grid(5, 5), dot, dot)
  outcome = simulation.run((_, _, v) => (0.0, -v), Budget {}, Reading { substance: :v })
  expect outcome.ending == :settled and outcome.amounts.v[12] > 0.0
  expect outcome.pattern.label == :uniform and outcome.pattern.blobs.is_empty()
  expect simulation.pattern().label == :spots
}

test "a substance has died out at a millionth of its peak, and not before" {
  (left, label) = each((0.05, turing.Label.spots), (2e-6, :spots), (5e-7, :uniform))
  dot = Substance {
    rate: :everywhere(0.0),
    amounts: List.filled_by(25, i => 8.0 * F64(Int(i == 12))),
  }

  var simulation = Simulation.new(Surface.grid(5, 5), dot, dot)
  outcome = simulation.run((_, u, _) => (-u, 0.0), Budget { time: -left.ln() })
  expect outcome.amounts.u[12].is_near(8.0 * left, 0.1 * left)
  expect outcome.pattern.label == label and outcome.pattern.blobs.size == Int(label == :spots)
}

test "a scarce substance hasn't died out because the other is plentiful" {
  (u_scale, v_scale) = each((1.0, 1e-9), (1e-9, 1.0))
  dot = List.filled_by(25, i => F64(Int(i == 12)))
  var simulation = Simulation.new(
    Surface.grid(5, 5),
    Substance { rate: :everywhere(0.0), amounts: dot.map(x => x * u_scale) },
    Substance { rate: :everywhere(0.0), amounts: dot.map(x => x * v_scale) },
  )

  outcome =
    simulation.run(turing.no_reaction, reading: Reading { substance: each(turing.Which.all) })
  expect outcome.pattern.label == :spots
}
