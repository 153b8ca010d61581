// What's left of a substance that was once plentiful.

import turing { Budget, Reading, Simulation, Substance, Surface }

// Returns 1 in the dots of a square grid, which are 3 cells across and 8 apart, and 0 elsewhere.
fn dots(side: Size) -> List<F64> {
  List.filled_by(side * side, i => F64(Int(3 <= i % side % 8 <= 5 and 3 <= i / side % 8 <= 5)))
}

fn starting_with(v: List<F64>) -> Simulation {
  Simulation.new(
    Surface.grid(v.size.isqrt(), v.size.isqrt()),
    Substance { rate: :everywhere(0.0), amounts: List.filled(v.size, 0.0) },
    Substance { rate: :everywhere(0.0), amounts: v },
  )
}

const reading_v = Reading { substance: :v }

test "steady dots are spots after a start that was ten million times as high" {
  fed = dots(24)
  var simulation = starting_with(List.filled(24 * 24, 1e7))
  outcome = simulation.run((cell, _, v) => (0.0, fed[cell] - v), Budget {}, reading_v)
  expect outcome.ending == :settled and outcome.pattern.label == :spots
  expect outcome.pattern.blobs.map(blob => blob.cells.size) == List<Size>.filled(9, 9)
}

test "dots that fade away from as high a start are uniform" {
  var simulation = starting_with(dots(24).map(amount => 1e7 * amount))
  outcome = simulation.run((_, _, v) => (0.0, -v), Budget {}, reading_v)
  expect outcome.ending == :settled and outcome.pattern.label == :uniform
  expect outcome.pattern.blobs.is_empty()
}
