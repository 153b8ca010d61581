// What several of these files need. Meshes and models are in fixtures/.

import turing { Budget, Pair, Pattern, Reading, Simulation, Substance, Surface }

// Returns a number from 0 to 1.
pub fn fraction(n: u8) -> F64 { F64(n) / 255.0 }

pub type Percent = Int where 0 <= it <= 100

// Returns a number from low to high, evenly in its digits.
pub fn between(low: F64, high: F64, part: Percent) -> F64 {
  low * (high / low).pow(F64(part) / 100.0)
}

// Reads amounts that were drawn by hand.
pub fn pattern_of(surface: Surface, amounts: [F64], reading: Reading = Reading {}) -> Pattern {
  substance = Substance { rate: :everywhere(0.0), amounts }
  Simulation.new(surface, substance, substance).pattern(reading)
}

// Returns how many blobs there are when u is 1 everywhere.
pub fn count_pieces(surface: Surface) -> Size {
  pattern_of(surface, List.filled(surface.cell_count(), 1.0), Reading { threshold: 0.5 }).blobs.size
}

// Returns the amounts that a run with no reaction ends with.
pub fn spread(surface: Surface, u: Substance, v: Substance, budget: Budget) -> Pair<List<F64>> {
  var run = Simulation.new(surface, u, v)
  _ = run.advance(turing.no_reaction, budget)
  run.amounts
}

// Whether they're the same to within 1e-9 of their size.
pub fn is_close(found: F64, expected: F64) -> Bool {
  found.is_near(expected, 1e-9 * expected.abs())
}
