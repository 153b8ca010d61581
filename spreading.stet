// How fast one substance spreads from cell to cell, by the finite volume method. Whatever leaves a
// cell along a link enters the cell at its other end, which is why totals are conserved.

import ./surface { Surface }

// With a step of the whole limit, a checkerboard would swap its colors forever instead of fading.
const safety_margin = 0.9

// The flow from a neighbor is its weight times the difference between the two amounts.
type Neighbor { cell: u32, weight: F64 }

pub type Spreading {
  // Cell i's neighbors are those from starts[i] to starts[i + 1].
  starts: List<Size>,
  neighbors: List<Neighbor>,
  inverse_areas: List<F64>,
  // In a step of this length or less, a cell's new amount is a weighted mean of the old amounts
  // around it. It's infinite if nothing spreads, and 0 if the rates are too large for a float.
  pub readonly longest_step: F64,
}

// Takes the substance's spreading rate in each cell.
pub fn Spreading.new(surface: Surface, rates: [F64]) -> Spreading {
  require rates.size == surface.areas.size

  var around = List.filled(rates.size, List<Neighbor>())
  for link in surface.links() {
    weight = link.conductance * rate_between(rates[link.a], rates[link.b])
    around[link.a].push(Neighbor { cell: u32(link.b), weight })
    around[link.b].push(Neighbor { cell: u32(link.a), weight })
  }

  var starts: List<Size> = [0], neighbors = List<Neighbor>(), fastest_drain = 0.0
  for cell, area in surface.areas {
    neighbors.extend(around[cell])
    starts.push(neighbors.size)
    fastest_drain = max(fastest_drain, around[cell].sum(neighbor => neighbor.weight) / area)
  }

  inverse_areas = surface.areas.map(area => 1.0 / area)
  Spreading { starts, neighbors, inverse_areas, longest_step: safety_margin / fastest_drain }
}

// A substance crosses half of each cell in turn, so the rates combine as their harmonic mean, and a
// cell whose rate is 0 is a wall. This form of the mean can't overflow.
fn rate_between(a: F64, b: F64) -> F64 {
  (low, high) = (min(a, b), max(a, b))
  if low == 0.0 { 0.0 } else { low * (2.0 / (1.0 + low / high)) }
}

// Writes how fast spreading changes each cell's amount.
pub fn Spreading.write_slopes(self, amounts: [F64], edit slopes: [F64]) {
  for cell in 0..slopes.size {
    var inflow = 0.0
    for neighbor in @neighbors[@starts[cell]..@starts[cell + 1]] {
      inflow += neighbor.weight * (amounts[neighbor.cell] - amounts[cell])
    }

    slopes[cell] = inflow * @inverse_areas[cell]
  }
}
