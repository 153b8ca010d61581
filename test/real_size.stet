// Runs that are too long or too large for the other tests.

import math { tau }
import random
import turing {
  Budget, Ending, Label, Outcome, Reading, Simulation, Substance, Surface, Tolerances,
}
import vectors { vec3 }
import ../fixtures/confirming { confirm }
import ../fixtures/meshes
import ../fixtures/readme { confirm_v, first_example }

// Returns a doughnut of `side` by `side` vertices, which are moved enough to make obtuse triangles.
fn doughnut(side: Size) -> Surface {
  var rng = random.new(1)
  radius = F64(side) / tau
  vertices = List.filled_by(side * side, i => {
    around = (F64(i % side) + 0.3 * rng.float()) / radius
    through = (F64(i / side) + 0.3 * rng.float()) / radius
    out = radius * (1.5 + 0.7 * through.cos())
    vec3(out * around.cos(), out * around.sin(), 0.7 * radius * through.sin())
  })

  Surface.mesh(vertices, meshes.triangles_of_sheet(side, side, :both))
}

// Starts from one patch, on a surface of 48 by 48.
fn grow(surface: Surface, feed: F64, kill: F64, budget: Budget) -> Outcome {
  var rng = random.new(1)
  v = List.filled_by(48 * 48, i => if i / 48 < 12 and i % 48 < 7 {
    0.25 + 0.1 * rng.float()
  } else {
    0.0
  })

  var simulation = Simulation.new(
    surface,
    Substance { rate: :everywhere(0.16), amounts: v.map(amount => 1.0 - 2.0 * amount) },
    Substance { rate: :everywhere(0.08), amounts: v },
  )

  outcome = simulation.run((_, a, b) => turing.gray_scott(a, b, feed, kill), budget, Reading {
    substance: :v,
  })

  confirm(simulation.pattern().label == outcome.pattern.label, "u and v to have the same label")
  outcome
}

data Known { feed: F64, kill: F64, label: Label, on_grid: Ending, on_mesh: Ending }

// Those that run out of steps are still moving. The holes slide over the doughnut's curves, and the
// maze glides across the wrapped grid forever.
const known = [
  Known { feed: 0.03, kill: 0.062, label: :spots, on_grid: :settled, on_mesh: :settled },
  Known { feed: 0.039, kill: 0.058, label: :spots, on_grid: :settled, on_mesh: :out_of_steps },
  Known {
    feed: 0.029,
    kill: 0.057,
    label: :stripes,
    on_grid: :out_of_steps,
    on_mesh: :out_of_steps,
  },
  Known { feed: 0.03, kill: 0.07, label: :uniform, on_grid: :settled, on_mesh: :settled },
]

fn known_patterns_get_their_labels() {
  for each in known {
    for (surface, ending) in [
      (Surface.grid(48, 48, :both), each.on_grid),
      (doughnut(48), each.on_mesh),
    ] {
      outcome = grow(surface, each.feed, each.kill, Budget { steps: 25_000 })
      confirm(outcome.pattern.label == each.label and outcome.ending == ending, "{each}")
    }
  }
}

// On the way, this worm meets its own tail and pauses, with a tenth of the grid covered.
fn a_slow_worm_is_left_to_fill_the_grid() {
  outcome = grow(Surface.grid(48, 48, :both), 0.058, 0.065, Budget { steps: 20_000 })
  covered = outcome.pattern.blobs.sum(blob => blob.area) / F64(48 * 48)
  confirm(covered > 0.3, "a worm to cover 0.3 of the grid, and not {covered}")
}

fn noise_is_conserved_and_divided_into_blobs(surface: Surface) {
  var rng = random.new(1)
  noise = List.filled_by(4, _ => List.filled_by(surface.cell_count(), _ => rng.float()))
  var simulation = Simulation.new(
    surface,
    Substance { rate: :by_cell(noise[0]), amounts: noise[1] },
    Substance { rate: :by_cell(noise[2]), amounts: noise[3] },
  )

  outcome = simulation.run(turing.no_reaction, Budget { steps: 100 })
  for (before, after) in [(noise[1], outcome.amounts.u), (noise[3], outcome.amounts.v)] {
    confirm((surface.total(after) / surface.total(before)).is_near(1.0, 1e-14), "the same total")
  }

  var in_blobs = outcome.pattern.blobs.flat_map(blob => blob.cells)
  in_blobs.sort()
  above = List
    .filled_by(surface.cell_count(), cell => cell)
    .filter(cell => outcome.amounts.u[cell] > outcome.pattern.threshold)
  confirm(above.size > 1000 and in_blobs == above, "each cell above the threshold in one blob")
}

// Two walls wind around the doughnut along its diagonals, and divide it into two bands.
fn walls_hold(side: Size) {
  offsets = List.filled_by(side * side, i => (i % side - i / side).floor_mod(side))
  banded = Substance {
    rate: :by_cell(offsets.map(offset => F64(Int(offset != 0 and offset != side / 2)))),
    amounts: offsets.map(offset => F64(Int(offset < side / 2))),
  }

  var simulation = Simulation.new(doughnut(side), banded, banded)
  outcome = simulation.run(turing.no_reaction, Budget { steps: 20 })
  confirm(outcome.ending == :settled and outcome.amounts.u == banded.amounts, "the walls to hold")
}

fn worm(_cell: Int, u: F64, v: F64) -> (F64, F64) {
  turing.gray_scott(u, v, feed: 0.06, kill: 0.065)
}

// README.md warns of this, and gives the way around it.
fn a_lone_spot_passes_for_settled_unless_the_imbalance_is_smaller() {
  var paused = first_example(), grown = first_example(Tolerances { imbalance: 0.001 })
  confirm(paused.advance(worm) == :settled and paused.time < 1000.0, "a pause to pass for settled")
  confirm_v(paused, :spots, 1, "in the pause")
  confirm(grown.advance(worm) == :settled, "the stripe to settle")
  confirm_v(grown, :stripes, 1, "with a smaller imbalance")
}

fn main() {
  known_patterns_get_their_labels()
  a_slow_worm_is_left_to_fill_the_grid()
  noise_is_conserved_and_divided_into_blobs(Surface.grid(1024, 1024))
  noise_is_conserved_and_divided_into_blobs(doughnut(400))
  walls_hold(400)
  a_lone_spot_passes_for_settled_unless_the_imbalance_is_smaller()
}
