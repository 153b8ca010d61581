// Runs that are too long or too large for the other tests.

import math { tau }
import random
import turing {
  Budget, Ending, Label, Outcome, Reading, Simulation, Substance, Surface, Tolerances,
}
import vectors { vec3 }
import /fixtures/confirming { confirm }
import /fixtures/meshes

// Returns a doughnut of `side` by `side` vertices, which are moved enough to make obtuse triangles.
fn doughnut(side: Size) -> Surface {
  var rng = random.new(1)
  radius = F64(side) / tau
  vertices = List.filled_by(side * side, i => {
    around = (F64(i % side) + 0.3 * rng.float()) / radius
    through = (F64(i / side) + 0.3 * rng.float()) / radius
    out = radius * (1.5 + 0.7 * through.cos())
    vec3(out * around.cos(), out * around.sin(), 0.7 * radius * through.sin())
  })

  Surface.mesh(vertices, meshes.triangles_of_sheet(side, side, :both))
}

// Starts from one patch, on a surface of 48 by 48.
fn grow(surface: Surface, feed: F64, kill: F64, budget: Budget) -> Outcome {
  var rng = random.new(1)
  v = List.filled_by(48 * 48, i => if i / 48 < 12 and i % 48 < 7 {
    0.25 + 0.1 * rng.float()
  } else {
    0.0
  })

  var simulation = Simulation.new(
    surface,
    Substance { rate: :everywhere(0.16), amounts: v.map(amount => 1.0 - 2.0 * amount) },
    Substance { rate: :everywhere(0.08), amounts: v },
  )

  outcome = simulation.run((_, a, b) => turing.gray_scott(a, b, feed, kill), budget, Reading {
    substance: :v,
  })

  confirm(simulation.pattern().label == outcome.pattern.label, "u and v to have the same label")
  outcome
}

data Known { feed: F64, kill: F64, label: Label, on_grid: Ending, on_mesh: Ending }

// Those that run out of steps are still moving. The holes slide over the doughnut's curves, and the
// maze glides across the wrapped grid forever.
const known = [
  Known { feed: 0.03, kill: 0.062, label: :spots, on_grid: :settled, on_mesh: :settled },
  Known { feed: 0.039, kill: 0.058, label: :spots, on_grid: :settled, on_mesh: :out_of_steps },
  Known {
    feed: 0.029,
    kill: 0.057,
    label: :stripes,
    on_grid: :out_of_steps,
    on_mesh: :out_of_steps,
  },
  Known { feed: 0.03, kill: 0.07, label: :uniform, on_grid: :settled, on_mesh: :settled },
]

fn known_patterns_get_their_labels() {
  for each in known {
    for (surface, ending) in [
      (Surface.grid(48, 48, :both), each.on_grid),
      (doughnut(48), each.on_mesh),
    ] {
      outcome = grow(surface, each.feed, each.kill, Budget { steps: 25_000 })
      confirm(outcome.pattern.label == each.label and outcome.ending == ending, "{each}")
    }
  }
}

// On the way, this worm meets its own tail and pauses, with a tenth of the grid covered.
fn a_slow_worm_is_left_to_fill_the_grid() {
  outcome = grow(Surface.grid(48, 48, :both), 0.058, 0.065, Budget { steps: 20_000 })
  covered = outcome.pattern.blobs.sum(blob => blob.area) / F64(48 * 48)
  confirm(covered > 0.3, "a worm to cover 0.3 of the grid, and not {covered}")
}

fn noise_is_conserved_and_divided_into_blobs(surface: Surface) {
  var rng = random.new(1)
  noise = List.filled_by(4, _ => List.filled_by(surface.cell_count(), _ => rng.float()))
  var simulation = Simulation.new(
    surface,
    Substance { rate: :by_cell(noise[0]), amounts: noise[1] },
    Substance { rate: :by_cell(noise[2]), amounts: noise[3] },
  )

  outcome = simulation.run(turing.no_reaction, Budget { steps: 100 })
  for (before, after) in [(noise[1], outcome.amounts.u), (noise[3], outcome.amounts.v)] {
    confirm((surface.total(after) / surface.total(before)).is_near(1.0, 1e-14), "the same total")
  }

  var in_blobs = outcome.pattern.blobs.flat_map(blob => blob.cells)
  in_blobs.sort()
  above = List
    .filled_by(surface.cell_count(), cell => cell)
    .filter(cell => outcome.amounts.u[cell] > outcome.pattern.threshold)
  confirm(above.size > 1000 and in_blobs == above, "each cell above the threshold in one blob")
}

// Two walls wind around the doughnut along its diagonals, and divide it into two bands.
fn walls_hold(side: Size) {
  offsets = List.filled_by(side * side, i => (i % side - i / side).floor_mod(side))
  banded = Substance {
    rate: :by_cell(offsets.map(offset => F64(Int(offset != 0 and offset != side / 2)))),
    amounts: offsets.map(offset => F64(Int(offset < side / 2))),
  }

  var simulation = Simulation.new(doughnut(side), banded, banded)
  outcome = simulation.run(turing.no_reaction, Budget { steps: 20 })
  confirm(outcome.ending == :settled and outcome.amounts.u == banded.amounts, "the walls to hold")
}

fn spots(_cell: Int, u: F64, v: F64) -> (F64, F64) {
  turing.gray_scott(u, v, feed: 0.03, kill: 0.062)
}

// Returns README.md's first example, before its first step.
fn ragged_patch(tolerances: Tolerances = Tolerances {}) -> Simulation {
  var rng = random.new(1)
  v = List.filled_by(64 * 64, i => if i % 64 < 8 and i / 64 < 8 { rng.float() / 2.0 } else { 0.0 })
  Simulation.new(
    Surface.grid(64, 64, wrap: :both),
    Substance { rate: :everywhere(0.16), amounts: v.map(amount => 1.0 - 2.0 * amount) },
    Substance { rate: :everywhere(0.08), amounts: v },
    tolerances,
  )
}

fn worm(_cell: Int, u: F64, v: F64) -> (F64, F64) {
  turing.gray_scott(u, v, feed: 0.06, kill: 0.065)
}

// README.md warns of this, and gives the way around it.
fn a_lone_spot_passes_for_settled_unless_the_imbalance_is_smaller() {
  var paused = ragged_patch(), grown = ragged_patch(Tolerances { imbalance: 0.001 })
  confirm(paused.advance(worm) == :settled and paused.time < 1000.0, "a pause to pass for settled")
  confirm_v(paused, :spots, 1, "in the pause")
  confirm(grown.advance(worm) == :settled, "the stripe to settle")
  confirm_v(grown, :stripes, 1, "with a smaller imbalance")
}

// Returns the example after 1,000 steps.
fn first_example() -> Simulation {
  var simulation = ragged_patch()
  _ = simulation.advance(spots, Budget { steps: 1000 })
  simulation
}

fn an_empty_stroke_changes_nothing() {
  var plain = first_example(), painted = first_example()
  confirm(plain.advance(spots) == :settled, "the example to settle")

  // The second stroke is on a run that has settled.
  for _ in 0..2 {
    painted.paint(:v, List.filled(64 * 64, 0.0))
    confirm(painted.advance(spots) == :settled, "it to settle after an empty stroke")
    confirm(painted.time == plain.time and painted.steps == plain.steps, "the same time and step")
    confirm(painted.amounts == plain.amounts, "the same amounts")
  }
}

fn rub_out_left_half(edit simulation: Simulation) {
  v = simulation.amounts.v
  simulation.paint(:v, List.filled_by(64 * 64, i => if i % 64 < 32 { -v[i] } else { 0.0 }))
}

fn rubbed_out_spots_heal() {
  reading = Reading { substance: :v }
  var simulation = first_example()
  grown = simulation.run(spots, Budget {}, reading)
  confirm(grown.ending == :settled and grown.pattern.blobs.size == 29, "29 settled spots")

  rub_out_left_half(edit simulation)
  confirm(simulation.amounts.v.chunks(64).all(row => row[..32].all(v => v == 0.0)), "an empty half")
  confirm(simulation.pattern(reading).blobs.size == 17, "17 blobs to be left")

  healed = simulation.run(spots, Budget { time: 10_000.0 }, reading).pattern
  confirm(healed.label == :spots and 25 <= healed.blobs.size <= 32, "25 to 32 spots")

  for _ in 0..4 {
    confirm(simulation.advance(spots) == :settled, "each healing to fit the default budget")
    rub_out_left_half(edit simulation)
  }
}

fn confirm_v(simulation: Simulation, label: Label, count: Size, when: Str) {
  pattern = simulation.pattern(Reading { substance: :v })
  confirm(
    pattern.label == label and pattern.blobs.size == count,
    "{label} with {count} blobs {when}, and not {pattern.label} with {pattern.blobs.size}",
  )
}

fn rubbed_out_spots_are_uniform() {
  var grown = first_example()
  _ = grown.advance(spots)
  start = grown.amounts.v
  for count in [3, 10, 100] {
    var faded = copy grown
    for _ in 0..count {
      faded.paint(:v, List.filled_by(64 * 64, i => -min(start[i] / F64(count), faded.amounts.v[i])))
    }

    confirm(faded.amounts.v.any(v => v > 1e-17), "the rounding to be left as it is")
    confirm_v(faded, :uniform, 0, "after {count} strokes")
  }

  grown.paint(:v, start.map(v => (1e-9 - 1.0) * v))
  confirm_v(grown, :spots, 29, "at a billionth")
}

fn a_dab_thats_undone_leaves_nothing() {
  var simulation = first_example()
  _ = simulation.advance(spots)
  _ = simulation.advance((_, u, v) => turing.gray_scott(u, v, feed: 0.03, kill: 0.08))
  for (dab, label, count) in [(0.5, Label.spots, 1), (-0.5, :uniform, 0), (1e-30, :spots, 1)] {
    simulation.paint(:v, [dab] + List.filled(64 * 64 - 1, 0.0))
    confirm_v(simulation, label, count, "after adding {dab}")
  }
}

fn maze(_cell: Int, u: F64, v: F64) -> (F64, F64) {
  turing.gray_scott(u, v, feed: 0.029, kill: 0.057)
}

// README.md warns of this, and gives two ways around it.
fn a_dabbed_maze_is_stripes_at_its_old_threshold_or_later() {
  reading = Reading { substance: :v }
  var simulation = ragged_patch()
  before = simulation.run(maze, Budget { time: 10_000.0 }, reading).pattern
  confirm(before.label == :stripes and before.threshold.is_near(0.18, 0.01), "a maze")

  dab = List.filled_by(64 * 64, i => 0.3 * F64(Int(F64(i % 64 - 20).hypot(F64(i / 64 - 20)) < 4.0)))
  simulation.paint(:v, dab)
  confirm(simulation.pattern(reading).label == :spots, "the dab to lift the default threshold")

  kept = simulation.pattern(Reading { substance: :v, threshold: before.threshold })
  confirm(kept.label == :stripes, "stripes at the threshold from before the dab")

  later = simulation.run(maze, Budget { time: 100.0 }, reading).pattern
  confirm(later.label == :stripes, "stripes once the dab has spread")
}

fn main() {
  known_patterns_get_their_labels()
  a_slow_worm_is_left_to_fill_the_grid()
  noise_is_conserved_and_divided_into_blobs(Surface.grid(1024, 1024))
  noise_is_conserved_and_divided_into_blobs(doughnut(400))
  walls_hold(400)
  a_lone_spot_passes_for_settled_unless_the_imbalance_is_smaller()
  an_empty_stroke_changes_nothing()
  rubbed_out_spots_heal()
  rubbed_out_spots_are_uniform()
  a_dab_thats_undone_leaves_nothing()
  a_dabbed_maze_is_stripes_at_its_old_threshold_or_later()
}
