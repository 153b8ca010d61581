// Strokes on README.md's first example, at its real size.

import turing { Budget, Label, Reading, Simulation }
import ../fixtures/confirming { confirm }
import ../fixtures/readme { confirm_v, first_example, spots }

// Returns the example after 1,000 steps.
fn partly_grown() -> Simulation {
  var simulation = first_example()
  _ = simulation.advance(spots, Budget { steps: 1000 })
  simulation
}

fn an_empty_stroke_changes_nothing() {
  var plain = partly_grown(), painted = partly_grown()
  confirm(plain.advance(spots) == :settled, "the example to settle")

  // The second stroke is on a run that has settled.
  for _ in 0..2 {
    painted.paint(:v, List.filled(64 * 64, 0.0))
    confirm(painted.advance(spots) == :settled, "it to settle after an empty stroke")
    confirm(painted.time == plain.time and painted.steps == plain.steps, "the same time and step")
    confirm(painted.amounts == plain.amounts, "the same amounts")
  }
}

fn rub_out_left_half(edit simulation: Simulation) {
  v = simulation.amounts.v
  simulation.paint(:v, List.filled_by(64 * 64, i => if i % 64 < 32 { -v[i] } else { 0.0 }))
}

fn rubbed_out_spots_heal() {
  reading = Reading { substance: :v }
  var simulation = partly_grown()
  grown = simulation.run(spots, Budget {}, reading)
  confirm(grown.ending == :settled and grown.pattern.blobs.size == 29, "29 settled spots")

  rub_out_left_half(edit simulation)
  confirm(simulation.amounts.v.chunks(64).all(row => row[..32].all(v => v == 0.0)), "an empty half")
  confirm(simulation.pattern(reading).blobs.size == 17, "17 blobs to be left")

  healed = simulation.run(spots, Budget { time: 10_000.0 }, reading).pattern
  confirm(healed.label == :spots and 25 <= healed.blobs.size <= 32, "25 to 32 spots")

  for _ in 0..4 {
    confirm(simulation.advance(spots) == :settled, "each healing to fit the default budget")
    rub_out_left_half(edit simulation)
  }
}

fn rubbed_out_spots_are_uniform() {
  var grown = partly_grown()
  _ = grown.advance(spots)
  start = grown.amounts.v
  for count in [3, 10, 100] {
    var faded = copy grown
    for _ in 0..count {
      faded.paint(:v, List.filled_by(64 * 64, i => -min(start[i] / F64(count), faded.amounts.v[i])))
    }

    confirm(faded.amounts.v.any(v => v > 1e-17), "the rounding to be left as it is")
    confirm_v(faded, :uniform, 0, "after {count} strokes")
  }

  grown.paint(:v, start.map(v => (1e-9 - 1.0) * v))
  confirm_v(grown, :spots, 29, "at a billionth")
}

fn a_dab_thats_undone_leaves_nothing() {
  var simulation = partly_grown()
  _ = simulation.advance(spots)
  _ = simulation.advance((_, u, v) => turing.gray_scott(u, v, feed: 0.03, kill: 0.08))
  for (dab, label, count) in [(0.5, Label.spots, 1), (-0.5, :uniform, 0), (1e-30, :spots, 1)] {
    simulation.paint(:v, [dab] + List.filled(64 * 64 - 1, 0.0))
    confirm_v(simulation, label, count, "after adding {dab}")
  }
}

fn maze(_cell: Int, u: F64, v: F64) -> (F64, F64) {
  turing.gray_scott(u, v, feed: 0.029, kill: 0.057)
}

// README.md warns of this, and gives two ways around it.
fn a_dabbed_maze_is_stripes_at_its_old_threshold_or_later() {
  reading = Reading { substance: :v }
  var simulation = first_example()
  before = simulation.run(maze, Budget { time: 10_000.0 }, reading).pattern
  confirm(before.label == :stripes and before.threshold.is_near(0.18, 0.01), "a maze")

  dab = List.filled_by(64 * 64, i => 0.3 * F64(Int(F64(i % 64 - 20).hypot(F64(i / 64 - 20)) < 4.0)))
  simulation.paint(:v, dab)
  confirm(simulation.pattern(reading).label == :spots, "the dab to lift the default threshold")

  kept = simulation.pattern(Reading { substance: :v, threshold: before.threshold })
  confirm(kept.label == :stripes, "stripes at the threshold from before the dab")

  later = simulation.run(maze, Budget { time: 100.0 }, reading).pattern
  confirm(later.label == :stripes, "stripes once the dab has spread")
}

fn main() {
  an_empty_stroke_changes_nothing()
  rubbed_out_spots_heal()
  rubbed_out_spots_are_uniform()
  a_dab_thats_undone_leaves_nothing()
  a_dabbed_maze_is_stripes_at_its_old_threshold_or_later()
}
