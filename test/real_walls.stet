// Patterns that are grown among walls and gaps, at their real size.

import random
import turing { Budget, Label, Reading, Simulation, Substance, Surface, Which }
import vectors { vec3 }
import ../fixtures/confirming { confirm }
import ../fixtures/meshes

fn is_in_frame(x: Int, y: Int) -> Bool { x % 63 == 0 or y % 63 == 0 }
fn is_outside_dish(x: Int, y: Int) -> Bool { (F64(x) - 31.5).hypot(F64(y) - 31.5) > 28.0 }

// Returns a grid of 64 by 64, with a patch of v from column `left` to just before `right`.
fn patch_among(is_shut: fn(Int, Int) -> Bool, left: Int = 26, right: Int = 34) -> Simulation {
  open = List.filled_by(64 * 64, i => F64(Int(not is_shut(i % 64, i / 64))))
  v = List.filled_by(64 * 64, i => 0.25 * F64(Int(left <= i % 64 < right and 24 <= i / 64 < 32)))
  Simulation.new(
    Surface.grid(64, 64),
    Substance { rate: :by_cell(open.map(x => 0.16 * x)), amounts: v.map(x => 1.0 - 2.0 * x) },
    Substance { rate: :by_cell(open.map(x => 0.08 * x)), amounts: v },
  )
}

fn confirm_label(simulation: Simulation, label: Label, place: Str) {
  for substance in Which.all {
    found = simulation.pattern(Reading { substance }).label
    confirm(found == label, "{substance} to be {label} {place}, and not {found}")
  }
}

fn dots_in_a_frame_are_spots() {
  var simulation = patch_among(is_in_frame)
  outcome = simulation.run((_, u, v) => turing.gray_scott(u, v, feed: 0.039, kill: 0.058))
  confirm(outcome.ending == :settled, "the dots in a frame to settle")
  confirm_label(simulation, :spots, "in a frame")
  confirm(outcome.pattern.threshold.is_near(0.534, 0.001), "a threshold of 0.534")
}

fn dots_in_a_dish_are_spots_and_rings_are_stripes() {
  for (feed, kill, label) in [(0.039, 0.058, Label.spots), (0.029, 0.057, :stripes)] {
    var simulation = patch_among(is_outside_dish)
    _ = simulation.advance((_, u, v) => turing.gray_scott(u, v, feed, kill))
    confirm_label(simulation, label, "in a dish")
  }
}

fn level_amounts_in_a_frame_are_uniform() {
  var simulation = patch_among(is_in_frame, 20, 44)
  _ = simulation.advance((_, u, v) => turing.gray_scott(u, v, feed: 0.046, kill: 0.059))
  confirm(simulation.amounts.u[65].is_near(0.398, 0.001), "u to end at 0.398")
  confirm_label(simulation, :uniform, "when it's level")
  for substance in Which.all {
    confirm(simulation.pattern(Reading { substance }).blobs.is_empty(), "no blobs of {substance}")
  }

  frame = simulation.pattern(Reading { threshold: 0.9 })
  confirm(frame.label == :uniform, "a threshold that only walls cross to give uniform")
  confirm(frame.blobs.map(blob => blob.cells.size) == [252], "the frame to be one blob")
}

fn schnakenberg(_cell: Int, u: F64, v: F64) -> (F64, F64) { turing.schnakenberg(u, v, 0.1, 0.9) }

// Starts level, but for a bump in cell 0.
fn bumped(surface: Surface, is_shut: fn(Int) -> Bool) -> Simulation {
  open = List.filled_by(surface.cell_count(), cell => F64(Int(not is_shut(cell))))
  Simulation.new(
    surface,
    Substance { rate: :by_cell(open), amounts: [1.5] + List.filled(open.size - 1, 1.0) },
    Substance { rate: :by_cell(open.map(x => 20.0 * x)), amounts: List.filled(open.size, 0.9) },
  )
}

fn confirm_spots(edit simulation: Simulation, count: Size) {
  outcome = simulation.run(schnakenberg)
  (ending, label, found) = (outcome.ending, outcome.pattern.label, outcome.pattern.blobs.size)
  confirm(
    ending == :settled and label == :spots and found == count,
    "{count} settled spots, and not {found} {ending} {label}",
  )
}

fn dab(edit simulation: Simulation, cell: Int, amount: F64) {
  numbers =
    List.filled_by(simulation.surface.cell_count(), i => if i == cell { amount } else { 0.0 })
  simulation.paint(:u, numbers)
}

fn right_half(simulation: Simulation) -> List<F64> {
  List.filled_by(24 * 24, i => simulation.amounts.u[i / 24 * 49 + 25 + i % 24])
}

fn a_faint_dab_grows_beyond_a_wall() {
  var grown = bumped(Surface.grid(49, 24), cell => cell % 49 == 24)
  confirm_spots(edit grown, 8)
  confirm(right_half(grown).all(u => u.is_near(1.0, 1e-12)), "the right half to be level")
  for amount in [0.001, 1e-6] {
    var simulation = copy grown
    dab(edit simulation, 624, amount)
    confirm_spots(edit simulation, 16)
    u = right_half(simulation)
    confirm(u.any(each => each < 0.3) and u.any(each => each > 2.8), "u from 0.3 to 2.8")
  }
}

fn a_faint_dab_grows_on_another_piece() {
  points = List.filled_by(2 * 576, i => vec3(F64(i % 24), F64(i % 576 / 24), F64(10 * (i / 576))))
  first = meshes.triangles_of_sheet(24, 24)
  triangles = first + first.map(t => [t[0] + 576, t[1] + 576, t[2] + 576])
  var simulation = bumped(Surface.mesh(points, triangles), _ => false)
  confirm_spots(edit simulation, 8)
  confirm(simulation.amounts.u[576..].all(u => u.is_near(1.0, 1e-12)), "a level second sheet")
  dab(edit simulation, 876, 1e-6)
  confirm_spots(edit simulation, 16)
}

// Each of 64 rooms grows a spot, and they all have to be calm at the same look.
fn many_rooms_settle_together() {
  var rng = random.new(1)
  open = List.filled_by(104 * 104, i => F64(Int(i % 13 < 12 and i / 104 % 13 < 12)))
  v = List.filled_by(104 * 104, i => F64(Int(i % 13 < 6 and i / 104 % 13 < 5)) * rng.float() / 2.0)
  var simulation = Simulation.new(
    Surface.grid(104, 104),
    Substance { rate: :by_cell(open.map(x => 0.16 * x)), amounts: v.map(x => 1.0 - 2.0 * x) },
    Substance { rate: :by_cell(open.map(x => 0.08 * x)), amounts: v },
  )

  outcome = simulation.run(
    (_, a, b) => turing.gray_scott(a, b, feed: 0.03, kill: 0.062),
    Budget { steps: 20_000 },
    Reading { substance: :v },
  )

  confirm(outcome.ending == :settled and outcome.pattern.blobs.size == 64, "64 settled spots")
}

fn main() {
  dots_in_a_frame_are_spots()
  dots_in_a_dish_are_spots_and_rings_are_stripes()
  level_amounts_in_a_frame_are_uniform()
  a_faint_dab_grows_beyond_a_wall()
  a_faint_dab_grows_on_another_piece()
  many_rooms_settle_together()
}
