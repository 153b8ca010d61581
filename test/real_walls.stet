// Patterns that are grown among walls, at their real size.

import turing { Budget, Label, Reading, Simulation, Substance, Surface, Which }

type Wrong { what: Text }

Wrong is Shown {
  fn text(self) -> Text { "expected {@what}" }
}

fn confirm(holds: Bool, what: Str) {
  if not holds { fail Wrong { what } }
}

fn is_in_frame(x: Int, y: Int) -> Bool { x % 63 == 0 or y % 63 == 0 }
fn is_outside_dish(x: Int, y: Int) -> Bool { (F64(x) - 31.5).hypot(F64(y) - 31.5) > 28.0 }

// Returns a grid of 64 by 64, with a patch of v from column `left` to just before `right`.
fn patch_among(is_shut: fn(Int, Int) -> Bool, left: Int = 26, right: Int = 34) -> Simulation {
  open = List.filled_by(64 * 64, i => F64(Int(not is_shut(i % 64, i / 64))))
  v = List.filled_by(64 * 64, i => 0.25 * F64(Int(left <= i % 64 < right and 24 <= i / 64 < 32)))
  Simulation.new(
    Surface.grid(64, 64),
    Substance { rate: :by_cell(open.map(x => 0.16 * x)), amounts: v.map(x => 1.0 - 2.0 * x) },
    Substance { rate: :by_cell(open.map(x => 0.08 * x)), amounts: v },
  )
}

fn confirm_label(simulation: Simulation, label: Label, place: Str) {
  for substance in Which.all {
    found = simulation.pattern(Reading { substance }).label
    confirm(found == label, "{substance} to be {label} {place}, and not {found}")
  }
}

fn dots_in_a_frame_are_spots() {
  var simulation = patch_among(is_in_frame)
  outcome = simulation.run((_, u, v) => turing.gray_scott(u, v, feed: 0.039, kill: 0.058))
  confirm(outcome.ending == :settled, "the dots in a frame to settle")
  confirm_label(simulation, :spots, "in a frame")
  confirm(outcome.pattern.threshold.is_near(0.534, 0.001), "a threshold of 0.534")
}

fn dots_in_a_dish_are_spots_and_rings_are_stripes() {
  for (feed, kill, label) in [(0.039, 0.058, Label.spots), (0.029, 0.057, :stripes)] {
    var simulation = patch_among(is_outside_dish)
    _ = simulation.advance((_, u, v) => turing.gray_scott(u, v, feed, kill))
    confirm_label(simulation, label, "in a dish")
  }
}

fn level_amounts_in_a_frame_are_uniform() {
  var simulation = patch_among(is_in_frame, 20, 44)
  _ = simulation.advance((_, u, v) => turing.gray_scott(u, v, feed: 0.046, kill: 0.059))
  confirm(simulation.amounts.u[65].is_near(0.398, 0.001), "u to end at 0.398")
  confirm_label(simulation, :uniform, "when it's level")
  for substance in Which.all {
    confirm(simulation.pattern(Reading { substance }).blobs.is_empty(), "no blobs of {substance}")
  }

  frame = simulation.pattern(Reading { threshold: 0.9 })
  confirm(frame.label == :uniform, "a threshold that only walls cross to give uniform")
  confirm(frame.blobs.map(blob => blob.cells.size) == [252], "the frame to be one blob")
}

fn main() {
  dots_in_a_frame_are_spots()
  dots_in_a_dish_are_spots_and_rings_are_stripes()
  level_amounts_in_a_frame_are_uniform()
}
