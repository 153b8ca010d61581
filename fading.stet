// Decides when a substance has died out. What's left of it then may be very uneven, but isn't a
// pattern. Only the open cells count.

import ./open_cells { OpenCells }
import ./pace { instant }
import ./stepper { Motion }
import ./stroke { Effect }
import ./watch { negligible }

// A substance that's fading has died out at this fraction of its peak.
const remnant = 1e-6

// It's fading if it would lose this fraction of itself by going on at its pace for as long again.
const least_loss = 0.25

// Follows a substance's largest amount from step to step.
pub type Decline {
  pub readonly level: F64,
  // Two highest levels. history.stet says what each is for, and which strokes start it again.
  peak: F64,
  peak_since_dab: F64,
  is_fading: Bool = false,
  // The lowest level at which a remnant has stopped falling.
  trough: F64 = F64.infinity(),
}

pub fn Decline.new(open: OpenCells, amounts: [F64]) -> Decline {
  level = open.largest(amounts)
  Decline { level, peak: level, peak_since_dab: level }
}

// Takes in a step that ended at `time`.
pub fn Decline.follow(edit self, motion: Motion, step: F64, time: F64) {
  loss = @level - motion.open_after
  @level = motion.open_after
  (@peak, @peak_since_dab) = (max(@peak, @level), max(@peak_since_dab, @level))

  // The last step of a budget can be too short to show anything.
  if loss == 0.0 and step <= instant * time { return }

  if @level > remnant * @peak {
    @trough = F64.infinity()
  } else if loss <= 0.0 {
    @trough = min(@trough, @level)
  }

  // A pattern that throbs or slides keeps falling too, but only as far as it has before.
  @is_fading = loss * (time / step) > least_loss * @level and @level < @trough / 2.0
}

// Takes in what a stroke did in the open cells, and the amounts that it left.
pub fn Decline.follow_stroke(edit self, effect: Effect, open: OpenCells, painted: [F64]) {
  match effect {
    :miss => {}
    :dab => self = Decline.new(open, painted)
    :rub => self = Decline { ..Decline.new(open, painted), peak_since_dab: @peak_since_dab }
    :rub_of_remnant => @level = open.largest(painted)
  }
}

pub fn Decline.forget_fall(edit self) { (@is_fading, @trough) = (false, F64.infinity()) }

// Returns the amount at or below which the substance has died out, by fading or by rubbing. Nothing
// can tell the rounding that an eraser leaves from a real amount so small.
pub fn Decline.died_out_at(self) -> F64 { max(@faded_at(), negligible * @peak_since_dab) }

// Returns the amount at or below which it has faded away in the run. A run doesn't follow a
// negligible one to its end, so it can't tell whether that's steady.
pub fn Decline.faded_at(self) -> F64 {
  @peak * if @is_fading { remnant } else { negligible }
}
