// Decides when a substance has died out. What's left of it then may be very uneven, but isn't a
// pattern.

import ./pace { instant }
import ./settling { negligible }
import ./stepper { Motion }

// A substance that's fading has died out at this fraction of its peak.
const remnant = 1e-6

// It's fading if it would lose this fraction of itself by going on at its pace for as long again.
const least_loss = 0.25

// Follows a substance's largest amount from step to step.
pub type Decline {
  is_fading: Bool = false,
  // The lowest level at which a remnant has stopped falling.
  trough: F64 = F64.infinity(),
}

pub fn Decline.new() -> Decline { Decline {} }

// Takes in a step that ended at `time`.
pub fn Decline.follow(edit self, motion: Motion, step: F64, time: F64, peak: F64) {
  loss = motion.before - motion.after

  // The last step of a budget can be too short to show anything.
  if loss == 0.0 and step <= instant * time { return }

  if motion.after > remnant * peak {
    @trough = F64.infinity()
  } else if loss <= 0.0 {
    @trough = min(@trough, motion.after)
  }

  // A pattern that throbs or slides keeps falling too, but only as far as it has before.
  @is_fading = loss * (time / step) > least_loss * motion.after and motion.after < @trough / 2.0
}

// Returns the amount at or below which the substance has died out. A run doesn't follow a
// negligible one to its end, so it can't tell whether that's steady.
pub fn Decline.died_out_at(self, peak: F64) -> F64 {
  peak * if @is_fading { remnant } else { negligible }
}
