// What a run remembers of its past, and what a step, a look or a stroke does to that.
//
// It remembers four peaks of each substance. Each is the most that there has been since it last
// started again, and each answers its own question. stroke.Effect names the kinds of stroke.
//
// - `Watch.peaks`: is a change so small that the substance is at rest? There's one for each part,
//   shut cells included, and it's taken at each look. A dab or a rub in any cell starts it again in
//   every part, or it could make the stroke pass for rest. Rubbing a remnant doesn't, so a remnant
//   that was at rest stays so.
// - `Decline.peak`: has the substance faded away in the run? It's of the open cells, and is taken
//   at each step. A dab or a rub in those starts it again, or it could hide the stroke. Rubbing a
//   remnant doesn't, or that would turn the remnant into a pattern.
// - `Decline.peak_since_dab`: has the substance been rubbed out? It's taken in the same way, but
//   only a dab in an open cell starts it again.
// - `History.old_peaks`: is the clock's shortest step accurate enough, now that the amounts may be
//   growing from nothing? It's the highest that any watch's peak has been at a stroke on either
//   substance, and nothing starts it again.

import ./amounts { Amounts, Pair, Which, larger_of }
import ./fading { Decline }
import ./open_cells { OpenCells }
import ./settling { Settling, Snapshot }
import ./spreading { Spreading }
import ./stepper { Motion }
import ./stroke
import ./watch { Imbalance }

pub type History {
  pub readonly settling: Settling,
  declines: Pair<Decline>,
  // These are 0 until the first stroke.
  pub readonly old_peaks: Pair<F64> = Pair { u: 0.0, v: 0.0 },
  // The length of step that the last one called for, or none if the next is to be chosen afresh.
  pub readonly planned_step: F64? = none,
}

pub fn History.new(spreading: Pair<Spreading>, open: OpenCells, amounts: Amounts) -> History {
  claim result.settling.cell_count == amounts.u.size

  History {
    settling: Settling.new(spreading, amounts.u.size),
    declines: Pair { u: Decline.new(open, amounts.u), v: Decline.new(open, amounts.v) },
  }
}

// Returns the amount at or below which the substance has died out.
pub fn History.died_out_at(self, which: Which) -> F64 { @declines.of(which).died_out_at() }

// Takes in a step that ended at `time`, and the length that it calls for next.
pub fn History.follow_step(edit self, motion: Pair<Motion>, step: F64, time: F64, next: F64) {
  @declines.u.follow(motion.u, step, time)
  @declines.v.follow(motion.v, step, time)
  @planned_step = next
}

// A caller who goes on with another reaction shouldn't have to start from a tiny step.
pub fn History.follow_refusal(edit self) { @planned_step = none }

// Takes a look at the run, and returns true if it has settled.
pub fn History.look(
  edit self,
  now: Snapshot,
  reaction: pure fn(Int, F64, F64) -> (F64, F64),
  next_step: F64,
  allowed: Imbalance,
) -> Bool {
  require now.amounts.u.size == @settling.cell_count

  claim if result { @settling.is_calm(now, reaction, allowed) }

  if not @settling.look(now, reaction, next_step, allowed) { return false }

  // Whatever the last step showed, it may have been under another reaction.
  @declines.u.forget_fall()
  @declines.v.forget_fall()
  true
}

// Takes in a stroke that isn't all 0, with the substance's amounts before and after it.
pub fn History.follow_stroke(
  edit self,
  open: OpenCells,
  which: Which,
  numbers: [F64],
  before: [F64],
  after: [F64],
) {
  edit decline = if which == :u { @declines.u } else { @declines.v }

  // These two can differ, and are meant to. A run has to come to rest in every cell, even a shut
  // one, but what a stroke does in shut cells has no say in a reading.
  faded_at = decline.faded_at()
  anywhere = stroke.effect(numbers, _ => true, () => before.all(amount => amount <= faded_at))
  in_open_cells = if open.are_all {
    anywhere
  } else {
    stroke.effect(numbers, cell => open.has(cell), () => decline.level <= faded_at)
  }

  decline.follow_stroke(in_open_cells, open, after)
  @old_peaks = larger_of(@old_peaks, @settling.highest_peaks())
  @settling.follow_stroke(anywhere, which, after)
  @planned_step = none
}
