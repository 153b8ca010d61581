// Decides whether to accept a time step, and chooses the length of the next from what it did. Every
// rule here compares like with like, so none depends on the caller's units.

import ./activity { Activity }
import ./amounts { Pair, Which }
import ./stepper { Motion, rounding }

// A step's estimated error may be this fraction of a substance's largest amount.
pub type Accuracy = F64 where 1e-10 <= it <= 1.0

const most_growth = 1.25
const most_shrinking = 0.5

// Steps aim at this fraction of the length that the accuracy allows, so that few are retried.
const accuracy_margin = 0.9

// Bend over change is the step's length times the rate of whatever moves most, and Heun's method is
// only stable while that's under 2. Going by accuracy alone, steps would hover at that limit, and
// keep up a jitter that never settles.
const most_bend_per_change = 0.5

// A substance that starts from nothing has no amount to measure its error against, so it borrows
// this fraction of the other's.
const borrowed_scale = 1e-9

// A step that's this fraction of the run so far is as good as an instant.
pub const instant = 1e-9

// A substance that starts from nothing has no pace to judge an instant by, so it takes one that's
// short in any units.
const first_instant = 1e-50

// Returns a first guess: the time in which either substance could change by the accuracy.
pub fn first_step(activities: [Pair<Activity>], accuracy: Accuracy) -> F64 {
  guesses = Which.all.map(which => {
    var amount = 0.0, net = 0.0
    for each in activities {
      (amount, net) = (max(amount, each.of(which).amount), max(net, each.of(which).net))
    }

    accuracy * amount / net
  })

  guesses.filter(step => step > 0.0 and step.is_finite()).min() else 1.0
}

// A step that has been tried, and left valid amounts.
pub data Trial {
  motion: Pair<Motion>,
  step: F64,
  // When it starts, and when it would have ended if it had never been halved.
  time: F64,
  planned_end: F64,
}

// A step is accepted if it's accurate. So is one that isn't, in the three cases where halving it
// again couldn't help. `rounding_jumps` takes a pass over the cells, so it's asked last.
pub fn accepts(
  trial: Trial,
  accuracy: Accuracy,
  old_peaks: Pair<F64>,
  rounding_jumps: fn() -> Pair<F64>,
) -> Bool {
  is_accurate(trial.motion, accuracy)
    or is_switch(trial.motion, trial.step, trial.planned_end, accuracy)
    or is_shortest_and_accurate_beside(trial, old_peaks, accuracy)
    or is_accurate_but_for(trial, rounding_jumps(), accuracy)
}

fn is_accurate(motion: Pair<Motion>, accuracy: Accuracy) -> Bool { error(motion) <= accuracy }

// Whether the step is only inaccurate because a reaction switched on during it. If there was next
// to none of the substance, that's so for any step across the switch, so a very short one has to
// do.
fn is_switch(motion: Pair<Motion>, step: F64, planned_end: F64, accuracy: Accuracy) -> Bool {
  were_still = [motion.u, motion.v].all(
    each => each.change <= accuracy * each.before
      or (each.before == 0.0 and step <= first_instant * planned_end)
  )

  were_still and step <= instant * planned_end
}

// Whether the step is as short as the clock can count, and is accurate beside these peaks. Amounts
// that grow from nothing may call for far shorter ones, which only a new clock could take.
fn is_shortest_and_accurate_beside(trial: Trial, peaks: Pair<F64>, accuracy: Accuracy) -> Bool {
  u = Motion { ..trial.motion.u, before: max(trial.motion.u.before, peaks.u) }
  v = Motion { ..trial.motion.v, before: max(trial.motion.v.before, peaks.v) }
  trial.step <= trial.time * F64.epsilon() and is_accurate(Pair { u, v }, accuracy)
}

// Whether the step is accurate but for these jumps in the reaction's slopes, which came from
// amounts that moved by no more than rounding. That's a switch which no shorter step could cross,
// since it would leave them unmoved.
fn is_accurate_but_for(trial: Trial, jumps: Pair<F64>, accuracy: Accuracy) -> Bool {
  u = Motion { ..trial.motion.u, bend: trial.motion.u.bend - trial.step * jumps.u }
  v = Motion { ..trial.motion.v, bend: trial.motion.v.bend - trial.step * jumps.v }
  is_accurate(Pair { u, v }, accuracy)
}

// Returns the step to try next, after one of length `taken` succeeded. That's less than `planned`
// if a budget of time cut it short, which is no reason to slow down.
pub fn next_step(planned: F64, taken: F64, motion: Pair<Motion>, accuracy: Accuracy) -> F64 {
  var factor = min(most_growth, accuracy_margin * (accuracy / error(motion)).sqrt())
  bend = relative(motion, each => each.bend)
  if bend > rounding {
    factor = min(factor, most_bend_per_change * relative(motion, each => each.change) / bend)
  }

  if factor >= 1.0 { max(planned, taken * factor) } else { taken * max(factor, most_shrinking) }
}

// Returns how far the step ended from where Euler's method would have.
fn error(motion: Pair<Motion>) -> F64 { 0.5 * relative(motion, each => each.bend) }

// Returns the larger of the two substances' measures, each as a fraction of its amount.
fn relative(motion: Pair<Motion>, measure: fn(Motion) -> F64) -> F64 {
  max(measure(motion.u) / scale(motion.u, motion.v), measure(motion.v) / scale(motion.v, motion.u))
}

fn scale(own: Motion, other: Motion) -> F64 {
  least = if own.before > 0.0 { own.before } else { borrowed_scale * other.after }
  max(max(least, own.after), F64.smallest_normal())
}
