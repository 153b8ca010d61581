// Decides when one part of a surface has stopped changing.
//
// A small slope isn't enough, since a pattern starts as faint ripples that grow very slowly. What
// marks a finished pattern is balance: spreading and reaction are both at work, and they cancel.

import ./activity { Activity }
import ./amounts { Pair, Which }

// How far from canceling a settled substance's spreading and reaction may be, as a fraction of the
// spreading.
pub type Imbalance = F64 where 0.0 <= it < 1.0

// Ripples are faint if they're less than this fraction of the amount.
const faint = 0.01

// While it's in balance, a substance's mean and deviation may each change by this many times the
// allowed imbalance, as a fraction of the deviation.
const most_growth_per_imbalance = 5.0

// A change of less than this fraction of a substance's peak amount counts as none.
pub const negligible = 1e-12

// Rounding alone can leave a slope that's worth this fraction of the amount in each step.
const rounding_per_step = 64.0 * F64.epsilon()

// One part of the surface, and what earlier looks at it have seen.
pub type Watch {
  pub readonly cells: List<Size>,
  // The most that a look has seen of each substance. history.stet says which strokes restart these.
  pub readonly peaks: Pair<F64> = Pair { u: 0.0, v: 0.0 },
  balance: Balance? = none,
  origin: F64 = 0.0,
}

pub fn Watch.new(take cells: List<Size>) -> Watch { Watch { cells } }

// Forgets how much there has been of a substance, which now has these amounts on the whole surface.
pub fn Watch.restart_peak(edit self, which: Which, amounts: [F64]) {
  // Most surfaces are one part, and gathering its cells would double the cost of a stroke.
  peak = if @cells.size == amounts.size {
    amounts.max()
  } else {
    @cells.map(cell => amounts[cell]).max()
  }

  @peaks.set(which, peak else panic("a part has at least one cell"))
}

// Ends any spell of balance. The next is judged as if the run had begun at `origin`.
pub fn Watch.restart_balance(edit self, origin: F64) { (@balance, @origin) = (none, origin) }

// An unbroken spell of balance: when and how it began, and each substance's least slope in it.
data Balance { since: F64, start: Pair<Activity>, calmest: Pair<F64> }

// Each substance would stay as it is for this span of time, or else there's a pattern and the
// substance's spreading and reaction cancel.
pub spec fn is_calm(
  activity: Pair<Activity>,
  peaks: Pair<F64>,
  span: F64,
  steps: Size,
  allowed: F64,
) -> Bool {
  has_pattern = any each in [activity.u, activity.v] { each.unevenness > 0.01 * each.amount }
  every which in Which.all {
    each = activity.of(which)
    trace = 1e-12 + 64.0 * F64.epsilon() * F64(steps)
    (each.net * span <= peaks.of(which) * trace and each.gain * span <= each.amount * trace)
      or (has_pattern and each.net / each.spreading <= allowed)
  }
}

// Takes a look at the part, and returns true if it has settled. It looks at least `step` ahead.
pub fn Watch.look(
  edit self,
  activity: Pair<Activity>,
  time: F64,
  step: F64,
  steps: Size,
  allowed: Imbalance,
) -> Bool {
  claim if result { is_calm(activity, @peaks, max(time, step), steps, allowed) }

  @peaks = Pair { u: max(@peaks.u, activity.u.amount), v: max(@peaks.v, activity.v.amount) }

  // At the start no time has passed, so look as far ahead as the first step would go.
  moving = Which.all.filter(
    which => not is_at_rest(activity.of(which), @peaks.of(which), max(time, step), steps)
  )

  imbalance = moving.map(which => activity.of(which).imbalance()).max() else return true

  // Faint ripples that grow slowly enough are nearly balanced too, so they have to grow or fade.
  has_pattern = [activity.u, activity.v].any(
    each => each.spreading > 0.0 and each.unevenness > faint * each.amount
  )

  if not (has_pattern and imbalance <= allowed) {
    @balance = none
    return false
  }

  // One busy cell, such as a tap, makes every other slope seem small while the whole surface fills.
  if @balance is some(earlier)
      and moving.any(which => has_outgrown(activity.of(which), earlier.start.of(which), allowed)) {
    @balance = none
  }

  nets = Pair { u: activity.u.net, v: activity.v.net }
  spell = @balance else Balance { since: time, start: activity, calmest: nets }
  calmest = Pair { u: min(spell.calmest.u, nets.u), v: min(spell.calmest.v, nets.v) }
  @balance = Balance { ..spell, calmest }

  // A pattern can pause and then go on, as a stripe does that meets another and later buckles. So
  // the balance has to have held for half of the run, and not be slipping. Half of a short run
  // shows nothing, so it also has to have held for as long as spreading takes to act.
  spell.since - @origin <= (time - @origin) / 2.0 and moving.all(which => {
    each = activity.of(which)
    each.net <= calmest.of(which) and time - spell.since >= each.unevenness / each.spreading
  })
}

// Whether a substance passes for being at rest after a run of this `time`, though its slope would
// tell within `span`.
pub fn Watch.is_rest_doubtful(
  self,
  which: Which,
  activity: Activity,
  time: F64,
  steps: Size,
  span: F64,
) -> Bool {
  peak = @peaks.of(which)
  is_at_rest(activity, peak, time, steps) and activity.net * span > negligible * peak
}

// Whether there's more or less of the substance than there was, or more or less of a pattern.
fn has_outgrown(now: Activity, earlier: Activity, allowed: Imbalance) -> Bool {
  change = max((now.mean - earlier.mean).abs(), (now.deviation - earlier.deviation).abs())
  change > most_growth_per_imbalance * allowed * now.deviation
}

// Whether the substance would stay as it is if the run went on for as long again. This is how one
// settles that's uniform, has died out or doesn't spread.
fn is_at_rest(now: Activity, peak: F64, time: F64, steps: Size) -> Bool {
  trace = negligible + rounding_per_step * F64(steps)

  // A gain is compared with what there is now, since a remnant that grows can come all the way
  // back.
  if not (now.net * time <= peak * trace and now.gain * time <= now.amount * trace) { return false }

  // A remnant that's still falling may yet stop, and leave a pattern.
  now.net * time <= faint * now.amount or now.amount <= negligible * peak
}
