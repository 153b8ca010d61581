// Decides when a run has stopped changing.
//
// A small slope isn't enough, since a pattern starts as faint ripples that grow very slowly. What
// marks a finished pattern is balance: spreading and reaction are both at work, and they cancel.
//
// Each part of the surface is judged by itself, or a steep pattern in one would make any ripple in
// another seem calm.

import ./amounts { Amounts, Pair, Which }
import ./parts { Parts, covers }
import ./spreading { Spreading }

// How far from canceling a settled substance's spreading and reaction may be, as a fraction of the
// spreading.
pub type Imbalance = F64 where 0.0 <= it < 1.0

// Ripples are faint if they're less than this fraction of the amount.
const faint = 0.01

// While it's in balance, a substance's mean and deviation may each change by this many times the
// allowed imbalance, as a fraction of the deviation.
const most_growth_per_imbalance = 5.0

// A change of less than this fraction of a substance's peak amount counts as none.
pub const negligible = 1e-12

// Rounding alone can leave a slope that's worth this fraction of the amount in each step.
const rounding_per_step = 64.0 * F64.epsilon()

// A nudge is this fraction of a substance's peak, which is well above what passes for rest.
const nudge = 1e-9

// Near a state of rest, a nudge makes the slope at least this many times steeper.
const least_steepening = 10.0

// What a substance is doing in one part at one moment.
pub data Activity {
  // The cells' mean amount, and their mean distance from it. A pattern that only slides keeps both.
  mean: F64 = 0.0,
  deviation: F64 = 0.0,
  // Each of the rest is the largest over all the cells, or NaN if one of them is.
  amount: F64 = 0.0,
  // How far the amount is from the first cell's.
  unevenness: F64 = 0.0,
  // The slope from spreading alone.
  spreading: F64 = 0.0,
  // The slope from spreading and reaction together.
  net: F64 = 0.0,
  // The same, in the cells where it's upward.
  gain: F64 = 0.0,
}

// The activity doesn't make these cells seem calmer than they are. No change is overlooked, and
// their amount, spreading and unevenness aren't overstated.
pub spec fn describes(
  activity: Pair<Activity>,
  spreading: Pair<Spreading>,
  reaction: pure fn(Int, F64, F64) -> (F64, F64),
  amounts: Amounts,
  cells: [Size],
) -> Bool {
  amounts.u.size == amounts.v.size
    and (every cell in cells { cell < amounts.u.size })
    and (every cell in cells {
      (u, v) = (amounts.u[cell], amounts.v[cell])
      activity.u.covers(u, spreading.u.slope_at(amounts.u, cell) + reaction(cell, u, v).0)
        and activity.v.covers(v, spreading.v.slope_at(amounts.v, cell) + reaction(cell, u, v).1)
    })
    and activity.u.is_found_in(amounts.u, spreading.u, cells)
    and activity.v.is_found_in(amounts.v, spreading.v, cells)
}

spec fn Activity.covers(self, amount: F64, slope: F64) -> Bool {
  (amount <= @amount or @amount.is_nan())
    and (slope.abs() <= @net or @net.is_nan())
    and (slope <= @gain or @gain.is_nan())
}

spec fn Activity.is_found_in(self, amounts: [F64], spreading: Spreading, cells: [Size]) -> Bool {
  (every cell in cells { cell < amounts.size })
    and (identical(@spreading, 0.0)
      or @spreading.is_nan()
      or any cell in cells { spreading.slope_at(amounts, cell).abs() == @spreading })
    and (not (@amount > 0.0) or any cell in cells { amounts[cell] == @amount })
    and (not (@unevenness > 0.0)
      or any cell in cells { (amounts[cell] - amounts[cells[0]]).abs() == @unevenness })
}

// Returns the activity in each part.
pub fn measure(
  spreading: Pair<Spreading>,
  reaction: pure fn(Int, F64, F64) -> (F64, F64),
  amounts: Amounts,
  parts: Parts,
) -> List<Pair<Activity>> {
  require amounts.u.size == amounts.v.size
  proved require covers(parts, amounts.u.size)

  claim result.size == parts.size
  claim every part, cells in parts { describes(result[part], spreading, reaction, amounts, cells) }

  var u_slopes = List.filled(amounts.u.size, 0.0), v_slopes = List.filled(amounts.v.size, 0.0)
  spreading.u.write_slopes(amounts.u, 0, edit u_slopes)
  spreading.v.write_slopes(amounts.v, 0, edit v_slopes)

  var activities = List<Pair<Activity>>()
  for done, cells in parts {
    invariant activities.size == done
    invariant every part, activity in activities {
      describes(activity, spreading, reaction, amounts, parts[part])
    }

    var u = Activity.of_levels(amounts.u, cells), v = Activity.of_levels(amounts.v, cells)
    (first_u, first_v) = (amounts.u[cells[0]], amounts.v[cells[0]])
    for at, cell in cells {
      invariant every seen in cells[..at] {
        (a, b) = (amounts.u[seen], amounts.v[seen])
        u.covers(a, spreading.u.slope_at(amounts.u, seen) + reaction(seen, a, b).0)
          and v.covers(b, spreading.v.slope_at(amounts.v, seen) + reaction(seen, a, b).1)
      }

      invariant u.is_found_in(amounts.u, spreading.u, cells)
        and v.is_found_in(amounts.v, spreading.v, cells)

      (u_reaction, v_reaction) = reaction(cell, amounts.u[cell], amounts.v[cell])
      u.include(amounts.u[cell], first_u, u_slopes[cell], u_reaction)
      v.include(amounts.v[cell], first_v, v_slopes[cell], v_reaction)
    }

    activities.push(Pair { u, v })
  }

  activities
}

fn Activity.of_levels(amounts: [F64], cells: [Size]) -> Activity {
  claim identical(result, Activity { mean: result.mean, deviation: result.deviation })

  // Each amount is scaled first, since their plain sum could overflow.
  share = 1.0 / F64(cells.size)
  mean = cells.sum(cell => amounts[cell] * share)
  Activity { mean, deviation: cells.sum(cell => (amounts[cell] - mean).abs() * share) }
}

fn Activity.include(edit self, amount: F64, first: F64, spreading: F64, reaction: F64) {
  @amount = max(@amount, amount)
  @unevenness = max(@unevenness, (amount - first).abs())
  @spreading = max(@spreading, spreading.abs())
  @net = max(@net, (spreading + reaction).abs())
  @gain = max(@gain, spreading + reaction)
}

// Remembers what earlier looks at one part have seen.
pub type Watch {
  // The most that there has been of each substance, since it was last painted.
  pub readonly peaks: Pair<F64> = Pair { u: 0.0, v: 0.0 },
  balance: Balance? = none,
  origin: F64 = 0.0,
}

pub fn Watch.new() -> Watch { Watch {} }

// Forgets how much there has been of a substance, which now has these amounts in the part's cells.
pub fn Watch.restart_peak(edit self, which: Which, amounts: [F64], cells: [Size]) {
  // Most surfaces are one part, and gathering its cells would double the cost of a stroke.
  peak = if cells.size == amounts.size {
    amounts.max()
  } else {
    cells.map(cell => amounts[cell]).max()
  }

  @peaks.set(which, peak else panic("a part has at least one cell"))
}

// Ends any spell of balance. The next is judged as if the run had begun at `origin`.
pub fn Watch.restart_balance(edit self, origin: F64) { (@balance, @origin) = (none, origin) }

// An unbroken spell of balance: when and how it began, and each substance's least slope in it.
data Balance { since: F64, start: Pair<Activity>, calmest: Pair<F64> }

// Each substance would stay as it is for this span of time, or else there's a pattern and the
// substance's spreading and reaction cancel.
pub spec fn is_calm(
  activity: Pair<Activity>,
  peaks: Pair<F64>,
  span: F64,
  steps: Size,
  allowed: F64,
) -> Bool {
  has_pattern = any each in [activity.u, activity.v] { each.unevenness > 0.01 * each.amount }
  every which in Which.all {
    each = activity.of(which)
    trace = 1e-12 + 64.0 * F64.epsilon() * F64(steps)
    (each.net * span <= peaks.of(which) * trace and each.gain * span <= each.amount * trace)
      or (has_pattern and each.net / each.spreading <= allowed)
  }
}

// Takes a look at the part, and returns true if it has settled. It looks at least `step` ahead.
pub fn Watch.look(
  edit self,
  activity: Pair<Activity>,
  time: F64,
  step: F64,
  steps: Size,
  allowed: Imbalance,
) -> Bool {
  claim if result { is_calm(activity, @peaks, max(time, step), steps, allowed) }

  @peaks = Pair { u: max(@peaks.u, activity.u.amount), v: max(@peaks.v, activity.v.amount) }

  // At the start no time has passed, so look as far ahead as the first step would go.
  moving = Which.all.filter(
    which => not activity.of(which).is_at_rest(@peaks.of(which), max(time, step), steps)
  )

  imbalance = moving.map(which => activity.of(which).imbalance()).max() else return true

  // Faint ripples that grow slowly enough are nearly balanced too, so they have to grow or fade.
  has_pattern = [activity.u, activity.v].any(
    each => each.spreading > 0.0 and each.unevenness > faint * each.amount
  )

  if not (has_pattern and imbalance <= allowed) {
    @balance = none
    return false
  }

  // One busy cell, such as a tap, makes every other slope seem small while the whole surface fills.
  if @balance is some(earlier)
      and moving.any(which => activity.of(which).has_outgrown(earlier.start.of(which), allowed)) {
    @balance = none
  }

  nets = Pair { u: activity.u.net, v: activity.v.net }
  spell = @balance else Balance { since: time, start: activity, calmest: nets }
  calmest = Pair { u: min(spell.calmest.u, nets.u), v: min(spell.calmest.v, nets.v) }
  @balance = Balance { ..spell, calmest }

  // A pattern can pause and then go on, as a stripe does that meets another and later buckles. So
  // the balance has to have held for half of the run, and not be slipping. Half of a short run
  // shows nothing, so it also has to have held for as long as spreading takes to act.
  spell.since - @origin <= (time - @origin) / 2.0 and moving.all(which => {
    each = activity.of(which)
    each.net <= calmest.of(which) and time - spell.since >= each.unevenness / each.spreading
  })
}

// Whether a substance only seems to be at rest because the run is so short, as it is when a switch
// or a very fast reaction makes the steps tiny. Its slope would tell within `span`, and is much the
// same if the amounts are nudged, so it's neither rounding nor the last of a fall to rest.
pub fn is_too_soon(
  parts: Parts,
  watches: [Watch],
  activities: [Pair<Activity>],
  amounts: Amounts,
  time: F64,
  steps: Size,
  span: F64,
  activities_at: fn(Amounts) -> List<Pair<Activity>>,
) -> Bool {
  var doubtful = List<(Size, Which)>()
  for part, watch in watches {
    for which in Which.all {
      (each, peak) = (activities[part].of(which), watch.peaks.of(which))
      if each.is_at_rest(peak, time, steps) and each.net * span > negligible * peak {
        doubtful.push((part, which))
      }
    }
  }

  for (way, nudged_one) in [(1.0, Which.u), (-1.0, :u), (1.0, :v), (-1.0, :v)] {
    if doubtful.is_empty() { break }
    near = activities_at(nudged(amounts, nudged_one, way, parts, watches))
    doubtful.retain(((part, which)) => {
      near[part].of(which).net < least_steepening * activities[part].of(which).net
    })
  }

  not doubtful.is_empty()
}

// Nudges one substance up or down in every part at once, by that part's own peak.
fn nudged(amounts: Amounts, which: Which, way: F64, parts: Parts, watches: [Watch]) -> Amounts {
  var near = copy amounts
  edit moved = if which == :u { near.u } else { near.v }
  for part, cells in parts {
    shift = nudge * way * watches[part].peaks.of(which)

    // A reaction is only ever given valid amounts.
    for cell in cells {
      moved[cell] = (moved[cell] + shift).clamp(0.0, F64.max_value())
    }
  }

  near
}

fn Activity.imbalance(self) -> F64 { @net / @spreading }

// Whether there's more or less of the substance than there was, or more or less of a pattern.
fn Activity.has_outgrown(self, earlier: Activity, allowed: Imbalance) -> Bool {
  change = max((@mean - earlier.mean).abs(), (@deviation - earlier.deviation).abs())
  change > most_growth_per_imbalance * allowed * @deviation
}

// Whether the substance would stay as it is if the run went on for as long again. This is how one
// settles that's uniform, has died out or doesn't spread.
fn Activity.is_at_rest(self, peak: F64, time: F64, steps: Size) -> Bool {
  trace = negligible + rounding_per_step * F64(steps)

  // A gain is compared with what there is now, since a remnant that grows can come all the way
  // back.
  if not (@net * time <= peak * trace and @gain * time <= @amount * trace) { return false }

  // A remnant that's still falling may yet stop, and leave a pattern.
  @net * time <= faint * @amount or @amount <= negligible * peak
}
