// Decides when a run has stopped changing.
//
// Each part of the surface is judged by itself, or a steep pattern in one would make any ripple in
// another seem calm.

import ./activity { Activity }
import ./amounts { Amounts, Pair, Which }
import ./parts { Parts }
import ./watch { Watch, is_at_rest, negligible }

// A nudge is this fraction of a substance's peak, which is well above what passes for rest.
const nudge = 1e-9

// Near a state of rest, a nudge makes the slope at least this many times steeper.
const least_steepening = 10.0

// Whether a substance only seems to be at rest because the run is so short, as it is when a switch
// or a very fast reaction makes the steps tiny. Its slope would tell within `span`, and is much the
// same if the amounts are nudged, so it's neither rounding nor the last of a fall to rest.
pub fn is_too_soon(
  parts: Parts,
  watches: [Watch],
  activities: [Pair<Activity>],
  amounts: Amounts,
  time: F64,
  steps: Size,
  span: F64,
  activities_at: fn(Amounts) -> List<Pair<Activity>>,
) -> Bool {
  var doubtful = List<(Size, Which)>()
  for part, watch in watches {
    for which in Which.all {
      (each, peak) = (activities[part].of(which), watch.peaks.of(which))
      if is_at_rest(each, peak, time, steps) and each.net * span > negligible * peak {
        doubtful.push((part, which))
      }
    }
  }

  for (way, nudged_one) in [(1.0, Which.u), (-1.0, :u), (1.0, :v), (-1.0, :v)] {
    if doubtful.is_empty() { break }
    near = activities_at(nudged(amounts, nudged_one, way, parts, watches))
    doubtful.retain(((part, which)) => {
      near[part].of(which).net < least_steepening * activities[part].of(which).net
    })
  }

  not doubtful.is_empty()
}

// Nudges one substance up or down in every part at once, by that part's own peak.
fn nudged(amounts: Amounts, which: Which, way: F64, parts: Parts, watches: [Watch]) -> Amounts {
  var near = copy amounts
  edit moved = if which == :u { near.u } else { near.v }
  for part, cells in parts {
    shift = nudge * way * watches[part].peaks.of(which)

    // A reaction is only ever given valid amounts.
    for cell in cells {
      moved[cell] = (moved[cell] + shift).clamp(0.0, F64.max_value())
    }
  }

  near
}
