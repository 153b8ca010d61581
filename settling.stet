// Decides when a run has stopped changing.
//
// Each part of the surface is judged by itself, or a steep pattern in one would make any ripple in
// another seem calm.

import ./activity { Activity, Slopes, describes }
import ./amounts { Amounts, Pair, Which, larger_of }
import ./parts
import ./spreading { Spreading }
import ./stroke { Effect }
import ./watch { Imbalance, Watch, is_calm }

// A nudge is this fraction of a substance's peak, which is well above what passes for rest.
const nudge = 1e-9

// Near a state of rest, a nudge makes the slope at least this many times steeper.
const least_steepening = 10.0

// A run as it is at one look.
pub data Snapshot { spreading: read Pair<Spreading>, amounts: read Amounts, time: F64, steps: Size }

// There's a watch on each part.
pub type Settling {
  pub readonly cell_count: Size,
  watches: List<Watch>,
  // When the run last settled, or 0 if it never has.
  settled_at: F64 = 0.0,
}
  claim every cell in 0..@cell_count {
    any watch in @watches { watch.cells.has(cell) }
  }
  claim every watch in @watches {
    watch.cells.size > 0 and every cell in watch.cells { cell < @cell_count }
  }

// In each part, the amounts that there are now are in balance, or would stay as they are for as
// long again.
pub spec fn Settling.is_calm(
  self,
  now: Snapshot,
  reaction: pure fn(Int, F64, F64) -> (F64, F64),
  allowed: Imbalance,
) -> Bool {
  any activities: List<Pair<Activity>> {
    activities.size == @watches.size and any span: F64 {
      not (span < now.time) and every part, watch in @watches {
        describes(activities[part], now.spreading, reaction, now.amounts, watch.cells)
          and is_calm(activities[part], watch.peaks, span, now.steps, allowed)
      }
    }
  }
}

pub fn Settling.new(spreading: Pair<Spreading>, cell_count: Size) -> Settling {
  claim result.cell_count == cell_count

  var watches = List<Watch>()
  for cells in take parts.find(spreading, cell_count) { watches.push(Watch.new(cells)) }
  Settling { cell_count, watches }
}

// Returns the activity in each part.
pub fn Settling.measure(
  self,
  spreading: Pair<Spreading>,
  reaction: pure fn(Int, F64, F64) -> (F64, F64),
  amounts: Amounts,
) -> List<Pair<Activity>> {
  require amounts.u.size == @cell_count

  claim result.size == @watches.size
  claim every part, watch in @watches {
    describes(result[part], spreading, reaction, amounts, watch.cells)
  }

  slopes = Slopes.new(spreading, amounts)
  @watches.map(watch => slopes.measure(reaction, watch.cells))
}

// A substance that may only seem to be at rest in a part, and its net slope there.
data Doubt { part: Size, which: Which, net: F64 }

// Takes a look at every part, and returns true if both substances have settled in them all.
pub fn Settling.look(
  edit self,
  now: Snapshot,
  reaction: pure fn(Int, F64, F64) -> (F64, F64),
  next_step: F64,
  allowed: Imbalance,
) -> Bool {
  require now.amounts.u.size == @cell_count

  claim if result { @is_calm(now, reaction, allowed) }

  // A few tiny cells can make the steps so short that nothing seems to move.
  stiffness = max(now.spreading.u.stiffness, now.spreading.v.stiffness)
  step = next_step * stiffness
  longest_step = min(now.spreading.u.longest_step, now.spreading.v.longest_step) * stiffness

  // Measuring the parts in a loop of their own lets the compiler do several at once.
  activities = @measure(now.spreading, reaction, now.amounts)
  var are_all_calm = true, doubts = List<Doubt>()
  for part, edit watch in @watches {
    invariant if are_all_calm {
      every done in 0..part {
        is_calm(activities[done], @watches[done].peaks, max(now.time, step), now.steps, allowed)
      }
    }

    activity = activities[part]
    if not watch.look(activity, now.time, step, now.steps, allowed) { are_all_calm = false }
    if not are_all_calm { continue }

    for which in Which.all {
      if watch.is_rest_doubtful(which, activity.of(which), now.time, now.steps, longest_step) {
        doubts.push(Doubt { part, which, net: activity.of(which).net })
      }
    }
  }

  if not are_all_calm or @is_too_soon(now, reaction, doubts) { return false }
  @settled_at = now.time
  true
}

// Whether a substance only seems to be at rest because the run is so short, as it is when a switch
// or a very fast reaction makes the steps tiny. Its slope is then much the same if the amounts are
// nudged, so it's neither rounding nor the last of a fall to rest.
fn Settling.is_too_soon(
  self,
  now: Snapshot,
  reaction: pure fn(Int, F64, F64) -> (F64, F64),
  take doubts: List<Doubt>,
) -> Bool {
  for (way, which) in [(1.0, Which.u), (-1.0, :u), (1.0, :v), (-1.0, :v)] {
    if doubts.is_empty() { break }
    near = @measure(now.spreading, reaction, @nudged(now.amounts, which, way))
    doubts.retain(doubt => near[doubt.part].of(doubt.which).net < least_steepening * doubt.net)
  }

  not doubts.is_empty()
}

// Nudges one substance up or down in every part at once, by that part's own peak.
fn Settling.nudged(self, amounts: Amounts, which: Which, way: F64) -> Amounts {
  var near = copy amounts
  edit moved = if which == :u { near.u } else { near.v }
  for watch in @watches {
    shift = nudge * way * watch.peaks.of(which)

    // A reaction is only ever given valid amounts.
    for cell in watch.cells {
      moved[cell] = (moved[cell] + shift).clamp(0.0, F64.max_value())
    }
  }

  near
}

// Returns each substance's highest peak in any part.
pub fn Settling.highest_peaks(self) -> Pair<F64> {
  var highest = Pair { u: 0.0, v: 0.0 }
  for watch in @watches { highest = larger_of(highest, watch.peaks) }
  highest
}

// Takes in what a stroke did to a substance on the whole surface, and the amounts that it left.
pub fn Settling.follow_stroke(edit self, effect: Effect, which: Which, painted: [F64]) {
  for edit watch in @watches {
    if effect is :dab | :rub { watch.restart_peak(which, painted) }

    // Counting from the run's start, each healing would take as long as all before it. Counting
    // from the stroke, a pattern that had only paused could pass for settled.
    watch.restart_balance(origin: @settled_at)
  }
}
