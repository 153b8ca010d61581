// Runs two substances forward in time.

import ./amounts { Amounts, Pair, Which, all_valid }
import ./fading { Decline }
import ./open_cells { OpenCells }
import ./pace { Accuracy }
import ./parts { Parts }
import ./pattern { Pattern, Reading }
import ./problem { Problem }
import ./settling { Activity, Imbalance, Watch }
import ./spreading { Spreading }
import ./stepper { Refusal, Stepper }
import ./stroke
import ./substance { Substance }
import ./surface { Surface }

// Looking costs nearly as much as a step does.
const steps_between_looks = 16

// A step is refused once it has been halved this often, or is too short to move the clock.
const most_halvings = 200

pub data Tolerances { accuracy: Accuracy = 1e-3, imbalance: Imbalance = 1e-2 }

pub type Timespan = F64 where 0.0 <= it <= F64.max_value()

// How much further one call may go. A step that's retried counts once.
pub data Budget { steps: Size = 100_000, time: Timespan = F64.max_value() }

pub type Ending = settled | out_of_steps | out_of_time

pub data Outcome { ending: Ending, amounts: Amounts, pattern: Pattern }

pub type Simulation {
  pub readonly surface: Surface,
  pub readonly amounts: Amounts,
  pub readonly time: F64 = 0.0,
  pub readonly steps: Size = 0,
  // How often a step was tried again at half its length.
  pub readonly retries: Size = 0,
  spreading: Pair<Spreading>,
  open: OpenCells,
  tolerances: Tolerances,
  parts: Parts,
  // There's one for each part.
  watches: List<Watch>,
  declines: Pair<Decline>,
  planned_step: F64? = none,
  // When the run last settled, or 0 if it never has.
  settled_at: F64 = 0.0,
  // The highest peaks from before the last stroke, or 0 if there has been none.
  old_peaks: Pair<F64> = Pair { u: 0.0, v: 0.0 },
}
  claim all_valid(@amounts.u) and all_valid(@amounts.v)
  claim @amounts.u.size == @surface.areas.size and @amounts.v.size == @surface.areas.size
  claim 0.0 <= @time <= F64.max_value()
  claim @spreading.u.has_areas_of(@surface) and @spreading.v.has_areas_of(@surface)
  claim parts.covers(@parts, @surface.areas.size) and @watches.size == @parts.size

// A call went no further than its budget, and changed nothing unless it took a step.
pub spec fn Simulation.kept_to(self, budget: Budget, start: Simulation) -> Bool {
  start.steps <= @steps <= start.steps + budget.steps
    and start.time <= @time <= start.time + budget.time
    and (@steps > start.steps or (identical(@amounts, start.amounts) and @time == start.time))
    and identical(@surface, start.surface)
    and identical(@spreading, start.spreading)
    and identical(@tolerances, start.tolerances)
}

// The amounts and the time before and after each of a call's steps.
spec data Trail { stages: List<Stage> }
spec data Stage { amounts: Amounts, time: F64 }

spec fn Simulation.stage(self) -> Stage { Stage { amounts: @amounts, time: @time } }

// The amounts and the time came from the start's by a chain of steps, one for each that was
// counted, and by nothing else.
pub spec fn Simulation.came_by_steps(
  self,
  reaction: pure fn(Int, F64, F64) -> (F64, F64),
  budget: Budget,
  start: Simulation,
) -> Bool {
  end_time = min(start.time + budget.time, F64.max_value())
  any trail: Trail { trail.leads_to(self, reaction, start, end_time) }
}

spec fn Trail.leads_to(
  self,
  end: Simulation,
  reaction: pure fn(Int, F64, F64) -> (F64, F64),
  start: Simulation,
  end_time: F64,
) -> Bool {
  count = end.steps - start.steps
  count >= 0
    and @stages.size == count + 1
    and identical(@stages[0], start.stage())
    and identical(@stages[count], end.stage())
    and every i in 0..count {
      @stages[i + 1].is_a_step_after(@stages[i], start.spreading, reaction, end_time)
    }
}

// The clock moves by the same step as the amounts do, or the budget of time would mean nothing.
spec fn Stage.is_a_step_after(
  self,
  before: Stage,
  spreading: Pair<Spreading>,
  reaction: pure fn(Int, F64, F64) -> (F64, F64),
  end_time: F64,
) -> Bool {
  opaque
  any stepper: Stepper {
    any step: F64 {
      stepper.stepped(spreading, reaction, before.amounts, @amounts, step)
        and (@time == min(before.time + step, end_time)
          or (@time == end_time and step == end_time - before.time))
    }
  }
}

// A call that ran out of steps or time has used them all, and one that settled is calm now.
pub spec fn Simulation.ended_as_told(
  self,
  ending: Ending,
  reaction: pure fn(Int, F64, F64) -> (F64, F64),
  budget: Budget,
  start: Simulation,
) -> Bool {
  match ending {
    :out_of_steps => @steps == start.steps + budget.steps
    :out_of_time => @time == min(start.time + budget.time, F64.max_value())
    :settled => @is_calm(reaction)
  }
}

// In each part, the amounts that there are now are in balance, or would stay as they are for as
// long again.
spec fn Simulation.is_calm(self, reaction: pure fn(Int, F64, F64) -> (F64, F64)) -> Bool {
  any activities: List<Pair<Activity>> {
    activities.size == @parts.size and any span: F64 {
      not (span < @time) and every part, activity in activities {
        settling.describes(activity, @spreading, reaction, @amounts, @parts[part])
          and settling.is_calm(activity, @watches[part].peaks, span, @steps, @tolerances.imbalance)
      }
    }
  }
}

pub fn Simulation.new(
  take surface: Surface,
  take u: Substance,
  take v: Substance,
  tolerances: Tolerances = Tolerances {},
) -> Simulation fails Problem {
  claim if succeeds {
    identical(result.surface, old surface)
      and identical(result.amounts.u, old u.amounts)
      and identical(result.amounts.v, old v.amounts)
      and identical(result.tolerances, tolerances)
      and result.steps == 0
      and result.time == 0.0
  }

  spreading = Pair { u: u.prepare(:u, surface), v: v.prepare(:v, surface) }
  open = OpenCells.new(surface.cell_count(), cell => u.is_wall(cell) and v.is_wall(cell))
  declines = Pair { u: Decline.new(open, u.amounts), v: Decline.new(open, v.amounts) }
  amounts = Pair { u: u.amounts, v: v.amounts }
  found = parts.find(spreading, surface.cell_count())
  watches = List.filled(found.size, Watch.new())
  Simulation { surface, amounts, spreading, open, tolerances, parts: found, watches, declines }
}

// Advances, and then returns the amounts and their pattern.
pub fn Simulation.run(
  edit self,
  reaction: pure fn(Int, F64, F64) -> (F64, F64),
  budget: Budget = Budget {},
  reading: Reading = Reading {},
) -> Outcome fails Refusal {
  claim @kept_to(budget, old self)
  claim @came_by_steps(reaction, budget, old self)
  claim if succeeds { @ended_as_told(result.ending, reaction, budget, old self) }
  claim if succeeds { identical(result.amounts, @amounts) }
  claim if succeeds { all_valid(result.amounts.u) and all_valid(result.amounts.v) }
  claim if succeeds {
    pattern.has_right_blobs(
      result.pattern,
      result.amounts.of(reading.substance),
      @surface.edges(),
      reading,
    )
  }

  claim if succeeds { identical(result.pattern, @pattern(reading)) }

  ending = @advance(reaction, budget)
  Outcome { ending, amounts: @amounts, pattern: @pattern(reading) }
}

// Finds and labels the blobs that there are now.
pub fn Simulation.pattern(self, reading: Reading = Reading {}) -> Pattern {
  claim pattern.has_right_blobs(result, @amounts.of(reading.substance), @surface.edges(), reading)

  pattern.classify(
    @surface,
    @open,
    @amounts.of(reading.substance),
    @died_out_at(reading.substance),
    reading,
  )
}

fn Simulation.died_out_at(self, which: Which) -> F64 { @declines.of(which).died_out_at() }

// Adds each number to one substance's amount in its cell. This takes no time, and is no step.
//
// A stroke that rubs out more than a cell has is a problem, and a problem changes nothing.
pub fn Simulation.paint(edit self, which: Which, numbers: [F64]) fails Problem {
  claim succeeds == stroke.fits((old @amounts).of(which), numbers)
  claim if succeeds {
    stroke.was_added((old @amounts).of(which), numbers, @amounts.of(which))
  }

  claim if fails or every number in numbers { number == 0.0 } { identical(self, old self) }
  claim every other in Which.all {
    if other != which {
      identical(@amounts.of(other), (old @amounts).of(other))
        and identical(@died_out_at(other), (old self).died_out_at(other))
    }
  }

  claim @time == old @time and @steps == old @steps and @retries == old @retries
  claim identical(@surface, old @surface)
    and identical(@spreading, old @spreading)
    and identical(@tolerances, old @tolerances)

  painted = stroke.added_to(@amounts.of(which), which, numbers)
  if numbers.all(number => number == 0.0) { return }
  for watch in @watches {
    @old_peaks = Pair { u: max(@old_peaks.u, watch.peaks.u), v: max(@old_peaks.v, watch.peaks.v) }
  }

  // An old peak could make the stroke pass for rest, but a remnant that's rubbed may stay at rest.
  faded_at = @declines.of(which).faded_at()
  if numbers.any(number => number > 0.0) or @amounts.of(which).any(amount => amount > faded_at) {
    for part, cells in @parts { @watches[part].restart_peak(which, painted, cells) }
  }

  edit decline = if which == :u { @declines.u } else { @declines.v }
  decline.follow_stroke(@open, numbers, painted)
  @amounts.set(which, painted)
  @planned_step = none

  // Counting from the run's start, each healing would take as long as all before it. Counting from
  // the stroke, a pattern that had only paused could pass for settled.
  for edit watch in @watches { watch.restart_balance(origin: @settled_at) }
}

// Takes steps until the amounts settle or the budget ends. It can be called again to go on.
//
// `reaction(cell, u, v)` returns how fast the reaction changes u and v in a cell that has those
// amounts. If a step is refused, the simulation stays as the last good step left it.
pub fn Simulation.advance(
  edit self,
  reaction: pure fn(Int, F64, F64) -> (F64, F64),
  budget: Budget = Budget {},
) -> Ending fails Refusal {
  claim @kept_to(budget, old self)
  claim @came_by_steps(reaction, budget, old self)
  claim if succeeds { @ended_as_told(result, reaction, budget, old self) }

  last_step = Int(@steps) + budget.steps
  end_time = min(@time + budget.time, F64.max_value())
  var stepper = Stepper.new(@surface.cell_count())
  spec var trail = Trail { stages: [@stage()] }
  loop {
    invariant trail.leads_to(self, reaction, old self, end_time)
    invariant identical(@spreading, old @spreading)

    if @steps % steps_between_looks == 0 and @look(reaction) {
      // Whatever the last step showed, it may have been under another reaction.
      @declines.u.forget_fall()
      @declines.v.forget_fall()
      @settled_at = @time
      return :settled
    }

    if @time >= end_time { return :out_of_time }
    if @steps >= last_step { return :out_of_steps }
    @take_step(reaction, edit stepper, end_time)
    spec trail = Trail { stages: trail.stages + [@stage()] }
  }
}

// Returns true if both substances have settled in every part.
fn Simulation.look(edit self, reaction: pure fn(Int, F64, F64) -> (F64, F64)) -> Bool {
  claim if result { @is_calm(reaction) }

  activities = settling.measure(@spreading, reaction, @amounts, @parts)

  // A few tiny cells can make the steps so short that nothing seems to move.
  stiffness = max(@spreading.u.stiffness, @spreading.v.stiffness)
  step = @next_step(reaction) * stiffness
  var has_settled = true
  for part, activity in activities {
    invariant if has_settled {
      every done in 0..part {
        settling.is_calm(
          activities[done],
          @watches[done].peaks,
          max(@time, step),
          @steps,
          @tolerances.imbalance,
        )
      }
    }

    if not @watches[part].look(activity, @time, step, @steps, @tolerances.imbalance) {
      has_settled = false
    }
  }

  has_settled
    and not settling.is_too_soon(
      @parts,
      @watches,
      activities,
      @amounts,
      @time,
      @steps,
      min(@spreading.u.longest_step, @spreading.v.longest_step) * stiffness,
      near => settling.measure(@spreading, reaction, near, @parts),
    )
}

// Returns the length of step to try first.
fn Simulation.next_step(self, reaction: pure fn(Int, F64, F64) -> (F64, F64)) -> F64 {
  planned = @planned_step else {
    pace.first_step(settling.measure(@spreading, reaction, @amounts, @parts), @tolerances.accuracy)
  }

  // The smallest step that moves the clock gets a try if it's stable, so that a refusal has its
  // reason.
  min(
    max(planned, @time * F64.epsilon()),
    min(@spreading.u.longest_step, @spreading.v.longest_step),
  )
}

fn Simulation.take_step(
  edit self,
  reaction: pure fn(Int, F64, F64) -> (F64, F64),
  edit stepper: Stepper,
  end_time: F64,
) fails Refusal {
  require @time < end_time <= F64.max_value()

  claim if succeeds {
    @steps == old @steps + 1 and old @time <= @time <= end_time
  } else {
    @steps == old @steps and @time == old @time and identical(@amounts, old @amounts)
  }

  claim if succeeds {
    @stage().is_a_step_after((old self).stage(), old @spreading, reaction, end_time)
  }

  var planned = @next_step(reaction), refusal = Refusal.too_fast
  planned_end = min(@time + planned, end_time)
  for halvings in 0..=most_halvings {
    invariant not (planned > @spreading.u.longest_step or planned > @spreading.v.longest_step)

    if not (@time + planned > @time) { break }
    is_last = planned >= end_time - @time
    step = if is_last { end_time - @time } else { planned }
    motion = stepper.try_step(@spreading, @open, reaction, @amounts, step) catch reason {
      (refusal, planned) = (reason, 0.5 * step)
      continue
    }

    accuracy = @tolerances.accuracy
    if not (pace.is_accurate(motion, accuracy)
        or pace.is_switch(motion, step, planned_end, accuracy)
        or pace.is_shortest_and_accurate_beside(motion, @old_peaks, step, @time, accuracy)
        or pace.is_accurate(stepper.avoidable(motion, reaction, @amounts, step), accuracy)) {
      (refusal, planned) = (Refusal.too_fast, 0.5 * step)
      continue
    }

    spec start = @amounts
    swap(edit @amounts, edit stepper.end)
    prove stepper.stepped(@spreading, reaction, start, @amounts, step)
    @time = if is_last { end_time } else { min(@time + step, end_time) }
    @steps += 1
    @retries += halvings
    @declines.u.follow(motion.u, step, @time)
    @declines.v.follow(motion.v, step, @time)
    @planned_step = pace.next_step(planned, step, motion, accuracy)
    return
  }

  // A caller who goes on with another reaction shouldn't have to start from a tiny step.
  @planned_step = none
  fail refusal
}
