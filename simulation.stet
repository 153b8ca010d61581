// Runs two substances forward in time. This file has the calls that a user makes.

part promises, retrying

import ./activity { Activity, describes, measure }
import ./amounts { Amounts, Pair, Which, all_valid }
import ./fading { Decline }
import ./open_cells { OpenCells }
import ./pace { Accuracy }
import ./parts { Parts }
import ./pattern { Pattern, Reading }
import ./problem { Problem }
import ./settling
import ./spreading { Spreading }
import ./stepper { Refusal, Stepper }
import ./stroke
import ./substance { Substance }
import ./surface { Surface }
import ./watch { Imbalance, Watch, is_calm }

// Looking costs nearly as much as a step does.
const steps_between_looks = 16

pub data Tolerances { accuracy: Accuracy = 1e-3, imbalance: Imbalance = 1e-2 }

pub type Timespan = F64 where 0.0 <= it <= F64.max_value()

// How much further one call may go. A step that's retried counts once.
pub data Budget { steps: Size = 100_000, time: Timespan = F64.max_value() }

pub type Ending = settled | out_of_steps | out_of_time

pub data Outcome { ending: Ending, amounts: Amounts, pattern: Pattern }

pub type Simulation {
  pub readonly surface: Surface,
  pub readonly amounts: Amounts,
  pub readonly time: F64 = 0.0,
  pub readonly steps: Size = 0,
  // How often a step was tried again at half its length.
  pub readonly retries: Size = 0,
  spreading: Pair<Spreading>,
  open: OpenCells,
  tolerances: Tolerances,
  parts: Parts,
  // There's one for each part.
  watches: List<Watch>,
  declines: Pair<Decline>,
  planned_step: F64? = none,
  // When the run last settled, or 0 if it never has.
  settled_at: F64 = 0.0,
  // The highest peaks from before the last stroke, or 0 if there has been none.
  old_peaks: Pair<F64> = Pair { u: 0.0, v: 0.0 },
}
  claim all_valid(@amounts.u) and all_valid(@amounts.v)
  claim @amounts.u.size == @surface.areas.size and @amounts.v.size == @surface.areas.size
  claim 0.0 <= @time <= F64.max_value()
  claim @spreading.u.has_areas_of(@surface) and @spreading.v.has_areas_of(@surface)
  claim parts.covers(@parts, @surface.areas.size) and @watches.size == @parts.size

pub fn Simulation.new(
  take surface: Surface,
  take u: Substance,
  take v: Substance,
  tolerances: Tolerances = Tolerances {},
) -> Simulation fails Problem {
  claim if succeeds {
    identical(result.surface, old surface)
      and identical(result.amounts.u, old u.amounts)
      and identical(result.amounts.v, old v.amounts)
      and identical(result.tolerances, tolerances)
      and result.steps == 0
      and result.time == 0.0
  }

  spreading = Pair { u: u.prepare(:u, surface), v: v.prepare(:v, surface) }
  open = OpenCells.new(surface.cell_count(), cell => u.is_wall(cell) and v.is_wall(cell))
  declines = Pair { u: Decline.new(open, u.amounts), v: Decline.new(open, v.amounts) }
  amounts = Pair { u: u.amounts, v: v.amounts }
  found = parts.find(spreading, surface.cell_count())
  watches = List.filled(found.size, Watch.new())
  Simulation { surface, amounts, spreading, open, tolerances, parts: found, watches, declines }
}

// Advances, and then returns the amounts and their pattern.
pub fn Simulation.run(
  edit self,
  reaction: pure fn(Int, F64, F64) -> (F64, F64),
  budget: Budget = Budget {},
  reading: Reading = Reading {},
) -> Outcome fails Refusal {
  claim @kept_to(budget, old self)
  claim @came_by_steps(reaction, budget, old self)
  claim if succeeds { @ended_as_told(result.ending, reaction, budget, old self) }
  claim if succeeds { identical(result.amounts, @amounts) }
  claim if succeeds { all_valid(result.amounts.u) and all_valid(result.amounts.v) }
  claim if succeeds {
    pattern.has_right_blobs(
      result.pattern,
      result.amounts.of(reading.substance),
      @surface.edges(),
      reading,
    )
  }

  claim if succeeds { identical(result.pattern, @pattern(reading)) }

  ending = @advance(reaction, budget)
  Outcome { ending, amounts: @amounts, pattern: @pattern(reading) }
}

// Finds and labels the blobs that there are now.
pub fn Simulation.pattern(self, reading: Reading = Reading {}) -> Pattern {
  claim pattern.has_right_blobs(result, @amounts.of(reading.substance), @surface.edges(), reading)

  pattern.classify(
    @surface,
    @open,
    @amounts.of(reading.substance),
    @died_out_at(reading.substance),
    reading,
  )
}

fn Simulation.died_out_at(self, which: Which) -> F64 { @declines.of(which).died_out_at() }

// Adds each number to one substance's amount in its cell. This takes no time, and is no step.
//
// A stroke that rubs out more than a cell has is a problem, and a problem changes nothing.
pub fn Simulation.paint(edit self, which: Which, numbers: [F64]) fails Problem {
  claim succeeds == stroke.fits((old @amounts).of(which), numbers)
  claim if succeeds {
    stroke.was_added((old @amounts).of(which), numbers, @amounts.of(which))
  }

  claim if fails or every number in numbers { number == 0.0 } { identical(self, old self) }
  claim every other in Which.all {
    if other != which {
      identical(@amounts.of(other), (old @amounts).of(other))
        and identical(@died_out_at(other), (old self).died_out_at(other))
    }
  }

  claim @time == old @time and @steps == old @steps and @retries == old @retries
  claim identical(@surface, old @surface)
    and identical(@spreading, old @spreading)
    and identical(@tolerances, old @tolerances)

  painted = stroke.added_to(@amounts.of(which), which, numbers)
  if numbers.all(number => number == 0.0) { return }
  for watch in @watches {
    @old_peaks = Pair { u: max(@old_peaks.u, watch.peaks.u), v: max(@old_peaks.v, watch.peaks.v) }
  }

  // An old peak could make the stroke pass for rest, but a remnant that's rubbed may stay at rest.
  faded_at = @declines.of(which).faded_at()
  if numbers.any(number => number > 0.0) or @amounts.of(which).any(amount => amount > faded_at) {
    for part, cells in @parts { @watches[part].restart_peak(which, painted, cells) }
  }

  edit decline = if which == :u { @declines.u } else { @declines.v }
  decline.follow_stroke(@open, numbers, painted)
  @amounts.set(which, painted)
  @planned_step = none

  // Counting from the run's start, each healing would take as long as all before it. Counting from
  // the stroke, a pattern that had only paused could pass for settled.
  for edit watch in @watches { watch.restart_balance(origin: @settled_at) }
}

// Takes steps until the amounts settle or the budget ends. It can be called again to go on.
//
// `reaction(cell, u, v)` returns how fast the reaction changes u and v in a cell that has those
// amounts. If a step is refused, the simulation stays as the last good step left it.
pub fn Simulation.advance(
  edit self,
  reaction: pure fn(Int, F64, F64) -> (F64, F64),
  budget: Budget = Budget {},
) -> Ending fails Refusal {
  claim @kept_to(budget, old self)
  claim @came_by_steps(reaction, budget, old self)
  claim if succeeds { @ended_as_told(result, reaction, budget, old self) }

  last_step = Int(@steps) + budget.steps
  end_time = min(@time + budget.time, F64.max_value())
  var stepper = Stepper.new(@surface.cell_count())
  spec var trail = Trail { stages: [@stage()] }
  loop {
    invariant trail.leads_to(self, reaction, old self, end_time)
    invariant identical(@spreading, old @spreading)

    if @steps % steps_between_looks == 0 and @look(reaction) {
      // Whatever the last step showed, it may have been under another reaction.
      @declines.u.forget_fall()
      @declines.v.forget_fall()
      @settled_at = @time
      return :settled
    }

    if @time >= end_time { return :out_of_time }
    if @steps >= last_step { return :out_of_steps }
    @take_step(reaction, edit stepper, end_time)
    spec trail = Trail { stages: trail.stages + [@stage()] }
  }
}

// Returns true if both substances have settled in every part.
fn Simulation.look(edit self, reaction: pure fn(Int, F64, F64) -> (F64, F64)) -> Bool {
  claim if result { @is_calm(reaction) }

  activities = measure(@spreading, reaction, @amounts, @parts)

  // A few tiny cells can make the steps so short that nothing seems to move.
  stiffness = max(@spreading.u.stiffness, @spreading.v.stiffness)
  step = @next_step(reaction) * stiffness
  var has_settled = true
  for part, activity in activities {
    invariant if has_settled {
      every done in 0..part {
        is_calm(
          activities[done],
          @watches[done].peaks,
          max(@time, step),
          @steps,
          @tolerances.imbalance,
        )
      }
    }

    if not @watches[part].look(activity, @time, step, @steps, @tolerances.imbalance) {
      has_settled = false
    }
  }

  has_settled
    and not settling.is_too_soon(
      @parts,
      @watches,
      activities,
      @amounts,
      @time,
      @steps,
      min(@spreading.u.longest_step, @spreading.v.longest_step) * stiffness,
      near => measure(@spreading, reaction, near, @parts),
    )
}
