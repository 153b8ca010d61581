// Runs two substances forward in time. This file has the calls that a user makes.

part promises, retrying

import ./amounts { Amounts, Pair, Which, all_valid }
import ./history { History }
import ./open_cells { OpenCells }
import ./pace { Accuracy, Trial }
import ./pattern { Pattern, Reading }
import ./problem { Problem }
import ./settling { Snapshot }
import ./spreading { Spreading }
import ./stepper { Motion, Refusal, Stepper }
import ./stroke
import ./substance { Substance }
import ./surface { Surface }
import ./watch { Imbalance }

// Looking costs nearly as much as a step does.
const steps_between_looks = 16

pub data Tolerances { accuracy: Accuracy = 1e-3, imbalance: Imbalance = 1e-2 }

pub type Timespan = F64 where 0.0 <= it <= F64.max_value()

// How much further one call may go. A step that's retried counts once.
pub data Budget { steps: Size = 100_000, time: Timespan = F64.max_value() }

pub type Ending = settled | out_of_steps | out_of_time

pub data Outcome { ending: Ending, amounts: Amounts, pattern: Pattern }

pub type Simulation {
  pub readonly surface: Surface,
  pub readonly amounts: Amounts,
  pub readonly time: F64 = 0.0,
  pub readonly steps: Size = 0,
  // How often a step was tried again at half its length.
  pub readonly retries: Size = 0,
  spreading: Pair<Spreading>,
  open: OpenCells,
  tolerances: Tolerances,
  history: History,
}
  claim all_valid(@amounts.u) and all_valid(@amounts.v)
  claim @amounts.u.size == @surface.areas.size and @amounts.v.size == @surface.areas.size
  claim 0.0 <= @time <= F64.max_value()
  claim @spreading.u.has_areas_of(@surface) and @spreading.v.has_areas_of(@surface)
  claim @history.settling.cell_count == @surface.areas.size

pub fn Simulation.new(
  take surface: Surface,
  take u: Substance,
  take v: Substance,
  tolerances: Tolerances = Tolerances {},
) -> Simulation fails Problem {
  claim if succeeds {
    identical(result.surface, old surface)
      and identical(result.amounts.u, old u.amounts)
      and identical(result.amounts.v, old v.amounts)
      and identical(result.tolerances, tolerances)
      and result.steps == 0
      and result.time == 0.0
  }

  spreading = Pair { u: u.prepare(:u, surface), v: v.prepare(:v, surface) }
  open = OpenCells.new(surface.cell_count(), cell => u.is_wall(cell) and v.is_wall(cell))
  amounts = Pair { u: u.amounts, v: v.amounts }
  history = History.new(spreading, open, amounts)
  Simulation { surface, amounts, spreading, open, tolerances, history }
}

// Advances, and then returns the amounts and their pattern.
pub fn Simulation.run(
  edit self,
  reaction: pure fn(Int, F64, F64) -> (F64, F64),
  budget: Budget = Budget {},
  reading: Reading = Reading {},
) -> Outcome fails Refusal {
  claim @kept_to(budget, old self)
  claim @came_by_steps(reaction, budget, old self)
  claim if succeeds { @ended_as_told(result.ending, reaction, budget, old self) }
  claim if succeeds { identical(result.amounts, @amounts) }
  claim if succeeds { all_valid(result.amounts.u) and all_valid(result.amounts.v) }
  claim if succeeds {
    pattern.has_right_blobs(
      result.pattern,
      result.amounts.of(reading.substance),
      @surface.edges(),
      reading,
    )
  }

  claim if succeeds { identical(result.pattern, @pattern(reading)) }

  ending = @advance(reaction, budget)
  Outcome { ending, amounts: @amounts, pattern: @pattern(reading) }
}

// Finds and labels the blobs that there are now.
pub fn Simulation.pattern(self, reading: Reading = Reading {}) -> Pattern {
  claim pattern.has_right_blobs(result, @amounts.of(reading.substance), @surface.edges(), reading)

  pattern.classify(
    @surface,
    @open,
    @amounts.of(reading.substance),
    @history.died_out_at(reading.substance),
    reading,
  )
}

// Adds each number to one substance's amount in its cell. This takes no time, and is no step.
//
// A stroke that rubs out more than a cell has is a problem, and a problem changes nothing.
pub fn Simulation.paint(edit self, which: Which, numbers: [F64]) fails Problem {
  claim succeeds == stroke.fits((old @amounts).of(which), numbers)
  claim if succeeds {
    stroke.was_added((old @amounts).of(which), numbers, @amounts.of(which))
  }

  claim if fails or every number in numbers { number == 0.0 } { identical(self, old self) }
  claim every other in Which.all {
    if other != which {
      identical(@amounts.of(other), (old @amounts).of(other))
        and identical(@history.died_out_at(other), (old @history).died_out_at(other))
    }
  }

  claim @time == old @time and @steps == old @steps and @retries == old @retries
  claim identical(@surface, old @surface)
    and identical(@spreading, old @spreading)
    and identical(@tolerances, old @tolerances)

  painted = stroke.added_to(@amounts.of(which), which, numbers)
  if numbers.all(number => number == 0.0) { return }
  @history.follow_stroke(@open, which, numbers, @amounts.of(which), painted)
  @amounts.set(which, painted)
}

// Takes steps until the amounts settle or the budget ends. It can be called again to go on.
//
// `reaction(cell, u, v)` returns how fast the reaction changes u and v in a cell that has those
// amounts. If a step is refused, the simulation stays as the last good step left it.
pub fn Simulation.advance(
  edit self,
  reaction: pure fn(Int, F64, F64) -> (F64, F64),
  budget: Budget = Budget {},
) -> Ending fails Refusal {
  claim @kept_to(budget, old self)
  claim @came_by_steps(reaction, budget, old self)
  claim if succeeds { @ended_as_told(result, reaction, budget, old self) }

  last_step = Int(@steps) + budget.steps
  end_time = min(@time + budget.time, F64.max_value())
  var stepper = Stepper.new(@surface.cell_count())
  spec var trail = Trail { stages: [@stage()] }
  loop {
    invariant trail.leads_to(self, reaction, old self, end_time)

    if @steps % steps_between_looks == 0 and @look(reaction) { return :settled }
    if @time >= end_time { return :out_of_time }
    if @steps >= last_step { return :out_of_steps }
    @take_step(reaction, edit stepper, end_time)
    spec trail = Trail { stages: trail.stages + [@stage()] }
  }
}

// Returns true if both substances have settled in every part.
fn Simulation.look(edit self, reaction: pure fn(Int, F64, F64) -> (F64, F64)) -> Bool {
  claim if result { @is_calm(reaction) }

  now = Snapshot { spreading: @spreading, amounts: @amounts, time: @time, steps: @steps }
  @history.look(now, reaction, @next_step(reaction), @tolerances.imbalance)
}
