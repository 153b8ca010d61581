// Says what a call of `advance` or `run` promises, for their claims. None of this is ever run.

part of simulation

// A call went no further than its budget, and changed nothing unless it took a step.
pub spec fn Simulation.kept_to(self, budget: Budget, start: Simulation) -> Bool {
  start.steps <= @steps <= start.steps + budget.steps
    and start.time <= @time <= start.time + budget.time
    and (@steps > start.steps or (identical(@amounts, start.amounts) and @time == start.time))
    and identical(@surface, start.surface)
    and identical(@spreading, start.spreading)
    and identical(@tolerances, start.tolerances)
}

// The amounts and the time before and after each of a call's steps.
spec data Trail { stages: List<Stage> }
spec data Stage { amounts: Amounts, time: F64 }

spec fn Simulation.stage(self) -> Stage { Stage { amounts: @amounts, time: @time } }

// The amounts and the time came from the start's by a chain of steps, one for each that was
// counted, and by nothing else.
pub spec fn Simulation.came_by_steps(
  self,
  reaction: pure fn(Int, F64, F64) -> (F64, F64),
  budget: Budget,
  start: Simulation,
) -> Bool {
  end_time = min(start.time + budget.time, F64.max_value())
  any trail: Trail { trail.leads_to(self, reaction, start, end_time) }
}

spec fn Trail.leads_to(
  self,
  end: Simulation,
  reaction: pure fn(Int, F64, F64) -> (F64, F64),
  start: Simulation,
  end_time: F64,
) -> Bool {
  count = end.steps - start.steps
  count >= 0
    and @stages.size == count + 1
    and identical(@stages[0], start.stage())
    and identical(@stages[count], end.stage())
    and every i in 0..count {
      @stages[i + 1].is_a_step_after(@stages[i], start.spreading, reaction, end_time)
    }
}

// The clock moves by the same step as the amounts do, or the budget of time would mean nothing.
spec fn Stage.is_a_step_after(
  self,
  before: Stage,
  spreading: Pair<Spreading>,
  reaction: pure fn(Int, F64, F64) -> (F64, F64),
  end_time: F64,
) -> Bool {
  opaque
  any stepper: Stepper {
    any step: F64 {
      stepper.stepped(spreading, reaction, before.amounts, @amounts, step)
        and (@time == min(before.time + step, end_time)
          or (@time == end_time and step == end_time - before.time))
    }
  }
}

// A call that ran out of steps or time has used them all, and one that settled is calm now.
pub spec fn Simulation.ended_as_told(
  self,
  ending: Ending,
  reaction: pure fn(Int, F64, F64) -> (F64, F64),
  budget: Budget,
  start: Simulation,
) -> Bool {
  match ending {
    :out_of_steps => @steps == start.steps + budget.steps
    :out_of_time => @time == min(start.time + budget.time, F64.max_value())
    :settled => @is_calm(reaction)
  }
}

spec fn Simulation.is_calm(self, reaction: pure fn(Int, F64, F64) -> (F64, F64)) -> Bool {
  now = Snapshot { spreading: @spreading, amounts: @amounts, time: @time, steps: @steps }
  @history.settling.is_calm(now, reaction, @tolerances.imbalance)
}
