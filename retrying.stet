// Takes one step of a simulation, and tries it again at half its length until it's good enough.

part of simulation

// A step is refused once it has been halved this often, or is too short to move the clock.
const most_halvings = 200

// Returns the length of step to try first.
fn Simulation.next_step(self, reaction: pure fn(Int, F64, F64) -> (F64, F64)) -> F64 {
  planned = @history.planned_step else {
    pace.first_step(@history.settling.measure(@spreading, reaction, @amounts), @tolerances.accuracy)
  }

  // The smallest step that moves the clock gets a try if it's stable, so that a refusal has its
  // reason.
  min(
    max(planned, @time * F64.epsilon()),
    min(@spreading.u.longest_step, @spreading.v.longest_step),
  )
}

fn Simulation.take_step(
  edit self,
  reaction: pure fn(Int, F64, F64) -> (F64, F64),
  edit stepper: Stepper,
  end_time: F64,
) fails Refusal {
  require @time < end_time <= F64.max_value()

  claim if succeeds {
    @steps == old @steps + 1 and old @time <= @time <= end_time
  } else {
    @steps == old @steps and @time == old @time and identical(@amounts, old @amounts)
  }

  claim if succeeds {
    @stage().is_a_step_after((old self).stage(), old @spreading, reaction, end_time)
  }

  var planned = @next_step(reaction), refusal = Refusal.too_fast
  planned_end = min(@time + planned, end_time)
  for halvings in 0..=most_halvings {
    invariant not (planned > @spreading.u.longest_step or planned > @spreading.v.longest_step)

    if not (@time + planned > @time) { break }
    is_last = planned >= end_time - @time
    step = if is_last { end_time - @time } else { planned }
    motion = @try_step(reaction, edit stepper, step, planned_end) catch reason {
      (refusal, planned) = (reason, 0.5 * step)
      continue
    }

    spec start = @amounts
    swap(edit @amounts, edit stepper.end)
    prove stepper.stepped(@spreading, reaction, start, @amounts, step)
    @time = if is_last { end_time } else { min(@time + step, end_time) }
    @steps += 1
    @retries += halvings
    next = pace.next_step(planned, step, motion, @tolerances.accuracy)
    @history.follow_step(motion, step, @time, next)
    return
  }

  @history.follow_refusal()
  fail refusal
}

// Leaves the new amounts in the stepper, or fails if they're invalid or not accurate enough.
fn Simulation.try_step(
  self,
  reaction: pure fn(Int, F64, F64) -> (F64, F64),
  edit stepper: Stepper,
  step: F64,
  planned_end: F64,
) -> Pair<Motion> fails Refusal {
  proved require 0.0 <= step <= @spreading.u.longest_step and step <= @spreading.v.longest_step

  motion = stepper.try_step(@spreading, @open, reaction, @amounts, step)
  is_accepted = pace.accepts(
    Trial { motion, step, time: @time, planned_end },
    @tolerances.accuracy,
    @history.old_peaks,
    () => stepper.rounding_jumps(reaction, @amounts),
  )

  if not is_accepted { fail :too_fast }
  motion
}
