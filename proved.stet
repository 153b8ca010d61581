// Extends the proofs to every reaction. A function that takes a closure is only proved for those
// that the project passes it, so this passes one that looks its answers up in a table.
//
// A reaction is pure, and a call that returns has asked it finitely many questions. Some table has
// the same answers to those, and the call can't tell that table from the reaction.

import ./amounts { all_valid }
import ./pattern
import ./simulation { Budget, Ending, Outcome, Simulation }
import ./stepper { Refusal }

// A reaction's answer for each cell and the bits of its two amounts.
pub type Answers = Map<(Int, u64, u64), (F64, F64)>

fn look_up(answers: Answers, cell: Int, u: F64, v: F64) -> (F64, F64) {
  answers.get((cell, u.bits(), v.bits())) else (0.0, 0.0)
}

pub fn advance_by_any_reaction(edit run: Simulation, answers: Answers, budget: Budget) -> Ending
    fails Refusal {
  claim all_valid(run.amounts.u) and all_valid(run.amounts.v)
  claim run.kept_to(budget, old run)
  claim run.came_by_steps((cell, u, v) => look_up(answers, cell, u, v), budget, old run)
  claim if succeeds {
    run.ended_as_told(result, (cell, u, v) => look_up(answers, cell, u, v), budget, old run)
  }

  run.advance((cell, u, v) => look_up(answers, cell, u, v), budget)
}

pub fn run_any_reaction(
  edit run: Simulation,
  answers: Answers,
  budget: Budget,
  reading: pattern.Reading,
) -> Outcome fails Refusal {
  claim all_valid(run.amounts.u) and all_valid(run.amounts.v)
  claim run.kept_to(budget, old run)
  claim run.came_by_steps((cell, u, v) => look_up(answers, cell, u, v), budget, old run)
  claim if succeeds {
    run.ended_as_told(result.ending, (cell, u, v) => look_up(answers, cell, u, v), budget, old run)
      and identical(result.amounts, run.amounts)
      and pattern.has_right_blobs(
        result.pattern,
        run.amounts.of(reading.substance),
        run.surface.edges(),
        reading,
      )
  }

  run.run((cell, u, v) => look_up(answers, cell, u, v), budget, reading)
}
