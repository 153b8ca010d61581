// Tries one time step, by Heun's method: take two Euler steps, and go halfway to where they end.
// The difference between the two says how accurate the step was.

import ./amounts { Amounts, Pair, Which, all_valid, find_invalid }
import ./spreading { Spreading }

// Why a step couldn't be taken. The numbers are cells.
pub type Refusal = negative(Which, Size) | not_finite(Which, Size) | too_fast

Refusal is Shown {
  fn text(self) -> Text {
    match self {
      :negative(which, cell) => "even the smallest step makes {which.name} negative in cell {cell}"
      :not_finite(which, cell) =>
        "even the smallest step makes {which.name} infinite or NaN in cell {cell}"
      :too_fast => "the amounts change too fast for even the smallest step to follow"
    }
  }
}

// What a step did to one substance. Each field is the largest over all the cells.
pub data Motion {
  // The amounts at the step's two ends.
  before: F64,
  after: F64,
  // The change in the first Euler step.
  change: F64,
  // The difference between the changes in the two Euler steps.
  bend: F64,
}

// Scratch space for a step. After one that succeeds, `end` has the new amounts.
pub type Stepper { middle: Amounts, pub end: Amounts }

pub fn Stepper.new(cell_count: Size) -> Stepper {
  zeros = Pair { u: List.filled(cell_count, 0.0), v: List.filled(cell_count, 0.0) }
  Stepper { middle: zeros, end: zeros }
}

// The first Euler step is checked too, so that the reaction only ever sees valid amounts.
pub fn Stepper.try_step(
  edit self,
  spreading: Pair<Spreading>,
  reaction: pure fn(Int, F64, F64) -> (F64, F64),
  start: Amounts,
  step: F64,
) -> Pair<Motion> fails Refusal {
  claim if succeeds { all_valid(@end.u) and all_valid(@end.v) }

  euler_step(spreading, reaction, start, step, edit @middle)
  check(@middle)
  euler_step(spreading, reaction, @middle, step, edit @end)
  u = go_halfway(start.u, @middle.u, edit @end.u)
  v = go_halfway(start.v, @middle.v, edit @end.v)
  check(@end)
  Pair { u, v }
}

fn euler_step(
  spreading: Pair<Spreading>,
  reaction: pure fn(Int, F64, F64) -> (F64, F64),
  before: Amounts,
  step: F64,
  edit after: Amounts,
) {
  spreading.u.write_slopes(before.u, 0, edit after.u)
  spreading.v.write_slopes(before.v, 0, edit after.v)
  for cell in 0..before.u.size {
    (u_slope, v_slope) = reaction(cell, before.u[cell], before.v[cell])
    after.u[cell] = before.u[cell] + step * (after.u[cell] + u_slope)
    after.v[cell] = before.v[cell] + step * (after.v[cell] + v_slope)
  }
}

fn go_halfway(start: [F64], middle: [F64], edit end: [F64]) -> Motion {
  var before = 0.0, after = 0.0, change = 0.0, bend = 0.0
  for cell in 0..end.size {
    (first, second) = (middle[cell] - start[cell], end[cell] - middle[cell])
    end[cell] = start[cell] + 0.5 * (end[cell] - start[cell])
    before = max(before, start[cell])
    after = max(after, end[cell])
    change = max(change, first.abs())
    bend = max(bend, (second - first).abs())
  }

  Motion { before, after, change, bend }
}

fn check(amounts: Amounts) fails Refusal {
  claim succeeds == (all_valid(amounts.u) and all_valid(amounts.v))

  if find_invalid(amounts.u) is some(cell) { fail refusal_of(:u, cell, amounts.u[cell]) }
  if find_invalid(amounts.v) is some(cell) { fail refusal_of(:v, cell, amounts.v[cell]) }
}

fn refusal_of(which: Which, cell: Size, amount: F64) -> Refusal {
  if amount.is_finite() { :negative(which, cell) } else { :not_finite(which, cell) }
}
