// Tries one time step, by Heun's method: take two Euler steps, and go halfway to where they end.
// The difference between the two says how accurate the step was.

import parallel
import ./amounts { Amounts, Pair, Which, all_valid, are_valid, find_invalid }
import ./open_cells { OpenCells }
import ./spreading { Spreading }

// Cells are worked on in blocks that stay in a core's cache. The result is the same on any number
// of cores.
const block_size = 2048

// A change of less than this fraction of an amount may be nothing but rounding.
pub const rounding = 8.0 * F64.epsilon()

// Why a step couldn't be taken. The numbers are cells.
pub type Refusal = negative(Which, Size) | not_finite(Which, Size) | too_fast

Refusal is Shown {
  fn text(self) -> Text {
    match self {
      :negative(which, cell) => "even the smallest step makes {which.name} negative in cell {cell}"
      :not_finite(which, cell) =>
        "even the smallest step makes {which.name} infinite or NaN in cell {cell}"
      :too_fast => "the amounts change too fast for even the smallest step to follow"
    }
  }
}

// What a step did to one substance. Each field is the largest over all the cells.
pub data Motion {
  // The amounts at the step's two ends.
  before: F64 = 0.0,
  after: F64 = 0.0,
  // The amount at its end, in just the open cells, by which a substance dies out.
  open_after: F64 = 0.0,
  // The change in the first Euler step.
  change: F64 = 0.0,
  // The difference between the changes in the two Euler steps.
  bend: F64 = 0.0,
}

// Scratch space for a step. After one that succeeds, `end` has the new amounts.
pub type Stepper { middle: Amounts, pub end: Amounts }

pub fn Stepper.new(cell_count: Size) -> Stepper {
  zeros = Pair { u: List.filled(cell_count, 0.0), v: List.filled(cell_count, 0.0) }
  Stepper { middle: zeros, end: zeros }
}

// A cell's amounts after an Euler step. Only spreading and the reaction change them.
spec fn euler(
  spreading: Pair<Spreading>,
  reaction: pure fn(Int, F64, F64) -> (F64, F64),
  before: Amounts,
  step: F64,
  cell: Size,
) -> Pair<F64> {
  Pair { u, v } = in_cell(before, cell)
  Pair {
    u: u + step * (spreading.u.slope_at(before.u, cell) + reaction(cell, u, v).0),
    v: v + step * (spreading.v.slope_at(before.v, cell) + reaction(cell, u, v).1),
  }
}

// The mean of two amounts, except that a subnormal float becomes 0.
spec fn mean(a: F64, b: F64) -> F64 {
  exact = a + 0.5 * (b - a)
  if 0.0 <= exact < F64.smallest_normal() { 0.0 } else { exact }
}

// The last step was one of Heun's from `start` to `end`, in every cell.
pub spec fn Stepper.stepped(
  self,
  spreading: Pair<Spreading>,
  reaction: pure fn(Int, F64, F64) -> (F64, F64),
  start: Amounts,
  end: Amounts,
  step: F64,
) -> Bool {
  every cell in 0..start.u.size {
    second = euler(spreading, reaction, @middle, step, cell)
    identical(in_cell(@middle, cell), euler(spreading, reaction, start, step, cell))
      and identical(in_cell(end, cell).u, mean(in_cell(start, cell).u, second.u))
      and identical(in_cell(end, cell).v, mean(in_cell(start, cell).v, second.v))
  }
}

spec fn in_cell(amounts: Amounts, cell: Size) -> Pair<F64> {
  Pair { u: amounts.u.get(cell) else 0.0, v: amounts.v.get(cell) else 0.0 }
}

// The first Euler step is checked too, so that the reaction only ever sees valid amounts.
//
// The step itself takes no notice of which cells are open. That's only for `Motion.open_after`,
// which is found here while each block is in the cache. A pass of its own made steps among walls a
// third slower.
pub fn Stepper.try_step(
  edit self,
  spreading: Pair<Spreading>,
  open: OpenCells,
  reaction: pure fn(Int, F64, F64) -> (F64, F64),
  start: Amounts,
  step: F64,
) -> Pair<Motion> fails Refusal {
  require start.v.size == start.u.size, @end.u.size == start.u.size, @end.v.size == start.u.size
  require @middle.u.size == start.u.size, @middle.v.size == start.u.size
  proved require 0.0 <= step <= spreading.u.longest_step and step <= spreading.v.longest_step

  claim @end.u.size == start.u.size and @end.v.size == start.u.size
  claim if succeeds { all_valid(@end.u) and all_valid(@end.v) }
  claim if succeeds { @stepped(spreading, reaction, start, @end, step) }

  blocks = start.u.size.ceil_div(block_size)
  var is_valid = List.filled(blocks, true)
  var motions = List.filled(blocks, Pair { u: Motion {}, v: Motion {} })

  edit middle_u = @middle.u[..]
  edit middle_v = @middle.v[..]
  parallel.each_index(blocks, k => {
    invariant every cell in 0..min(k * block_size, start.u.size) {
      identical(
        Pair { u: middle_u[cell], v: middle_v[cell] },
        euler(spreading, reaction, start, step, cell),
      )
    }

    edit u = middle_u.chunk_up_to(k, block_size)
    edit v = middle_v.chunk_up_to(k, block_size)
    euler_step(spreading, reaction, start, step, k * block_size, edit u, edit v)
    is_valid[k] = are_valid(u) and are_valid(v)
  })

  if is_valid.has(false) { check(@middle) }

  middle = @middle
  edit end_u = @end.u[..]
  edit end_v = @end.v[..]
  parallel.each_index(blocks, k => {
    invariant if not is_valid[..k].has(false) {
      all_valid(end_u[..min(k * block_size, end_u.size)])
        and all_valid(end_v[..min(k * block_size, end_v.size)])
    }

    invariant every cell in 0..min(k * block_size, start.u.size) {
      second = euler(spreading, reaction, middle, step, cell)
      identical(end_u[cell], mean(start.u[cell], second.u))
        and identical(end_v[cell], mean(start.v[cell], second.v))
    }

    first = k * block_size
    edit u = end_u.chunk_up_to(k, block_size)
    edit v = end_v.chunk_up_to(k, block_size)
    euler_step(spreading, reaction, middle, step, first, edit u, edit v)
    is_open = open.is_open[first..][..u.size]
    motions[k] = Pair {
      u: go_halfway(start.u[first..][..u.size], middle.u[first..][..u.size], is_open, edit u),
      v: go_halfway(start.v[first..][..v.size], middle.v[first..][..v.size], is_open, edit v),
    }

    is_valid[k] = are_valid(u) and are_valid(v)
  })

  if is_valid.has(false) { check(@end) }
  Pair { u: combine(motions.map(each => each.u)), v: combine(motions.map(each => each.v)) }
}

// Returns the largest jump that the last step made in the reaction's slope for each substance, by
// moving amounts no further than rounding does.
pub fn Stepper.rounding_jumps(
  self,
  reaction: pure fn(Int, F64, F64) -> (F64, F64),
  start: Amounts,
) -> Pair<F64> {
  var u_jump = 0.0, v_jump = 0.0
  for cell, u in start.u {
    v = start.v[cell]
    (next_u, next_v) = (if_barely_moved(u, @middle.u[cell]), if_barely_moved(v, @middle.v[cell]))
    if next_u == u and next_v == v { continue }
    (before, after) = (reaction(cell, u, v), reaction(cell, next_u, next_v))
    u_jump = max(u_jump, (after.0 - before.0).abs())
    v_jump = max(v_jump, (after.1 - before.1).abs())
  }

  Pair { u: u_jump, v: v_jump }
}

fn if_barely_moved(from: F64, to: F64) -> F64 {
  if (to - from).abs() <= rounding * from { to } else { from }
}

// Writes the new amounts of one block of cells, which starts with `first`.
simd fn euler_step(
  spreading: Pair<Spreading>,
  reaction: pure fn(Int, F64, F64) -> (F64, F64),
  before: Amounts,
  step: F64,
  first: Size,
  edit u: [F64],
  edit v: [F64],
) {
  require u.size == v.size

  claim every i in 0..u.size {
    identical(Pair { u: u[i], v: v[i] }, euler(spreading, reaction, before, step, first + i))
  }

  spreading.u.write_slopes(before.u, first, edit u)
  spreading.v.write_slopes(before.v, first, edit v)
  (old_u, old_v) = (before.u[first..][..u.size], before.v[first..][..u.size])
  for i in 0..u.size {
    (u_slope, v_slope) = reaction(first + i, old_u[i], old_v[i])
    u[i] = old_u[i] + step * (u[i] + u_slope)
    v[i] = old_v[i] + step * (v[i] + v_slope)
  }
}

simd fn go_halfway(start: [F64], middle: [F64], is_open: [Bool], edit end: [F64]) -> Motion {
  require start.size == end.size, middle.size == end.size, is_open.size == end.size

  claim every i, amount in end { identical(amount, mean(start[i], (old end)[i])) }

  var before = 0.0, after = 0.0, open_after = 0.0, change = 0.0, bend = 0.0
  for i in 0..end.size {
    (first, second) = (middle[i] - start[i], end[i] - middle[i])
    halfway = start[i] + 0.5 * (end[i] - start[i])

    // A dying amount would stay a subnormal float forever, and those make steps six times slower.
    end[i] = if (halfway >= 0.0) & (halfway < F64.smallest_normal()) { 0.0 } else { halfway }
    before = max(before, start[i])
    after = max(after, end[i])
    open_after = max(open_after, if is_open[i] { end[i] } else { 0.0 })
    change = max(change, first.abs())
    bend = max(bend, (second - first).abs())
  }

  Motion { before, after, open_after, change, bend }
}

fn combine(motions: [Motion]) -> Motion {
  var all = Motion {}
  for each in motions {
    all = Motion {
      before: max(all.before, each.before),
      after: max(all.after, each.after),
      open_after: max(all.open_after, each.open_after),
      change: max(all.change, each.change),
      bend: max(all.bend, each.bend),
    }
  }

  all
}

fn check(amounts: Amounts) fails Refusal {
  claim succeeds == (all_valid(amounts.u) and all_valid(amounts.v))

  if find_invalid(amounts.u) is some(cell) { fail refusal_of(:u, cell, amounts.u[cell]) }
  if find_invalid(amounts.v) is some(cell) { fail refusal_of(:v, cell, amounts.v[cell]) }
}

fn refusal_of(which: Which, cell: Size, amount: F64) -> Refusal {
  if amount.is_finite() { :negative(which, cell) } else { :not_finite(which, cell) }
}
