// Measures what the substances are doing in a part of the surface.

import ./amounts { Amounts, Pair }
import ./spreading { Spreading }

// What a substance is doing in one part at one moment.
pub data Activity {
  // The cells' mean amount, and their mean distance from it. A pattern that only slides keeps both.
  mean: F64 = 0.0,
  deviation: F64 = 0.0,
  // Each of the rest is the largest over all the cells, or NaN if one of them is.
  amount: F64 = 0.0,
  // How far the amount is from the first cell's.
  unevenness: F64 = 0.0,
  // The slope from spreading alone.
  spreading: F64 = 0.0,
  // The slope from spreading and reaction together.
  net: F64 = 0.0,
  // The same, in the cells where it's upward.
  gain: F64 = 0.0,
}

// The activity doesn't make these cells seem calmer than they are. No change is overlooked, and
// their amount, spreading and unevenness aren't overstated.
pub spec fn describes(
  activity: Pair<Activity>,
  spreading: Pair<Spreading>,
  reaction: pure fn(Int, F64, F64) -> (F64, F64),
  amounts: Amounts,
  cells: [Size],
) -> Bool {
  amounts.u.size == amounts.v.size
    and (every cell in cells { cell < amounts.u.size })
    and (every cell in cells {
      (u, v) = (amounts.u[cell], amounts.v[cell])
      activity.u.covers(u, spreading.u.slope_at(amounts.u, cell) + reaction(cell, u, v).0)
        and activity.v.covers(v, spreading.v.slope_at(amounts.v, cell) + reaction(cell, u, v).1)
    })
    and activity.u.is_found_in(amounts.u, spreading.u, cells)
    and activity.v.is_found_in(amounts.v, spreading.v, cells)
}

spec fn Activity.covers(self, amount: F64, slope: F64) -> Bool {
  (amount <= @amount or @amount.is_nan())
    and (slope.abs() <= @net or @net.is_nan())
    and (slope <= @gain or @gain.is_nan())
}

spec fn Activity.is_found_in(self, amounts: [F64], spreading: Spreading, cells: [Size]) -> Bool {
  (every cell in cells { cell < amounts.size })
    and (identical(@spreading, 0.0)
      or @spreading.is_nan()
      or any cell in cells { spreading.slope_at(amounts, cell).abs() == @spreading })
    and (not (@amount > 0.0) or any cell in cells { amounts[cell] == @amount })
    and (not (@unevenness > 0.0)
      or any cell in cells { (amounts[cell] - amounts[cells[0]]).abs() == @unevenness })
}

// How fast spreading alone is changing these amounts. It's worked out for the whole surface at
// once, and then each part is measured by it.
pub type Slopes {
  pub readonly spreading: read Pair<Spreading>,
  pub readonly amounts: read Amounts,
  u: List<F64>,
  v: List<F64>,
}
  claim @amounts.v.size == @amounts.u.size
  claim @u.size == @amounts.u.size and @v.size == @amounts.u.size
  claim every cell, slope in @u { identical(slope, @spreading.u.slope_at(@amounts.u, cell)) }
  claim every cell, slope in @v { identical(slope, @spreading.v.slope_at(@amounts.v, cell)) }

pub fn Slopes.new(spreading: Pair<Spreading>, amounts: Amounts) -> Slopes {
  require amounts.u.size == amounts.v.size

  claim identical(result.spreading, spreading) and identical(result.amounts, amounts)

  var u = List.filled(amounts.u.size, 0.0), v = List.filled(amounts.v.size, 0.0)
  spreading.u.write_slopes(amounts.u, 0, edit u)
  spreading.v.write_slopes(amounts.v, 0, edit v)
  Slopes { spreading, amounts, u, v }
}

// Returns the activity in the part that has these cells.
pub fn Slopes.measure(
  self,
  reaction: pure fn(Int, F64, F64) -> (F64, F64),
  cells: [Size],
) -> Pair<Activity> {
  proved require cells.size > 0 and every cell in cells { cell < @amounts.u.size }

  claim describes(result, @spreading, reaction, @amounts, cells)

  var u = Activity.of_levels(@amounts.u, cells), v = Activity.of_levels(@amounts.v, cells)
  (first_u, first_v) = (@amounts.u[cells[0]], @amounts.v[cells[0]])

  // These are all one size, so a cell's number is only checked once.
  size = @amounts.u.size
  (u_amounts, v_amounts) = (@amounts.u[..size], @amounts.v[..size])
  (u_slopes, v_slopes) = (@u[..size], @v[..size])
  for at, cell in cells {
    invariant every seen in cells[..at] {
      (a, b) = (@amounts.u[seen], @amounts.v[seen])
      u.covers(a, @spreading.u.slope_at(@amounts.u, seen) + reaction(seen, a, b).0)
        and v.covers(b, @spreading.v.slope_at(@amounts.v, seen) + reaction(seen, a, b).1)
    }

    invariant u.is_found_in(@amounts.u, @spreading.u, cells)
      and v.is_found_in(@amounts.v, @spreading.v, cells)

    (u_reaction, v_reaction) = reaction(cell, u_amounts[cell], v_amounts[cell])
    u.include(u_amounts[cell], first_u, u_slopes[cell], u_reaction)
    v.include(v_amounts[cell], first_v, v_slopes[cell], v_reaction)
  }

  Pair { u, v }
}

fn Activity.of_levels(amounts: [F64], cells: [Size]) -> Activity {
  claim identical(result, Activity { mean: result.mean, deviation: result.deviation })

  // Each amount is scaled first, since their plain sum could overflow.
  share = 1.0 / F64(cells.size)
  mean = cells.sum(cell => amounts[cell] * share)
  Activity { mean, deviation: cells.sum(cell => (amounts[cell] - mean).abs() * share) }
}

fn Activity.include(edit self, amount: F64, first: F64, spreading: F64, reaction: F64) {
  @amount = max(@amount, amount)
  @unevenness = max(@unevenness, (amount - first).abs())
  @spreading = max(@spreading, spreading.abs())
  @net = max(@net, (spreading + reaction).abs())
  @gain = max(@gain, spreading + reaction)
}

// How far spreading and reaction are from canceling, as a fraction of the spreading.
pub fn Activity.imbalance(self) -> F64 { @net / @spreading }
