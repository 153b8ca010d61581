// The amounts of the two substances, which are called u and v.

pub type Which = u | v

pub data Pair<T> { u: T, v: T }

pub fn Pair.of(self, which: Which) -> read T {
  claim if which == :u { identical(result, @u) } else { identical(result, @v) }

  match which {
    :u => @u
    :v => @v
  }
}

internal fn Pair.set(edit self, which: Which, take value: T) {
  match which {
    :u => @u = value
    :v => @v = value
  }
}

// Returns the larger number for each substance.
pub fn larger_of(a: Pair<F64>, b: Pair<F64>) -> Pair<F64> {
  Pair { u: max(a.u, b.u), v: max(a.v, b.v) }
}

// Each substance's amount in each cell.
pub type Amounts = Pair<List<F64>>

pub spec fn all_valid(amounts: [F64]) -> Bool {
  every amount in amounts { amount >= 0.0 and amount.is_finite() }
}

// This counts instead of stopping early, so that it's vectorized.
pub simd fn are_valid(amounts: [F64]) -> Bool {
  claim result == all_valid(amounts)

  var valid = 0
  for amount in amounts { valid += Int((amount >= 0.0) & (amount <= F64.max_value())) }
  valid == amounts.size
}

// Returns the first cell whose number is negative, infinite or NaN.
pub fn find_invalid(numbers: [F64]) -> Size? {
  claim (result is none) == all_valid(numbers)

  numbers.find_where(number => not (0.0 <= number <= F64.max_value()))
}
