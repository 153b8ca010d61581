// Linear blends that rounding can't take out of range.

import vectors { Vec3, vec3 }

pub spec fn all_finite(numbers: [F64]) -> Bool {
  every number in numbers { number.is_finite() }
}

// It's no less than the least of the numbers, and no more than the greatest.
pub spec fn is_in_range(found: F64, numbers: [F64]) -> Bool {
  (any number in numbers { number <= found }) and (any number in numbers { found <= number })
}

pub spec fn all_in_range(texels: [F64?], numbers: [F64]) -> Bool {
  every texel in texels {
    if texel is some(found) { is_in_range(found, numbers) }
  }
}

// Returns the number that's this share of the way from a to b. Equal ends give exactly that number,
// so a wall's rate stays 0 and a flat picture stays flat.
pub fn between(a: F64, b: F64, share: F64) -> F64 {
  claim if a.is_finite() and b.is_finite() { min(a, b) <= result <= max(a, b) }

  (a * (1.0 - share) + b * share).max_ignoring_nan(min(a, b)).min_ignoring_nan(max(a, b))
}

pub fn point_between(a: Vec3<F64>, b: Vec3<F64>, share: F64) -> Vec3<F64> {
  vec3(between(a.x, b.x, share), between(a.y, b.y, share), between(a.z, b.z, share))
}
