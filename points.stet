// Arithmetic on positions that works in any units.

import vectors { Vec3 }

// Squares are faster than `hypot`, and exact for whole numbers, but they overflow and underflow.
pub fn distance(a: Vec3<F64>, b: Vec3<F64>) -> F64 {
  span = b - a
  length = span.length()
  if 1e-150 < length < 1e150 { length } else { span.x.hypot(span.y).hypot(span.z) }
}

// Returns how far along a line the point lies, where its start is 0 and its end is 1.
pub fn share_along(start: Vec3<F64>, end: Vec3<F64>, point: Vec3<F64>) -> F64 {
  length = distance(start, end)
  (point - start).dot((end - start) / length) / length
}

// A box whose sides follow the axes.
pub data Bounds { low: Vec3<F64>, high: Vec3<F64> }

pub fn Bounds.around(points: [Vec3<F64>], chosen: [Size]) -> Bounds {
  require not chosen.is_empty()

  var low = points[chosen[0]], high = points[chosen[0]]
  for index in chosen {
    (low, high) = (low.min(points[index]), high.max(points[index]))
  }

  Bounds { low, high }
}

pub fn Bounds.diagonal(self) -> F64 { distance(@low, @high) }

// Returns the least distance from a point of one box to a point of the other.
pub fn Bounds.gap_to(self, other: Bounds) -> F64 {
  distance(Vec3.zero(), (other.low - @high).max(@low - other.high).max(Vec3.zero()))
}
