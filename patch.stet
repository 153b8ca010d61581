// The part of a texture that one triangle covers.

import math
import vectors { Vec2, vec2 }
import ./locating { Place }

// A center this close to an edge is on it. That's well above the rounding of the sums here, and of
// a coordinate like 0.35, so neither can open a crack or lose an edge.
const fuzz = 1e-14

// Products of coordinates beyond this could overflow.
const huge = 1e150

// An edge's line. Its value is 0 on the line, and grows toward the triangle's other corner.
data Line { slope: Vec2<F64>, offset: F64 }

fn Line.at(self, point: Vec2<F64>) -> F64 { @slope.dot(point) + @offset }
fn Line.allowance(self) -> F64 { fuzz * (@slope.x.abs() + @slope.y.abs()) }

// Each line is the edge that faces the corner with the same number.
pub type Patch { lines: [Line; 3], low: Vec2<F64>, high: Vec2<F64> }

// Takes the corners' texture coordinates. Returns none if they enclose no area.
pub fn Patch.new(corners: [Vec2<F64>; 3]) -> Patch? {
  (low, high) =
    (corners[0].min(corners[1]).min(corners[2]), corners[0].max(corners[1]).max(corners[2]))
  scale = if low.abs().max(high.abs()).max_abs_component() > huge { 1.0.ldexp(-514) } else { 1.0 }
  (a, b, c) = (corners[0] * scale, corners[1] * scale, corners[2] * scale)

  // With exact sums, a corner that's far outside the picture doesn't blur an edge within it.
  doubled_area = math.exact_dot([a.x, -b.x, b.x, -c.x, c.x, -a.x], [b.y, a.y, c.y, b.y, a.y, c.y])
  sign = doubled_area.sign()
  lines = [(b, c), (c, a), (a, b)].map(((from, to)) => Line {
    slope: vec2(from.y - to.y, to.x - from.x) * (sign * scale),
    offset: sign * math.exact_dot([from.x, -to.x], [to.y, from.y]),
  })

  if lines.any(line => doubled_area.abs() <= line.allowance()) { return none }
  Patch { lines: [lines[0], lines[1], lines[2]], low, high }
}

// Returns the first row that it may cover, and the one after the last.
pub fn Patch.rows(self, height: Size) -> (Int, Int) {
  centers_within(@low.y - fuzz, @high.y + fuzz, height)
}

pub fn Patch.columns(self, width: Size) -> (Int, Int) {
  centers_within(@low.x - fuzz, @high.x + fuzz, width)
}

// Returns the first texel that it covers in the row at t, and the one after the last.
pub fn Patch.span(self, t: F64, width: Size) -> (Int, Int) {
  var low = @low.x - fuzz, high = @high.x + fuzz
  for line in @lines {
    at_zero = line.at(vec2(0.0, t)) + line.allowance()
    if line.slope.x > 0.0 {
      low = max(low, -at_zero / line.slope.x)
    } else if line.slope.x < 0.0 {
      high = min(high, -at_zero / line.slope.x)
    } else if at_zero < 0.0 {
      return (0, 0)
    }
  }

  centers_within(low, high, width)
}

pub fn Patch.place_of(self, point: Vec2<F64>) -> Place {
  (first, second, third) = (@lines[0].at(point), @lines[1].at(point), @lines[2].at(point))
  vec2(second, third) / (first + second + third)
}

pub fn center_of(index: Int, count: Size) -> F64 { (F64(index) + 0.5) / F64(count) }

fn centers_within(low: F64, high: F64, count: Size) -> (Int, Int) {
  first = (low * F64(count) - 0.5).ceil().to_int_clamped(0, count)
  (first, (high * F64(count) + 0.5).floor().to_int_clamped(first, count))
}
