// Measures outlines without their zigzags. Where the amounts jump, a contour goes from the middle
// of one edge to the next, which on an uneven mesh makes it about a quarter too long.

import math { pi }
import vectors { Vec3 }

// More of these would start to round off the ends of small stripes.
const smoothing_passes = 2

// A cell inside a contour and its neighbor outside, which the contour passes between.
pub type Crossing = (Size, Size)

// The part of a contour that's in one facet.
pub data Segment {
  // The region that it goes around, the one beyond it, and the way from its first end to its
  // second.
  root: Size,
  beyond: Size,
  span: Vec3<F64>,
  // The angle to the span from the way out of the region, along the side that it starts on.
  slant: F64,
  // How far the way out has turned by the side that it ends on.
  turning: F64,
}

// Straight segments that are joined end to end. Segment i has the ends 2i and 2i + 1.
pub type Contours {
  segments: List<Segment> = [],
  joined_to: List<Size?> = [],
  // Each end that isn't joined yet, and where its segment's other end is.
  loose_ends: Map<Crossing, (Size, Crossing)> = Map(),
  // Pairs of ends on the front and the back of one face, which wait for the next face's pair.
  doubled_ends: Map<Crossing, (Size, Size)> = Map(),
}

pub fn Contours.new() -> Contours { Contours {} }

pub fn Contours.add(edit self, segment: Segment, from: Crossing, to: Crossing) {
  @segments.push(segment)
  for (crossing, far) in [(from, to), (to, from)] {
    end = @joined_to.size
    @joined_to.push(none)
    (other, others_far) = @loose_ends.swap_remove(crossing) else {
      @loose_ends[crossing] = (end, far)
      continue
    }

    if far != others_far {
      @join(end, other)
    } else if @doubled_ends.swap_remove(crossing) is some((front, back)) {
      @join(front, other)
      @join(back, end)
    } else {
      @doubled_ends[crossing] = (other, end)
    }
  }
}

fn Contours.join(edit self, a: Size, b: Size) { (@joined_to[a], @joined_to[b]) = (b, a) }

// Sums over the contours around one region that run from a border to a border.
pub data Arcs {
  // The region beyond the first of them.
  beyond: Size,
  count: Size = 0,
  length: F64 = 0.0,
  // How far they would turn if they met the borders at right angles.
  squared_off: F64 = 0.0,
  // Each one's length times its own turning, and times itself.
  moment: F64 = 0.0,
  weight: F64 = 0.0,
}

// Returns how far the contours really turn, as arcs of one circle. A short one is mostly zigzag, so
// it has little say.
pub fn Arcs.turning(self) -> F64 {
  if @weight == 0.0 { 0.0 } else { @moment / @weight * @length }
}

// Returns the arcs of each region that has some.
pub fn Contours.arcs(self) -> Map<Size, Arcs> {
  var found = Map<Size, Arcs>(), far_ends = Set<Size>()
  for end, other in @joined_to {
    if other is none and not far_ends.has(end) {
      Segment { root, beyond, .. } = @segments[end / 2]
      _ = far_ends.add(@walk(end, edit found.get_or_insert(root, Arcs { beyond })))
    }
  }

  found
}

// Adds the contour that starts at this end, and returns its other end. Its turning comes from a
// least-squares line through its headings, which zigzags hardly change, and nor does bending the
// surface.
fn Contours.walk(self, start: Size, edit arcs: Arcs) -> Size {
  var end = start, along = 0.0, turned = 0.0, sum = 0.0, moment = 0.0
  loop {
    segment = @segments[end / 2]
    length = segment.span.length()
    heading = turned
      + if end % 2 == 0 { segment.slant } else { pi - segment.slant + segment.turning }
    sum += heading * length
    moment += heading * length * (along + length / 2.0)
    along += length
    turned += segment.turning
    end = @joined_to[end ^ 1] else break
  }

  arcs.count += 1
  arcs.length += along
  arcs.squared_off += turned
  if along > 0.0 { arcs.moment += 12.0 * (moment / along - sum / 2.0) }
  arcs.weight += along * along
  end ^ 1
}

// Returns the length around each region after every segment has been averaged with its neighbors.
pub fn Contours.smoothed_lengths(self, region_count: Size) -> List<F64> {
  var spans = @segments.map(segment => segment.span)
  for _ in 0..smoothing_passes {
    spans = List.filled_by(spans.size, i => {
      before = @joined_to[2 * i].map(end => away_from(end, spans[end / 2]) * -1.0) else spans[i]
      after = @joined_to[2 * i + 1].map(end => away_from(end, spans[end / 2])) else spans[i]
      (before + after) * 0.25 + spans[i] * 0.5
    })
  }

  var lengths = List.filled(region_count, 0.0)
  for i, span in spans { lengths[@segments[i].root] += span.length() }
  lengths
}

// Returns how much of its length smoothing leaves to a contour that turns this far at every joint.
pub fn left_by_smoothing(turn: F64) -> F64 { (turn / 2.0).cos().powi(2 * smoothing_passes) }

fn away_from(end: Size, span: Vec3<F64>) -> Vec3<F64> {
  span * if end % 2 == 0 { 1.0 } else { -1.0 }
}
