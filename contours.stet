// Measures outlines without their zigzags. Where the amounts jump, a contour goes from the middle
// of one edge to the next, which on an uneven mesh makes it about a quarter too long.

import vectors { Vec3 }

// More of these would start to round off the ends of small stripes.
const smoothing_passes = 2

// A cell inside a contour and its neighbor outside, which the contour passes between.
pub type Crossing = (Size, Size)

// Straight segments that are joined end to end. Segment i has the ends 2i and 2i + 1.
pub type Contours {
  // The region that each segment goes around, and the way from its first end to its second.
  roots: List<Size> = [],
  spans: List<Vec3<F64>> = [],
  joined_to: List<Size?> = [],
  loose_ends: Map<Crossing, Size> = Map(),
}

pub fn Contours.new() -> Contours { Contours {} }

pub fn Contours.add(edit self, root: Size, from: Crossing, to: Crossing, span: Vec3<F64>) {
  @roots.push(root)
  @spans.push(span)
  for crossing in [from, to] {
    end = @joined_to.size
    @joined_to.push(none)
    other = @loose_ends.swap_remove(crossing) else {
      @loose_ends[crossing] = end
      continue
    }

    // A contour that doubles back is on the front and the back of one face.
    if away_from(end, @spans).normalize_or_zero().dot(away_from(other, @spans).normalize_or_zero())
        < 0.999 {
      (@joined_to[end], @joined_to[other]) = (other, end)
    }
  }
}

// Returns the length around each region after every segment has been averaged with its neighbors.
pub fn Contours.smoothed_lengths(self, region_count: Size) -> List<F64> {
  var spans = @spans
  for _ in 0..smoothing_passes {
    spans = List.filled_by(spans.size, i => {
      before = @joined_to[2 * i].map(end => away_from(end, spans) * -1.0) else spans[i]
      after = @joined_to[2 * i + 1].map(end => away_from(end, spans)) else spans[i]
      (before + after) * 0.25 + spans[i] * 0.5
    })
  }

  var lengths = List.filled(region_count, 0.0)
  for i, span in spans { lengths[@roots[i]] += span.length() }
  lengths
}

// Returns how much of its length smoothing leaves to a contour that turns this far at every joint.
pub fn left_by_smoothing(turn: F64) -> F64 { (turn / 2.0).cos().powi(2 * smoothing_passes) }

fn away_from(end: Size, spans: [Vec3<F64>]) -> Vec3<F64> {
  spans[end / 2] * if end % 2 == 0 { 1.0 } else { -1.0 }
}
