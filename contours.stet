// Measures outlines without their zigzags. Where the amounts jump, a contour goes from the middle
// of one edge to the next, which on an uneven mesh makes it about a quarter too long. Across long,
// thin triangles it can be many times too long, so there its segments are merged before it's
// measured.

import math { pi }
import vectors { Vec3, vec3 }

// More of these would start to round off the ends of small stripes.
const smoothing_passes = 2

// Segments are merged up to this breadth. It's under a right angle, so that those in the halves of
// squares, or in rounder triangles, stay as they are.
const merged_breadth = 1.5

// But none is merged to more than this share of its contour, or it would cut across the surface
// where that's bent, as around the tip of a cone.
const most_merged_share = 1.0 / 16.0

// A hard edge zigzags by up to a facet's length, so a contour that strays further than this many of
// those isn't coming back. A merged segment is shorter, like one on an even mesh.
const longest_zigzag = 1.25
const longest_merged = 0.75

// A cell inside a contour and its neighbor outside, which the contour passes between.
pub type Crossing = (Size, Size)

// The part of a contour that's in one facet, or in a row of thin ones.
pub data Segment {
  // The region that it goes around, the one beyond it, and the way from its first end to its
  // second.
  region: Size,
  beyond: Size,
  span: Vec3<F64>,
  // The angle to the span from the way out of the region, along the side that it starts on.
  slant: F64,
  // How far the way out has turned by the side that it ends on.
  turning: F64,
  // Its facet's smallest angle and longest side.
  breadth: F64,
  facet_length: F64,
}

fn Segment.reversed(self) -> Segment {
  Segment { ..self, span: @span * -1.0, slant: pi - @slant + @turning }
}

// Straight segments that are joined end to end. Segment i has the ends 2i and 2i + 1.
pub type Contours {
  segments: List<Segment> = [],
  joined_to: List<Size?> = [],
  // Each end that isn't joined yet, and where its segment's other end is.
  loose_ends: Map<Crossing, (Size, Crossing)> = Map(),
  // Pairs of ends on the front and the back of one face, which wait for the next face's pair.
  doubled_ends: Map<Crossing, (Size, Size)> = Map(),
}

pub fn Contours.new() -> Contours { Contours {} }

pub fn Contours.add(edit self, segment: Segment, from: Crossing, to: Crossing) {
  @segments.push(segment)
  for (crossing, far) in [(from, to), (to, from)] {
    end = @joined_to.size
    @joined_to.push(none)
    (other, others_far) = @loose_ends.swap_remove(crossing) else {
      @loose_ends[crossing] = (end, far)
      continue
    }

    if far != others_far {
      @join(end, other)
    } else if @doubled_ends.swap_remove(crossing) is some((front, back)) {
      @join(front, other)
      @join(back, end)
    } else {
      @doubled_ends[crossing] = (other, end)
    }
  }
}

fn Contours.join(edit self, a: Size, b: Size) { (@joined_to[a], @joined_to[b]) = (b, a) }

// Visits each contour's segments in order, with whether it's closed.
pub fn Contours.each(self, visit: fn([Segment], Bool)) {
  var is_seen = List.filled(@segments.size, false), contour = List<Segment>()

  // Those that end at borders go first, so that each is followed from one of its ends.
  for is_closed in [false, true] {
    for start, other in @joined_to {
      if is_seen[start / 2] or (other is not none and not is_closed) { continue }

      contour.clear()
      var end = start
      while not is_seen[end / 2] {
        is_seen[end / 2] = true
        contour.push(if end % 2 == 0 { @segments[end / 2] } else { @segments[end / 2].reversed() })
        end = @joined_to[end ^ 1] else break
      }

      merge_narrow(edit contour)
      visit(contour, is_closed)
    }
  }
}

// Leaves about as many segments as there would be if the triangles were as wide as they're long.
fn merge_narrow(edit contour: List<Segment>) {
  most = min(merged_breadth, most_merged_share * contour.sum(segment => segment.breadth))
  var first = 0, kept = 0
  while first < contour.size {
    end = first + count_to_merge(contour[first..], most)
    contour[kept] = if end == first + 1 { contour[first] } else { merged(contour[first..end]) }
    (first, kept) = (end, kept + 1)
  }

  contour.truncate(kept)
}

// Returns how many segments to take as one, from the start of these. It's at least 1.
fn count_to_merge(segments: [Segment], most_breadth: F64) -> Int {
  var count = 1, breadth = 0.0, facet_length = 0.0, span = vec3(0.0, 0.0, 0.0)
  for at, segment in segments {
    breadth += segment.breadth
    facet_length = max(facet_length, segment.facet_length)
    span += segment.span
    if breadth >= most_breadth or span.length() > longest_zigzag * facet_length { break }
    if span.length() <= longest_merged * facet_length { count = at + 1 }
  }

  count
}

// Returns one segment from the start of these to their end. Its slant is found by laying them flat.
fn merged(row: [Segment]) -> Segment {
  var whole = Segment { ..row[0], span: vec3(0.0, 0.0, 0.0), turning: 0.0 }
  var outward = 0.0, onward = 0.0
  for segment in row {
    (length, heading) = (segment.span.length(), whole.turning + segment.slant)
    outward += length * heading.cos()
    onward += length * heading.sin()
    whole.span += segment.span
    whole.turning += segment.turning
  }

  Segment { ..whole, slant: pi / 2.0 - outward.atan2(onward) }
}

// Sums over the contours around one region that run from a border to a border.
pub data Arcs {
  // The area of the region beyond the first of them.
  area_beyond: F64 = 0.0,
  count: Size = 0,
  length: F64 = 0.0,
  // How far they would turn if they met the borders at right angles.
  squared_off: F64 = 0.0,
  // Each one's length times its own turning, and times itself.
  moment: F64 = 0.0,
  weight: F64 = 0.0,
}

// Returns how much further the contours really turn, as arcs of one circle, because they meet the
// borders at a slant. A short one is mostly zigzag, so it has little say.
pub fn Arcs.extra_turning(self) -> F64 {
  turning = if @weight == 0.0 { 0.0 } else { @moment / @weight * @length }
  turning - @squared_off
}

// Adds a contour that runs from a border to a border. Its turning comes from a least-squares line
// through its headings, which zigzags hardly change, and nor does bending the surface.
pub fn Arcs.add(edit self, contour: [Segment], area_beyond: F64) {
  var along = 0.0, turned = 0.0, sum = 0.0, moment = 0.0
  for segment in contour {
    (length, heading) = (segment.span.length(), turned + segment.slant)
    sum += heading * length
    moment += heading * length * (along + length / 2.0)
    along += length
    turned += segment.turning
  }

  if @count == 0 { @area_beyond = area_beyond }
  @count += 1
  @length += along
  @squared_off += turned
  if along > 0.0 { @moment += 12.0 * (moment / along - sum / 2.0) }
  @weight += along * along
}

// Returns a contour's length after every segment has been averaged with its neighbors.
pub fn smoothed_length(contour: [Segment], is_closed: Bool) -> F64 {
  var spans = contour.map(segment => segment.span)
  last = spans.size - 1
  for _ in 0..smoothing_passes {
    spans = List.filled_by(spans.size, i => {
      before = if i > 0 { i - 1 } else if is_closed { last } else { i }
      after = if i < last { i + 1 } else if is_closed { 0 } else { i }
      (spans[before] + spans[after]) * 0.25 + spans[i] * 0.5
    })
  }

  spans.sum(span => span.length())
}

// Returns how much of its length smoothing leaves to a contour that turns this far at every joint.
pub fn left_by_smoothing(turn: F64) -> F64 { (turn / 2.0).cos().powi(2 * smoothing_passes) }
