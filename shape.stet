// Measures how round each region is.
//
// A region's outline is the contour at the threshold, found by interpolating between cells. Its
// roundness is 2 * turning * area / length^2, where the turning is how far the outline bends around
// the region. That's 1 for a disc, and also for the half or quarter of one that a border leaves.
// It falls toward 0 as a spot is stretched, and is 0 for a ring, or a band that goes around a tube
// or from side to side, however short and wide, since such an outline doesn't bend at all.
//
// The turning is taken as if the outline met each border at a right angle, as a grown pattern's
// does. A drawn shape's needn't, so the outline's own turning is measured too. A disc that grazes a
// border has more of that, and a straight cut across a corner has none.

import math { pi }
import ./contours { Arcs, Contours, Segment }
import ./facets { Slice }
import ./open_cells { OpenCells }
import ./surface { Surface }

// A spot with round ends that's three times as long as it's wide is just rounder than this.
const least_roundness = 2.0 / 3.0

// A spot in the corner of a grid turns twice as much as this. The end of a slightly tapered tube
// turns less, though its area can be large enough to make it seem round.
const least_turning = pi / 4.0

// Zigzags, a bowed front or a stripe's blunt end can add up to this much to an outline's turning.
const most_stray_turning = 2.0 * pi / 3.0

// With that, the stub of a stripe may seem round, but it doesn't measure this much.
const nearly_a_disc = 0.9

// By its own turning, a disc that borders cut measures from 1 to 1.7. A region that measures more
// has too much area to be one, like a band with round ends that fills a strip.
const most_roundness = 2.0

// The steps of a hard edge can make a straight contour seem to turn this far.
const most_straight_turning = pi / 6.0

// A corner that's cut off straight is a spot if it has less than this fraction of the area beyond
// the cut. A small one is hard to tell from a quarter of a dot.
const small_corner = 0.1

pub data Shape {
  area: F64 = 0.0,
  outline: F64 = 0.0,
  turning: F64 = 0.0,
  // How many of its contours end at borders, and how much further they really turn because they
  // meet those at a slant.
  arcs: Size = 0,
  extra_turning: F64 = 0.0,
  // The area of the region beyond those.
  area_beyond: F64 = 0.0,
  // How many straight segments the outline has, and its length once they've been smoothed.
  segments: Size = 0,
  smoothed: F64 = 0.0,
}

pub fn Shape.roundness(self) -> F64 {
  own_turning = @turning + @extra_turning
  is_straight = @arcs > 0 and own_turning < most_straight_turning * F64(@arcs)
  if is_straight and @area >= small_corner * @area_beyond { return 0.0 }

  (squared_off, own) = (@roundness_by(@turning), @roundness_by(own_turning))
  stray = most_stray_turning * F64(@arcs)
  is_front = squared_off == 0.0 and own_turning <= most_stray_turning

  // A stub makes half a turn. At a ragged border, squaring off can make that seem more.
  stub_turning = min(@turning, pi * F64(@arcs))
  is_stub = @turning > stray and own_turning <= stub_turning + stray and own < nearly_a_disc
  may_be_disc = not is_front and not is_stub and own <= most_roundness
  if may_be_disc { max(squared_off, min(own, 1.0)) } else { squared_off }
}

fn Shape.roundness_by(self, turning: F64) -> F64 {
  if @outline == 0.0 or turning < least_turning { return 0.0 }

  // Smoothing takes out the zigzags, but also shrinks a small disc, and that part is put back. It
  // leaves nothing at all of an outline that only goes there and back.
  restored = @smoothed / contours.left_by_smoothing(turning / F64(@segments))
  length = if @smoothed == 0.0 { @outline } else { min(@outline, restored) }
  2.0 * turning * (@area / length) / length
}

pub fn Shape.is_round(self) -> Bool { @roundness() >= least_roundness }

// Returns a list that has each region's shape at the position of its root. The surface ends where
// the open cells do.
pub fn measure(
  surface: Surface,
  open: OpenCells,
  amounts: [F64],
  threshold: F64,
  roots: [Size],
) -> List<Shape> {
  var shapes = List.filled(roots.size, Shape {}), outlines = Contours.new()
  facets.each_open(surface, open, roots, facet => {
    if facet.only_region(roots) is some(root) {
      shapes[root].area += facet.area()
    } else {
      facet.each_slice(amounts, threshold, roots, slice => {
        shapes[slice.segment.root].add_slice(slice)
        outlines.add(slice.segment, slice.from, slice.to)
      })
    }
  })

  var arcs_around = Map<Size, Arcs>()
  outlines.each((contour, is_closed) => {
    Segment { root, beyond, .. } = contour[0]
    shapes[root].segments += contour.size
    shapes[root].smoothed += contours.smoothed_length(contour, is_closed)
    if not is_closed {
      arcs_around.get_or_insert(root, Arcs { beyond }).add(contour)
    }
  })

  for root, arcs in arcs_around {
    shapes[root].area_beyond = shapes[arcs.beyond].area
    shapes[root].arcs = arcs.count
    shapes[root].extra_turning = arcs.turning() - arcs.squared_off
  }

  shapes
}

fn Shape.add_slice(edit self, slice: Slice) {
  @area += slice.area
  @outline += slice.segment.span.length()
  @turning += slice.segment.turning
}
