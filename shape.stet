// Measures how round each region is.
//
// A region's outline is the contour at the threshold, found by interpolating between cells. Its
// roundness is 2 * turning * area / length^2, where the turning is how far the outline bends around
// the region. That's 1 for a disc, and also for the half or quarter of one that a border leaves.
// It falls toward 0 as a spot is stretched, and is 0 for a ring, or a band that goes around a tube
// or from side to side, however short and wide, since such an outline doesn't bend at all.
//
// The turning is taken as if the outline met each border at a right angle, as a grown pattern's
// does. A drawn shape's needn't, so the outline's own turning is measured too. A disc that grazes a
// border has more of that, and a straight cut across a corner has none.

import math { pi }
import ./contours { Arcs, Contours, Segment }
import ./facets { Slice }
import ./open_cells { OpenCells }
import ./regions
import ./surface { Surface }

// A spot with round ends that's three times as long as it's wide is just rounder than this.
const least_roundness = 2.0 / 3.0

// A spot in the corner of a grid turns twice as much as this. The end of a slightly tapered tube
// turns less, though its area can be large enough to make it seem round.
const least_turning = pi / 4.0

// Zigzags, a bowed front or a stripe's blunt end can add up to this much to an outline's turning.
const most_stray_turning = 2.0 * pi / 3.0

// With that, the stub of a stripe may seem round, but it doesn't measure this much.
const nearly_a_disc = 0.9

// By its own turning, a disc that borders cut measures from 1 to 1.7. A region that measures more
// has too much area to be one, like a band with round ends that fills a strip.
const most_roundness = 2.0

// The steps of a hard edge can make a straight contour seem to turn this far.
const most_straight_turning = pi / 6.0

// A corner that's cut off straight is a spot if it has less than this fraction of the area beyond
// the cut. A small one is hard to tell from a quarter of a dot.
const small_corner = 0.1

pub data Shape {
  area: F64 = 0.0,
  outline: F64 = 0.0,
  // How far its outline would turn if it met each border at a right angle.
  turning: F64 = 0.0,
  // How many straight segments the outline has, and its length once they've been smoothed.
  segments: Size = 0,
  smoothed: F64 = 0.0,
  // Those of its contours that end at borders.
  arcs: Arcs = Arcs {},
}

// How a region meets the borders, which decides how it's measured. The first that fits is its form.
type Form =
  // Its outline meets none.
  | closed
  // One side of a straight line from border to border. That leaves out a small corner, which takes
  // one of the later forms.
  | straight_cut
  // What's behind a front that only bows a little.
  | front
  // The end of a stripe that comes in from a border.
  | stub
  // A band with round ends that fills a strip.
  | band
  // Any other may be a disc that borders cut or graze.
  | cut_disc

pub fn Shape.roundness(self) -> F64 {
  match @form() {
    :straight_cut | :front => 0.0
    :closed | :stub | :band => @roundness_by(@turning)
    :cut_disc => max(@roundness_by(@turning), min(@roundness_by(@own_turning()), 1.0))
  }
}

fn Shape.form(self) -> Form {
  if @arcs.count == 0 { return :closed }
  if @is_straight_cut() { return :straight_cut }
  if @is_front() { return :front }
  if @is_stub() { return :stub }
  if @roundness_by(@own_turning()) <= most_roundness { :cut_disc } else { :band }
}

// Returns how far its outline really turns, at whatever slant it meets the borders.
fn Shape.own_turning(self) -> F64 { @turning + @arcs.extra_turning() }

fn Shape.is_straight_cut(self) -> Bool {
  @own_turning() < most_straight_turning * F64(@arcs.count)
    and @area >= small_corner * @arcs.area_beyond
}

fn Shape.is_front(self) -> Bool {
  @roundness_by(@turning) == 0.0 and @own_turning() <= most_stray_turning
}

fn Shape.is_stub(self) -> Bool {
  stray = most_stray_turning * F64(@arcs.count)

  // A stub makes half a turn. At a ragged border, squaring off can make that seem more.
  stub_turning = min(@turning, pi * F64(@arcs.count))
  @turning > stray
    and @own_turning() <= stub_turning + stray
    and @roundness_by(@own_turning()) < nearly_a_disc
}

fn Shape.roundness_by(self, turning: F64) -> F64 {
  if @outline == 0.0 or turning < least_turning { return 0.0 }

  // Smoothing takes out the zigzags, but also shrinks a small disc, and that part is put back. It
  // leaves nothing at all of an outline that only goes there and back.
  restored = @smoothed / contours.left_by_smoothing(turning / F64(@segments))
  length = if @smoothed == 0.0 { @outline } else { min(@outline, restored) }
  2.0 * turning * (@area / length) / length
}

pub fn Shape.is_round(self) -> Bool { @roundness() >= least_roundness }

// A shape for each region. There are usually far fewer of those than there are cells.
pub type Shapes { pub readonly all: List<Shape>, region_of: List<Size> }

// Returns the shape of this cell's region.
pub fn Shapes.around(self, cell: Size) -> Shape { @all[@region_of[cell]] }

// Takes the root of each cell's region. The surface ends where the open cells do.
pub fn measure(
  surface: Surface,
  open: OpenCells,
  amounts: [F64],
  threshold: F64,
  roots: [Size],
) -> Shapes {
  (region_of, count) = regions.numbered(roots)
  var all = List.filled(count, Shape {}), outlines = Contours.new()
  facets.each_open(surface, open, region_of, facet => {
    if facet.only_region(region_of) is some(region) {
      all[region].area += facet.area()
    } else {
      facet.each_slice(amounts, threshold, region_of, slice => {
        all[slice.segment.region].add_slice(slice)
        outlines.add(slice.segment, slice.from, slice.to)
      })
    }
  })

  outlines.each((contour, is_closed) => {
    area_beyond = all[contour[0].beyond].area
    all[contour[0].region].add_contour(contour, is_closed, area_beyond)
  })

  Shapes { all, region_of }
}

fn Shape.add_slice(edit self, slice: Slice) {
  @area += slice.area
  @outline += slice.segment.span.length()
  @turning += slice.segment.turning
}

fn Shape.add_contour(edit self, contour: [Segment], is_closed: Bool, area_beyond: F64) {
  @segments += contour.size
  @smoothed += contours.smoothed_length(contour, is_closed)
  if not is_closed { @arcs.add(contour, area_beyond) }
}
