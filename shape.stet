// Measures how round each region is.
//
// A region's outline is the contour at the threshold, found by interpolating between cells. Its
// roundness is 2 * turning * area / length^2, where the turning is how far the outline bends around
// the region. That's 1 for a disc, and also for the half or quarter of one that a border leaves.
// It falls toward 0 as a spot is stretched, and is 0 for a ring, or a band that goes around a tube
// or from side to side, however short and wide, since such an outline doesn't bend at all.
//
// The turning is taken as if the outline met each border at a right angle, as a grown pattern's
// does. A drawn shape's needn't, so the outline's own turning is measured too. A disc that grazes a
// border has more of that, and a straight cut across a corner has none.

import math { pi }
import vectors { Vec3 }
import ./contours { Arcs, Contours, Segment }
import ./open_cells { OpenCells }
import ./surface { Surface }

// A spot with round ends that's three times as long as it's wide is just rounder than this.
const least_roundness = 2.0 / 3.0

// A spot in the corner of a grid turns twice as much as this. The end of a slightly tapered tube
// turns less, though its area can be large enough to make it seem round.
const least_turning = pi / 4.0

// Zigzags, a bowed front or a stripe's blunt end can add up to this much to an outline's turning.
const most_stray_turning = 2.0 * pi / 3.0

// With that, the stub of a stripe may seem round, but it doesn't measure this much.
const nearly_a_disc = 0.9

// By its own turning, a disc that borders cut measures from 1 to 1.7. A region that measures more
// has too much area to be one, like a band with round ends that fills a strip.
const most_roundness = 2.0

// The steps of a hard edge can make a straight contour seem to turn this far.
const most_straight_turning = pi / 6.0

// A corner that's cut off straight is a spot if it has less than this fraction of the area beyond
// the cut. A small one is hard to tell from a quarter of a dot.
const small_corner = 0.1

pub data Shape {
  area: F64 = 0.0,
  outline: F64 = 0.0,
  turning: F64 = 0.0,
  // How many of its contours end at borders, and how much further they really turn because they
  // meet those at a slant.
  arcs: Size = 0,
  extra_turning: F64 = 0.0,
  // The area of the region beyond those.
  area_beyond: F64 = 0.0,
  // How many straight segments the outline has, and its length once they've been smoothed.
  segments: Size = 0,
  smoothed: F64 = 0.0,
}

pub fn Shape.roundness(self) -> F64 {
  own_turning = @turning + @extra_turning
  is_straight = @arcs > 0 and own_turning < most_straight_turning * F64(@arcs)
  if is_straight and @area >= small_corner * @area_beyond { return 0.0 }

  (squared_off, own) = (@roundness_by(@turning), @roundness_by(own_turning))
  stray = most_stray_turning * F64(@arcs)
  is_front = squared_off == 0.0 and own_turning <= most_stray_turning

  // A stub makes half a turn. At a ragged border, squaring off can make that seem more.
  stub_turning = min(@turning, pi * F64(@arcs))
  is_stub = @turning > stray and own_turning <= stub_turning + stray and own < nearly_a_disc
  may_be_disc = not is_front and not is_stub and own <= most_roundness
  if may_be_disc { max(squared_off, min(own, 1.0)) } else { squared_off }
}

fn Shape.roundness_by(self, turning: F64) -> F64 {
  if @outline == 0.0 or turning < least_turning { return 0.0 }

  // Smoothing takes out the zigzags, but also shrinks a small disc, and that part is put back. It
  // leaves nothing at all of an outline that only goes there and back.
  restored = @smoothed / contours.left_by_smoothing(turning / F64(@segments))
  length = if @smoothed == 0.0 { @outline } else { min(@outline, restored) }
  2.0 * turning * (@area / length) / length
}

pub fn Shape.is_round(self) -> Bool { @roundness() >= least_roundness }

// Returns a list that has each region's shape at the position of its root. The surface ends where
// the open cells do.
pub fn measure(
  surface: Surface,
  open: OpenCells,
  amounts: [F64],
  threshold: F64,
  roots: [Size],
) -> List<Shape> {
  var shapes = List.filled(roots.size, Shape {}), piece = List<Vec3<F64>>()
  var outlines = Contours.new()
  each_open_facet(surface, open, roots, (cells, points) => {
    if cells.all(cell => roots[cell] == roots[cells[0]]) {
      shapes[roots[cells[0]]].area += area_of(points)
      return
    }

    (breadth, facet_length) = proportions(points)

    // The contour cuts off each run of corners that are in one region.
    count = cells.size
    for first, cell in cells {
      previous = (first + count - 1) % count
      if roots[cells[previous]] == roots[cell] { continue }

      piece.clear()
      piece.push(crossing(cells, points, amounts, threshold, previous))
      var at = first
      while roots[cells[at]] == roots[cell] {
        piece.push(points[at])
        at = (at + 1) % count
      }

      last = (at + count - 1) % count
      piece.push(crossing(cells, points, amounts, threshold, last))
      span = piece[piece.size - 1] - piece[0]

      // This is the turning of a curve that crosses the facet's sides at right angles.
      var turning = pi
      for k in 0..piece.size - 2 { turning -= outer_angle(points, (first + k) % count) }
      slant = angle_between(points[previous] - points[first], span)
      (root, beyond) = (roots[cell], roots[cells[previous]])
      segment = Segment { root, beyond, span, slant, turning, breadth, facet_length }
      outlines.add(segment, (cell, cells[previous]), (cells[last], cells[at]))

      edit shape = shapes[root]
      shape.area += area_of(piece)
      shape.outline += span.length()
      shape.turning += turning
    }
  })

  var arcs_around = Map<Size, Arcs>()
  outlines.each((contour, is_closed) => {
    Segment { root, beyond, .. } = contour[0]
    shapes[root].segments += contour.size
    shapes[root].smoothed += contours.smoothed_length(contour, is_closed)
    if not is_closed {
      arcs_around.get_or_insert(root, Arcs { beyond }).add(contour)
    }
  })

  for root, arcs in arcs_around {
    shapes[root].area_beyond = shapes[arcs.beyond].area
    shapes[root].arcs = arcs.count
    shapes[root].extra_turning = arcs.turning() - arcs.squared_off
  }

  shapes
}

// Visits the facets that lie between open cells. Of a square with one shut corner that's the other
// half, so that a slanting wall is a straight border and not a staircase.
fn each_open_facet(
  surface: Surface,
  open: OpenCells,
  roots: [Size],
  visit: fn([Size], [Vec3<F64>]),
) {
  surface.each_facet((cells, points) => {
    shut = cells.find_where(cell => not open.has(cell)) else return visit(cells, points)
    if cells.size < 4 { return }

    (a, b, c) = ((shut + 1) % 4, (shut + 2) % 4, (shut + 3) % 4)
    half = [cells[a], cells[b], cells[c]]

    // The ends of the diagonal don't touch, so they can be in two regions with no contour between.
    has_three_regions = [(a, b), (b, c), (c, a)].all(((i, j)) => roots[cells[i]] != roots[cells[j]])
    if half.all(cell => open.has(cell)) and not has_three_regions {
      visit(half, [points[a], points[b], points[c]])
    }
  })
}

// Returns where the contour crosses the side of a facet that runs from this corner to the next.
fn crossing(
  cells: [Size],
  points: [Vec3<F64>],
  amounts: [F64],
  threshold: F64,
  corner: Int,
) -> Vec3<F64> {
  next = (corner + 1) % cells.size
  (near, far) = (amounts[cells[corner]], amounts[cells[next]])
  points[corner].mix(points[next], (threshold - near) / (far - near))
}

// Returns a facet's smallest angle and its longest side.
fn proportions(facet: [Vec3<F64>]) -> (F64, F64) {
  if facet.size == 4 { return (pi / 2.0, (facet[1] - facet[0]).length()) }

  var shortest = 0, sides = [0.0; 3]
  for k in 0..3 {
    sides[k] = (facet[(k + 1) % 3] - facet[k]).length()
    if sides[k] < sides[shortest] { shortest = k }
  }

  (pi - outer_angle(facet, (shortest + 2) % 3), max(max(sides[0], sides[1]), sides[2]))
}

// Returns how far a walk around a polygon turns at one corner.
fn outer_angle(polygon: [Vec3<F64>], corner: Int) -> F64 {
  (before, after) = ((corner + polygon.size - 1) % polygon.size, (corner + 1) % polygon.size)
  angle_between(polygon[corner] - polygon[before], polygon[after] - polygon[corner])
}

fn angle_between(a: Vec3<F64>, b: Vec3<F64>) -> F64 {
  (from, to) = (a.normalize_or_zero(), b.normalize_or_zero())
  from.cross(to).length().atan2(from.dot(to))
}

// The polygon has to be convex.
fn area_of(polygon: [Vec3<F64>]) -> F64 {
  var area = 0.0
  for k in 2..polygon.size {
    normal = (polygon[k - 1] - polygon[0]).cross(polygon[k] - polygon[0])
    area += normal.x.hypot(normal.y).hypot(normal.z) / 2.0
  }

  area
}
