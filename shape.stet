// Measures how round each region is.
//
// A region's outline is the contour at the threshold, found by interpolating between cells. Its
// roundness is 2 * turning * area / length^2, where the turning is how far the outline bends around
// the region. That's 1 for a disc, and also for the half or quarter of one that a border leaves.
// It falls toward 0 as a spot is stretched, and is 0 for a ring, or a band that goes around a tube
// or from side to side, however short and wide, since such an outline doesn't bend at all.

import math { pi }
import vectors { Vec3 }
import ./contours { Contours }
import ./surface { Surface }

// A spot with round ends that's three times as long as it's wide is just rounder than this.
const least_roundness = 2.0 / 3.0

// A spot in the corner of a grid turns twice as much as this. The end of a slightly tapered tube
// turns less, though its area can be large enough to make it seem round.
const least_turning = pi / 4.0

pub data Shape {
  area: F64 = 0.0,
  outline: F64 = 0.0,
  turning: F64 = 0.0,
  // How many straight segments the outline has, and its length once they've been smoothed.
  segments: Size = 0,
  smoothed: F64 = 0.0,
}

pub fn Shape.roundness(self) -> F64 {
  if @outline == 0.0 or @turning < least_turning { return 0.0 }

  // Smoothing takes out the zigzags, but also shrinks a small disc, and that part is put back.
  length = min(@outline, @smoothed / contours.left_by_smoothing(@turning / F64(@segments)))
  2.0 * @turning * (@area / length) / length
}

pub fn Shape.is_round(self) -> Bool { @roundness() >= least_roundness }

// Returns a list that has each region's shape at the position of its root.
pub fn measure(surface: Surface, amounts: [F64], threshold: F64, roots: [Size]) -> List<Shape> {
  var shapes = List.filled(roots.size, Shape {}), piece = List<Vec3<F64>>()
  var outlines = Contours.new()
  surface.each_facet((cells, points) => {
    if cells.all(cell => roots[cell] == roots[cells[0]]) {
      shapes[roots[cells[0]]].area += area_of(points)
      return
    }

    // The contour cuts off each run of corners that are in one region.
    count = cells.size
    for first, cell in cells {
      previous = (first + count - 1) % count
      if roots[cells[previous]] == roots[cell] { continue }

      piece.clear()
      piece.push(crossing(cells, points, amounts, threshold, previous))
      var at = first
      while roots[cells[at]] == roots[cell] {
        piece.push(points[at])
        at = (at + 1) % count
      }

      last = (at + count - 1) % count
      piece.push(crossing(cells, points, amounts, threshold, last))
      span = piece[piece.size - 1] - piece[0]
      outlines.add(roots[cell], (cell, cells[previous]), (cells[last], cells[at]), span)

      edit shape = shapes[roots[cell]]
      shape.area += area_of(piece)
      shape.outline += span.length()
      shape.segments += 1

      // This is the turning of a curve that crosses the facet's sides at right angles.
      shape.turning += pi
      for k in 0..piece.size - 2 { shape.turning -= outer_angle(points, (first + k) % count) }
    }
  })

  for root, length in outlines.smoothed_lengths(roots.size) { shapes[root].smoothed = length }
  shapes
}

// Returns where the contour crosses the side of a facet that runs from this corner to the next.
fn crossing(
  cells: [Size],
  points: [Vec3<F64>],
  amounts: [F64],
  threshold: F64,
  corner: Int,
) -> Vec3<F64> {
  next = (corner + 1) % cells.size
  (near, far) = (amounts[cells[corner]], amounts[cells[next]])
  points[corner].mix(points[next], (threshold - near) / (far - near))
}

// Returns how far a walk around a polygon turns at one corner.
fn outer_angle(polygon: [Vec3<F64>], corner: Int) -> F64 {
  arriving =
    (polygon[corner] - polygon[(corner + polygon.size - 1) % polygon.size]).normalize_or_zero()
  leaving = (polygon[(corner + 1) % polygon.size] - polygon[corner]).normalize_or_zero()
  arriving.cross(leaving).length().atan2(arriving.dot(leaving))
}

// The polygon has to be convex.
fn area_of(polygon: [Vec3<F64>]) -> F64 {
  var area = 0.0
  for k in 2..polygon.size {
    normal = (polygon[k - 1] - polygon[0]).cross(polygon[k] - polygon[0])
    area += normal.x.hypot(normal.y).hypot(normal.z) / 2.0
  }

  area
}
