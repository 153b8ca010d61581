// Cuts the flat polygons between the cells' centers along the contour at a threshold.
//
// `region_of` has a number for each cell, which is the same just for the cells of one region.

import math { pi }
import vectors { Vec3 }
import ./contours { Crossing, Segment }
import ./open_cells { OpenCells }
import ./surface { Surface }

// A triangle or a square, with the cell and the position at each of its corners.
pub type Facet { cells: [Size], points: [Vec3<F64>] }

// What the contour cuts off a facet for one region: its area, the segment that cuts it off, and
// where that starts and ends.
pub data Slice { area: F64, segment: Segment, from: Crossing, to: Crossing }

// Visits the facets that lie between open cells. Of a square with one shut corner that's the other
// half, so that a slanting wall is a straight border and not a staircase.
pub fn each_open(surface: Surface, open: OpenCells, region_of: [Size], visit: fn(Facet)) {
  surface.each_facet((cells, points) => {
    shut = cells.find_where(cell => not open.has(cell)) else return visit(Facet { cells, points })
    if cells.size < 4 { return }

    (a, b, c) = ((shut + 1) % 4, (shut + 2) % 4, (shut + 3) % 4)
    (half, corners) = ([cells[a], cells[b], cells[c]], [points[a], points[b], points[c]])

    // The ends of the diagonal don't touch, so they can be in two regions with no contour between.
    has_three_regions =
      [(a, b), (b, c), (c, a)].all(((i, j)) => region_of[cells[i]] != region_of[cells[j]])
    if half.all(cell => open.has(cell)) and not has_three_regions {
      visit(Facet { cells: half, points: corners })
    }
  })
}

pub fn Facet.area(self) -> F64 { area_of(@points) }

// Returns the region that has all its corners, if one does.
pub fn Facet.only_region(self, region_of: [Size]) -> Size? {
  first = region_of[@cells[0]]
  if @cells.all(cell => region_of[cell] == first) { first } else { none }
}

// Visits a slice for each run of corners that are in one region, unless that's all of them.
pub fn Facet.each_slice(self, amounts: [F64], threshold: F64, region_of: [Size], visit: fn(Slice)) {
  (cells, count) = (@cells, @cells.size)
  (breadth, facet_length) = proportions(@points)
  for first, cell in cells {
    previous = corner_before(first, count)
    (region, beyond) = (region_of[cell], region_of[cells[previous]])
    if beyond == region { continue }

    // The slice has up to three of the facet's corners, between two points of the contour.
    var polygon = [@crossing(amounts, threshold, previous); 5], corners = 0, next = first
    while region_of[cells[next]] == region {
      corners += 1
      polygon[corners] = @points[next]
      next = corner_after(next, count)
    }

    last = corner_before(next, count)
    polygon[corners + 1] = @crossing(amounts, threshold, last)
    span = polygon[corners + 1] - polygon[0]
    turning = @turning_around(first, corners)
    slant = angle_between(@points[previous] - @points[first], span)
    visit(Slice {
      area: area_of(polygon[..corners + 2]),
      segment: Segment { region, beyond, span, slant, turning, breadth, facet_length },
      from: (cell, cells[previous]),
      to: (cells[last], cells[next]),
    })
  }
}

// Returns where the contour crosses the side that runs from this corner to the next.
fn Facet.crossing(self, amounts: [F64], threshold: F64, corner: Int) -> Vec3<F64> {
  next = corner_after(corner, @cells.size)
  (near, far) = (amounts[@cells[corner]], amounts[@cells[next]])
  @points[corner].mix(@points[next], (threshold - near) / (far - near))
}

// Returns the turning of a curve that goes around a run of corners, and crosses the facet's sides
// at right angles.
fn Facet.turning_around(self, first: Int, corners: Int) -> F64 {
  var turning = pi
  for k in 0..corners { turning -= outer_angle(@points, (first + k) % @points.size) }
  turning
}

fn corner_before(corner: Int, count: Int) -> Int {
  if corner == 0 { count - 1 } else { corner - 1 }
}

fn corner_after(corner: Int, count: Int) -> Int {
  if corner == count - 1 { 0 } else { corner + 1 }
}

// Returns a facet's smallest angle and its longest side.
fn proportions(facet: [Vec3<F64>]) -> (F64, F64) {
  if facet.size == 4 { return (pi / 2.0, (facet[1] - facet[0]).length()) }

  var shortest = 0, sides = [0.0; 3]
  for k in 0..3 {
    sides[k] = (facet[(k + 1) % 3] - facet[k]).length()
    if sides[k] < sides[shortest] { shortest = k }
  }

  (pi - outer_angle(facet, (shortest + 2) % 3), max(max(sides[0], sides[1]), sides[2]))
}

// Returns how far a walk around a polygon turns at one corner.
fn outer_angle(polygon: [Vec3<F64>], corner: Int) -> F64 {
  (before, after) = (corner_before(corner, polygon.size), corner_after(corner, polygon.size))
  angle_between(polygon[corner] - polygon[before], polygon[after] - polygon[corner])
}

fn angle_between(a: Vec3<F64>, b: Vec3<F64>) -> F64 {
  (from, to) = (a.normalize_or_zero(), b.normalize_or_zero())
  from.cross(to).length().atan2(from.dot(to))
}

// The polygon has to be convex.
fn area_of(polygon: [Vec3<F64>]) -> F64 {
  var area = 0.0
  for k in 2..polygon.size {
    normal = (polygon[k - 1] - polygon[0]).cross(polygon[k] - polygon[0])
    area += normal.x.hypot(normal.y).hypot(normal.z) / 2.0
  }

  area
}
