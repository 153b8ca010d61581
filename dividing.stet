// Divides triangles into pieces, until no side is longer than a limit.
//
// Each long side gets its new cells first, once for all the triangles along it, so there are no
// cracks. That makes a triangle a ring of cells. A ring is cut across its waist, and so are its
// halves, until they're triangles. Halving the triangles themselves would be simpler, but a sliver
// that's n times too long would become n^2 ever thinner slivers, where this makes about 2n.

import vectors { Vec3 }
import ./blending
import ./points { distance }
import ./problem { Problem }

// A surface of this many cells takes a few gigabytes to make.
pub const most_divided_cells = 2_000_000

// A new cell, which is this share of the way between two earlier ones.
pub data Blend { from: Size, to: Size, share: F64 }

pub type Division {
  longest: F64,
  // The new cells come after the old ones, and each has a blend.
  pub readonly positions: List<Vec3<F64>>,
  pub readonly blends: List<Blend> = [],
  pub readonly pieces: List<[Int; 3]> = [],
}

// The new cells on the side between two old ones, in order from the lower-numbered.
type Sides = Map<(Size, Size), List<Size>>

// One of the cells around a convex polygon, which is straight between its corners.
data Stop { cell: Size, is_corner: Bool }

// Each triangle lists three cells in rising order.
pub fn Division.new(positions: [Vec3<F64>], triangles: [[Size; 3]], longest: F64) -> Division
    fails Problem {
  var division = Division { longest, positions }
  division.check_area(triangles)
  sides = division.divide_sides(triangles)

  // The back of a face gets the same pieces as its front, so that they stay one sheet.
  var done = Map<[Size; 3], (Size, Size)>()
  for corners in triangles {
    ring = ring_around(corners, sides)
    if done.get(corners) is some((first, end)) {
      division.pieces.extend(copy division.pieces[first..end])
    } else {
      first = division.pieces.size
      division.fill(ring)
      if ring.size > 3 { done[corners] = (first, division.pieces.size) }
    }
  }

  division
}

// Fails at once if the cells can't fit. Each has less area than a square of the longest side.
fn Division.check_area(self, triangles: [[Size; 3]]) fails Problem {
  var squares = 0.0
  for corners in triangles {
    (a, b, c) = (@positions[corners[0]], @positions[corners[1]], @positions[corners[2]])
    if max(distance(a, b), max(distance(b, c), distance(c, a))) > @longest {
      squares += ((b - a) / @longest).cross((c - a) / @longest).length() / 2.0
    }
  }

  if squares > F64(most_divided_cells) { fail :too_many_cells(most_divided_cells) }
}

fn Division.divide_sides(edit self, triangles: [[Size; 3]]) -> Sides fails Problem {
  var sides = Sides()
  for [a, b, c] in triangles {
    for (from, to) in [(a, b), (b, c), (a, c)] {
      is_long = distance(@positions[from], @positions[to]) > @longest
      if is_long and not sides.has((from, to)) { sides[(from, to)] = @add_line(from, to) }
    }
  }

  sides
}

// Returns the new cells on the way from one old cell to another.
fn along(sides: Sides, from: Size, to: Size) -> List<Size> {
  cells = sides.get((min(from, to), max(from, to))) else return []
  if from < to { cells } else { cells.reversed() }
}

fn ring_around(corners: [Size; 3], sides: Sides) -> List<Stop> {
  var ring = List<Stop>()
  for k, corner in corners {
    ring.push(Stop { cell: corner, is_corner: true })
    for cell in along(sides, corner, corners[(k + 1) % 3]) {
      ring.push(Stop { cell, is_corner: false })
    }
  }

  ring
}

// Adds as few cells as it takes along a straight line, and returns them in order.
fn Division.add_line(edit self, from: Size, to: Size) -> List<Size> fails Problem {
  (start, end) = (@positions[from], @positions[to])
  if distance(start, end) <= @longest { return [] }

  var count = (distance(start, end) / @longest).ceil().to_int_clamped(2)
  while count - 1 <= most_divided_cells - @positions.size {
    shares = List.filled_by(count - 1, i => F64(i + 1) / F64(count))
    added = shares.map(share => blending.point_between(start, end, share))
    if are_within([start] + added + [end], @longest) {
      first = @positions.size
      @positions.extend(added)
      @blends.append(shares.map(share => Blend { from, to, share }))
      return List.filled_by(added.size, i => first + i)
    }

    // Rounding has left a side just too long.
    count += 1 + count / 64
  }

  fail :too_many_cells(most_divided_cells)
}

fn are_within(path: [Vec3<F64>], longest: F64) -> Bool {
  every i in 1..path.size { distance(path[i - 1], path[i]) <= longest }
}

// Cuts a polygon into triangles.
// allow(may-not-terminate): a cut either leaves smaller rings, or adds cells, which are limited.
fn Division.fill(edit self, ring: [Stop]) fails Problem {
  if ring is [a, b, c] { return @pieces.push([a.cell, b.cell, c.cell]) }

  (i, j) = find_waist(ring, @positions)
  cut = @add_line(ring[i].cell, ring[j].cell).map(cell => Stop { cell, is_corner: false })
  (start, end) = (Stop { ..ring[i], is_corner: true }, Stop { ..ring[j], is_corner: true })
  @fill([start] + ring[i + 1..j] + [end] + cut.reversed())
  @fill([end] + ring[j + 1..] + ring[..i] + [start] + cut)
}

// Returns the two stops to cut between, in order. The cut is halfway between two corners and square
// to the line between them, so it never runs along a side, even of a triangle that has no area.
fn find_waist(ring: [Stop], positions: [Vec3<F64>]) -> (Size, Size) {
  (p, q) = farthest_corners(ring, positions)
  (start, end) = (positions[ring[p].cell], positions[ring[q].cell])
  shares = ring.map(stop => points.share_along(start, end, positions[stop.cell]))
  others = List<Size>.filled_by(ring.size, i => i).filter(i => i != p and i != q)
  middle = others.min_by(i => (shares[i] - 0.5).abs()) else panic("a ring has more than two stops")
  across = others
      .filter(i => (p < i < q) != (p < middle < q))
      .min_by(i => (shares[i] - shares[middle]).abs())
    else panic("the corners aren't neighbors")
  (min(middle, across), max(middle, across))
}

// Returns the two corners that are farthest apart, in order, of those that aren't neighbors.
fn farthest_corners(ring: [Stop], positions: [Vec3<F64>]) -> (Size, Size) {
  corners = List<Size>.filled_by(ring.size, i => i).filter(i => ring[i].is_corner)
  var pairs = List<(Size, Size)>()
  for p in corners {
    for q in corners {
      if 1 < q - p < ring.size - 1 { pairs.push((p, q)) }
    }
  }

  pairs.max_by(((p, q)) => distance(positions[ring[p].cell], positions[ring[q].cell]))
    else panic("a ring of four stops has two such corners")
}
