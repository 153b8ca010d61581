// Divides triangles into pieces, until no side is longer than a limit.
//
// Each long side gets its new cells first, once for all the triangles along it, so there are no
// cracks. That makes a triangle a ring of cells. A ring is cut across its waist, and so are its
// halves, until they're triangles. Halving the triangles themselves would be simpler, but a sliver
// that's n times too long would become n^2 ever thinner slivers, where this makes about 2n.

import vectors { Vec3 }
import ./blending
import ./locating { Cut, Locator, Piece, Place }
import ./points { distance }
import ./problem { Problem }
import ./side_cuts

// A surface of this many cells takes about 2 GB to make.
pub const most_divided_cells = 2_000_000

// A cell as good as lies on a side if it's within this fraction of the longest side.
const flatness = 1e-3

// The longest side has to be this fraction of its ends' coordinates, which is some hundreds of
// times their rounding. Near that rounding, a cut may leave a polygon no smaller.
const finest = 1e-13

// A new cell, which is this share of the way between two earlier ones.
pub data Blend { from: Size, to: Size, share: F64 }

pub type Division {
  longest: F64,
  // The new cells come after the old ones, and each has a blend.
  pub readonly positions: List<Vec3<F64>>,
  pub readonly blends: List<Blend> = [],
  pub readonly pieces: List<[Int; 3]> = [],
  pub readonly locator: Locator = Locator {},
}

// The side between two old cells. Its new cells are in order from the lower-numbered end. The
// others lie on it too, but belong to flat triangles beside it.
data Side { cells: List<Size>, others: List<Size> }

type Sides = Map<(Size, Size), Side>

// One of the cells around a convex part of a triangle, which is straight between its corners. Their
// places go counterclockwise.
data Stop { cell: Size, place: Place, is_corner: Bool }

// Each triangle lists three cells in rising order.
pub fn Division.new(positions: [Vec3<F64>], triangles: [[Size; 3]], longest: F64) -> Division
    fails Problem {
  var division = Division { longest, positions }
  sides = if triangles.any(corners => division.is_too_long(corners)) {
    division.check_area(triangles)
    division.divide_sides(triangles)
  } else {
    Sides()
  }

  // The back of a face gets the same pieces as its front, so that they stay one sheet.
  var done = Map<[Size; 3], (Size, Size, Size)>()
  for corners in triangles {
    if done.get(corners) is some((root, first, end)) {
      division.locator.roots.push(root)
      division.pieces.extend(copy division.pieces[first..end])
    } else {
      (ring, first) = (division.ring_around(corners, sides), division.pieces.size)
      root = division.fill(ring)
      division.locator.roots.push(root)
      if ring.size > 3 { done[corners] = (root, first, division.pieces.size) }
    }
  }

  division
}

fn Division.is_too_long(self, corners: [Size; 3]) -> Bool {
  any k in 0..3 { @length(corners[k], corners[(k + 1) % 3]) > @longest }
}

// Fails at once if the cells can't fit. Each has less area than a square of the longest side.
fn Division.check_area(self, triangles: [[Size; 3]]) fails Problem {
  var squares = 0.0
  for corners in triangles {
    if not @is_too_long(corners) { continue }
    (a, b, c) = (@positions[corners[0]], @positions[corners[1]], @positions[corners[2]])
    squares += ((b - a) / @longest).cross((c - a) / @longest).length() / 2.0
  }

  if squares > F64(most_divided_cells) { fail :too_many_cells(most_divided_cells) }
}

// The shortest go first, so that a sliver's longest side can avoid the cells on its other two.
fn Division.divide_sides(edit self, triangles: [[Size; 3]]) -> Sides fails Problem {
  var facing = Map<(Size, Size), List<Size>>()
  for [a, b, c] in triangles {
    for (from, to, corner) in [(a, b, c), (b, c, a), (a, c, b)] {
      if @length(from, to) > @longest or @lies_within(flatness, corner, from, to) {
        facing.get_or_insert((from, to), []).push(corner)
      }
    }
  }

  var sides = Sides()
  for (from, to) in facing.keys().sorted_by(((a, b)) => @length(a, b)) {
    var near = Set<Size>()
    for corner in facing[(from, to)] {
      for cell in [corner] + lying_on(sides, from, corner) + lying_on(sides, corner, to) {
        if @lies_within(side_cuts.elbow_room, cell, from, to) { near.add(cell) }
      }
    }

    obstacles = near.map(cell => @share_along(cell, from, to)).sorted()
    others = near.keys().filter(cell => @lies_within(flatness, cell, from, to))
    sides[(from, to)] = Side { cells: @add_line(from, to, obstacles), others }
  }

  sides
}

fn Division.length(self, from: Size, to: Size) -> F64 { distance(@positions[from], @positions[to]) }

fn Division.share_along(self, cell: Size, from: Size, to: Size) -> F64 {
  points.share_along(@positions[from], @positions[to], @positions[cell])
}

// Whether the cell is beside a side, by no more than this fraction of the longest side.
fn Division.lies_within(self, fraction: F64, cell: Size, from: Size, to: Size) -> Bool {
  share = @share_along(cell, from, to)
  foot = blending.point_between(@positions[from], @positions[to], share)
  0.0 < share < 1.0 and distance(foot, @positions[cell]) <= fraction * @longest
}

fn lying_on(sides: Sides, a: Size, b: Size) -> List<Size> {
  side = sides.get((min(a, b), max(a, b))) else return []
  side.cells + side.others
}

fn Division.ring_around(self, corners: [Size; 3], sides: Sides) -> List<Stop> {
  stops =
    [0, 1, 2].map(k => Stop { cell: corners[k], place: locating.corner_places[k], is_corner: true })
  var ring = List<Stop>()
  for k, stop in stops {
    next = stops[(k + 1) % 3]
    (low, high) = if stop.cell < next.cell { (stop, next) } else { (next, stop) }
    ring.push(stop)
    if sides.get((low.cell, high.cell)) is some(side) {
      between = @stops_along(low, high, side.cells)
      ring.append(if stop.cell < next.cell { between } else { between.reversed() })
    }
  }

  ring
}

// Takes the cells that were added on the line from one stop to the other.
fn Division.stops_along(self, from: Stop, to: Stop, cells: [Size]) -> List<Stop> {
  first_new = @positions.size - @blends.size
  cells.map(cell => {
    Stop {
      cell,
      place: from.place.mix(to.place, @blends[cell - first_new].share),
      is_corner: false,
    }
  })
}

// Adds the cells that a straight line needs, and returns them in order.
fn Division.add_line(edit self, from: Size, to: Size, obstacles: [F64] = []) -> List<Size>
    fails Problem {
  (start, end) = (@positions[from], @positions[to])
  if distance(start, end) <= @longest { return [] }

  var count = (distance(start, end) / @longest).ceil().to_int_clamped(2)
  while count - 1 <= most_divided_cells - @positions.size {
    if @longest < finest * start.abs().max(end.abs()).max_abs_component() {
      fail :too_fine(@longest)
    }

    shares = side_cuts.cuts(count, obstacles)
    if shares.size > most_divided_cells - @positions.size { break }

    added = shares.map(share => blending.point_between(start, end, share))
    if are_within([start] + added + [end], @longest) {
      first = @positions.size
      @positions.extend(added)
      @blends.append(shares.map(share => Blend { from, to, share }))
      return List.filled_by(added.size, i => first + i)
    }

    // Rounding has left a side just too long.
    count += 1 + count / 64
  }

  fail :too_many_cells(most_divided_cells)
}

fn are_within(path: [Vec3<F64>], longest: F64) -> Bool {
  every i in 1..path.size { distance(path[i - 1], path[i]) <= longest }
}

// Cuts a polygon into triangles, and returns the number of its node in the locator.
// allow(may-not-terminate): a cut either leaves smaller rings, or adds cells, which are limited.
fn Division.fill(edit self, ring: [Stop]) -> Size fails Problem {
  if ring is [a, b, c] {
    @pieces.push([a.cell, b.cell, c.cell])
    piece = Piece { cells: [a.cell, b.cell, c.cell], places: [a.place, b.place, c.place] }
    return @locator.add(:piece(piece))
  }

  (i, j) = find_waist(ring, @positions)
  (start, end) = (Stop { ..ring[i], is_corner: true }, Stop { ..ring[j], is_corner: true })
  cells = @add_line(start.cell, end.cell)
  cut = @stops_along(start, end, cells)
  right = @fill([start] + ring[i + 1..j] + [end] + cut.reversed())
  left = @fill([end] + ring[j + 1..] + ring[..i] + [start] + cut)
  @locator.add(:cut(Cut { from: start.place, to: end.place, left, right }))
}

// Returns the two stops to cut between, in order. The cut is halfway between two corners and square
// to the line between them, so it never runs along a side, even of a triangle that has no area.
fn find_waist(ring: [Stop], positions: [Vec3<F64>]) -> (Size, Size) {
  (p, q) = farthest_corners(ring, positions)
  (start, end) = (positions[ring[p].cell], positions[ring[q].cell])
  shares = ring.map(stop => points.share_along(start, end, positions[stop.cell]))
  others = List<Size>.filled_by(ring.size, i => i).filter(i => i != p and i != q)
  middle = others.min_by(i => (shares[i] - 0.5).abs()) else panic("a ring has more than two stops")
  across = others
      .filter(i => (p < i < q) != (p < middle < q))
      .min_by(i => (shares[i] - shares[middle]).abs())
    else panic("the corners aren't neighbors")
  (min(middle, across), max(middle, across))
}

// Returns the two corners that are farthest apart, in order, of those that aren't neighbors.
fn farthest_corners(ring: [Stop], positions: [Vec3<F64>]) -> (Size, Size) {
  corners = List<Size>.filled_by(ring.size, i => i).filter(i => ring[i].is_corner)
  var pairs = List<(Size, Size)>()
  for p in corners {
    for q in corners {
      if 1 < q - p < ring.size - 1 { pairs.push((p, q)) }
    }
  }

  pairs.max_by(((p, q)) => distance(positions[ring[p].cell], positions[ring[q].cell]))
    else panic("a ring of four stops has two such corners")
}
