// Finds the vertices that are within a distance of each other, or are joined by a chain of such.
//
// They're sorted into a tree of boxes, and only boxes that are near each other are compared. Unlike
// a grid of buckets, that stays fast when the distance is tiny, or takes in whole crowds.

import graph { UnionFind }
import vectors { Vec3 }
import ./points { Bounds }

// Returns the lowest-numbered vertex of each vertex's group. One that isn't chosen is on its own.
pub fn find_leaders(positions: [Vec3<F64>], take chosen: List<Size>, reach: F64) -> List<Size> {
  require not chosen.is_empty()

  var tree = Tree { reach }
  _ = tree.add(positions, edit chosen)
  tree.groups.labels(positions.size)
}

// A box, with one of the vertices in it. It has two halves unless it's a single point.
data Node { bounds: Bounds, diagonal: F64, vertex: Size, halves: (Size, Size)? }

type Tree { reach: F64, nodes: List<Node> = [], groups: UnionFind = UnionFind.new() }

// Adds a node for these vertices, groups them among themselves, and returns the node's number.
// allow(may-not-terminate): each call halves a side of the box, which a float allows 2,100 times.
fn Tree.add(edit self, positions: [Vec3<F64>], edit vertices: [Size]) -> Size {
  bounds = Bounds.around(positions, vertices)
  var halves: (Size, Size)? = none
  if bounds.low == bounds.high {
    for vertex in vertices { _ = @groups.union(vertices[0], vertex) }
  } else {
    count = partition(positions, edit vertices, bounds)
    (lower, upper) =
      (@add(positions, edit vertices[..count]), @add(positions, edit vertices[count..]))
    @join(lower, upper)
    halves = (lower, upper)
  }

  @nodes.push(Node { bounds, diagonal: bounds.diagonal(), vertex: vertices[0], halves })
  @nodes.size - 1
}

// Moves the vertices in the lower half of the box to the front, and returns how many there are.
fn partition(positions: [Vec3<F64>], edit vertices: [Size], bounds: Bounds) -> Size {
  axis = (bounds.high - bounds.low).dominant_axis()
  low = bounds.low.component(axis)
  middle = low / 2.0 + bounds.high.component(axis) / 2.0
  var count = 0
  for i in 0..vertices.size {
    along = positions[vertices[i]].component(axis)

    // Between neighboring floats, the middle can round down to the low side.
    if along < middle or along == low {
      vertices.swap(count, i)
      count += 1
    }
  }

  count
}

// Groups each vertex of one node with those of the other that it can reach.
// allow(may-not-terminate): each call goes down a level of the tree on one side.
fn Tree.join(edit self, first: Size, second: Size) {
  (a, b) = (@nodes[first], @nodes[second])
  if a.bounds.gap_to(b.bounds) > @reach { return }

  // A box this small is all one group already, so one link to it is enough.
  are_small = max(a.diagonal, b.diagonal) <= @reach
  if are_small and @groups.find(a.vertex) == @groups.find(b.vertex) { return }

  (larger, other) = if a.diagonal >= b.diagonal { (a, second) } else { (b, first) }
  if larger.halves is some((lower, upper)) {
    @join(lower, other)
    @join(upper, other)
  } else {
    _ = @groups.union(a.vertex, b.vertex)
  }
}
