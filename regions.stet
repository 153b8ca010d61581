// Divides a surface into regions: connected sets of cells that are all above a threshold, or all at
// or below it. A region is known by its root, which is its lowest-numbered cell.

import graph { UnionFind }
import ./cells { Edge }

// Returns the root of each cell's region.
pub fn find_roots(is_above: [Bool], edges: [Edge]) -> List<Size> {
  var sets = UnionFind.new()
  for edge in edges {
    if is_above[edge.a] == is_above[edge.b] { _ = sets.union(edge.a, edge.b) }
  }

  sets.labels(is_above.size)
}

// Returns the cells of each region that's above the threshold. Both are in order of number.
pub fn cells_above(is_above: [Bool], roots: [Size]) -> List<List<Size>> {
  var groups = List<List<Size>>(), group_of = List<Size>.filled(roots.size, 0)
  for cell, root in roots {
    if not is_above[cell] { continue }
    if root == cell {
      group_of[cell] = groups.size
      groups.push([cell])
    } else {
      group_of[cell] = group_of[root]
      groups[group_of[root]].push(cell)
    }
  }

  groups
}
