// Divides a surface into regions: connected sets of cells that are all above a threshold, or all at
// or below it. A region is known by its root, which is its lowest-numbered cell.

import graph { UnionFind }
import ./cells { Edge }

spec fn are_roots(is_above: [Bool], roots: [Size]) -> Bool {
  roots.size == is_above.size and every cell, root in roots {
    root <= cell and is_above[root] == is_above[cell] and roots[root] == root
  }
}

// Divides the cells in two, without parting any that touch and are both above the threshold. Two
// such cells are joined by a path exactly when no such division parts them.
pub spec fn cuts_no_edge(side: [Bool], is_above: [Bool], edges: [Edge]) -> Bool {
  side.size == is_above.size and every edge in edges {
    if edge.a < side.size and edge.b < side.size and is_above[edge.a] and is_above[edge.b] {
      side[edge.a] == side[edge.b]
    }
  }
}

spec fn times_listed(groups: [List<Size>], cell: Int) -> Int {
  groups.sum(group => group.count(each => each == cell))
}

// Returns the root of each cell's region.
pub fn find_roots(is_above: [Bool], edges: [Edge]) -> List<Size> {
  claim are_roots(is_above, result)
  claim every edge in edges {
    if edge.a < is_above.size and edge.b < is_above.size and is_above[edge.a] == is_above[edge.b] {
      result[edge.a] == result[edge.b]
    }
  }

  claim every side: List<Bool> {
    if cuts_no_edge(side, is_above, edges) {
      every cell in 0..is_above.size {
        if is_above[cell] { side[result[cell]] == side[cell] }
      }
    }
  }

  var sets = UnionFind.new()
  for edge in edges {
    invariant every cell in 0..is_above.size {
      root = sets.smallest_in_set(cell)
      0 <= root <= cell and is_above[root] == is_above[cell] and sets.smallest_in_set(root) == root
    }

    invariant every side: List<Bool> {
      if cuts_no_edge(side, is_above, edges) {
        every cell in 0..is_above.size {
          if is_above[cell] { side[sets.smallest_in_set(cell)] == side[cell] }
        }
      }
    }

    if is_above[edge.a] == is_above[edge.b] { _ = sets.union(edge.a, edge.b) }
  }

  sets.labels(is_above.size)
}

// Numbers the regions from 0, in order of their roots. Returns each cell's number, and the count.
pub fn numbered(roots: [Size]) -> (List<Size>, Size) {
  var numbers = List<Size>.filled(roots.size, 0), count: Size = 0
  for cell, root in roots {
    numbers[cell] = if root == cell { count } else { numbers[root] }
    count += Int(root == cell)
  }

  (numbers, count)
}

// Returns the cells of each region that's above the threshold. Both are in order of number.
pub fn cells_above(is_above: [Bool], roots: [Size]) -> List<List<Size>> {
  proved require are_roots(is_above, roots)

  claim every cell in 0..roots.size { times_listed(result, cell) == Int(is_above[cell]) }
  claim every group in result {
    group.size > 0 and every cell in group { cell < roots.size }
  }

  claim every group in result {
    every cell in 0..roots.size {
      group.has(cell) == (is_above[cell] and roots[cell] == group[0])
    }
  }

  var groups = List<List<Size>>(), group_of = List<Size>.filled(roots.size, 0)
  for cell, root in roots {
    invariant every other in 0..roots.size {
      times_listed(groups, other) == Int(other < cell and is_above[other])
    }

    invariant every other in 0..cell {
      if is_above[other] {
        group_of[other] < groups.size and groups[group_of[other]][0] == roots[other]
      }
    }

    invariant every at, group in groups { is_above[group[0]] and group_of[group[0]] == at }
    invariant every group in groups {
      every other in 0..cell {
        group.has(other) == (is_above[other] and roots[other] == group[0])
      }
    }

    if not is_above[cell] { continue }
    if root == cell {
      group_of[cell] = groups.size
      groups.push([cell])
    } else {
      group_of[cell] = group_of[root]
      groups[group_of[root]].push(cell)
    }
  }

  groups
}
