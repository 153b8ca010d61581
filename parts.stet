// Divides a surface into the parts that walls and gaps cut off from each other. Neither substance
// flows from one to another, so each runs as it would alone.

import graph { UnionFind }
import ./amounts { Pair, Which }
import ./spreading { Spreading }

// The cells of each part.
pub type Parts = List<List<Size>>

pub spec fn covers(parts: [List<Size>], count: Int) -> Bool {
  (every cell in 0..count {
    any cells in parts { cells.has(cell) }
  })
    and every cells in parts {
      cells.size > 0 and every cell in cells { cell < count }
    }
}

// The cells that exchange nothing with any other are one part. They can hold no balance, and there
// may be millions of them.
pub fn find(spreading: Pair<Spreading>, count: Size) -> Parts {
  claim covers(result, count)

  var sets = UnionFind.new(), is_lone = List.filled(count, true)
  for which in Which.all {
    spreading.of(which).each_flow((a, b) => {
      _ = sets.union(a, b)
      (is_lone[a], is_lone[b]) = (false, false)
    })
  }

  if is_lone.find(true) is some(first) {
    for cell in first..count {
      if is_lone[cell] { _ = sets.union(first, cell) }
    }
  }

  var parts = Parts(), part_of = List<Size>.filled(count, 0)
  for cell, root in sets.labels(count) {
    invariant every other in 0..cell {
      part_of[other] < parts.size and parts[part_of[other]].has(other)
    }

    if root < cell {
      part_of[cell] = part_of[root]
      parts[part_of[cell]].push(cell)
    } else {
      part_of[cell] = parts.size
      parts.push([cell])
    }
  }

  parts
}
