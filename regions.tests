type Cell = Int where 0 <= it < 12

// Keeps adding any cell above the threshold that touches one that has been reached.
fn reachable(start: Int, is_above: [Bool], edges: [(Cell, Cell)]) -> List<Int> {
  var reached = Set.of([start])
  for _ in 0..is_above.size {
    for (a, b) in edges {
      if reached.has(a) and is_above[b] { reached.add(b) }
      if reached.has(b) and is_above[a] { reached.add(a) }
    }
  }

  reached.keys().sorted()
}

test "the groups are the cells that paths join" (is_above: [Bool; 12], pairs: List<(Cell, Cell)>) {
  var expected = List<List<Int>>()
  for cell in 0..12 {
    if is_above[cell] { expected.push_unique(reachable(cell, is_above, pairs)) }
  }

  groups = cells_above(is_above, find_roots(is_above, pairs.map(((a, b)) => Edge { a, b })))
  expect groups.map(group => group.map(cell => Int(cell))) == expected
}

test "the cells below the threshold form regions too" {
  edges = List.filled_by(4, a => Edge { a, b: a + 1 })
  expect find_roots([false, false, true, false, false], edges) == [0, 0, 2, 3, 3]
}

expect numbered([0, 0, 2, 3, 2, 0]) == ([0, 0, 1, 2, 1, 0], 3)
