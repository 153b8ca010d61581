import vectors { vec3 }
import ./grid { Wrap }
import ./surface { Surface }

fn parts_of(surface: Surface, u_rates: [F64], v_rates: [F64]) -> Parts {
  spreading = Pair { u: Spreading.new(surface, u_rates), v: Spreading.new(surface, v_rates) }
  find(spreading, surface.cell_count())
}

test "two cells share a part if a path joins them that one substance or the other can take" (
  u_spreads: [Bool; 12],
  v_spreads: [Bool; 12],
  wrap: Wrap,
) {
  surface = Surface.grid(4, 3, wrap)
  var lowest = List.filled_by(12, cell => cell)
  for _ in 0..12 {
    for edge in surface.edges() {
      if [u_spreads, v_spreads].any(spreads => spreads[edge.a] and spreads[edge.b]) {
        least = min(lowest[edge.a], lowest[edge.b])
        (lowest[edge.a], lowest[edge.b]) = (least, least)
      }
    }
  }

  expected = List<Size>.filled_by(12, cell => cell).group_by(cell => {
    if lowest.count(each => each == lowest[cell]) == 1 { -1 } else { lowest[cell] }
  })

  rates = [u_spreads, v_spreads].map(spreads => spreads.map(each => F64(Int(each))))
  expect parts_of(surface, rates[0], rates[1]) == expected.values()
}

// Nothing flows along the diagonal of a square.
test "on a mesh, cells that touch are still cut off if nothing flows between them" {
  points = List.filled_by(6, i => vec3(F64(i / 2), F64(i % 2), 0.0))
  strip = Surface.mesh(points, [[0, 2, 3], [0, 3, 1], [2, 4, 5], [2, 5, 3]])
  rates = [1.0, 0.0, 0.0, 1.0, 1.0, 1.0]
  expect parts_of(strip, rates, rates) == [[0, 1, 2], [3, 4, 5]]
}
