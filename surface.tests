import vectors { vec3 }

fn pairs(surface: Surface) -> List<(Int, Int)> {
  surface.edges().map(edge => (Int(edge.a), Int(edge.b)))
}

test "a grid's cells touch along their sides, and across the sides that wrap" {
  expect pairs(Surface.grid(2, 2)) == [(0, 1), (0, 2), (1, 3), (2, 3)]
  expect pairs(Surface.grid(3, 1, :x)) == [(0, 1), (1, 2), (2, 0)]
  expect pairs(Surface.grid(3, 1, :y)) == [(0, 1), (1, 2)]
  expect pairs(Surface.grid(1, 3, :y)) == [(0, 1), (1, 2), (2, 0)]
  expect pairs(Surface.grid(1, 1, :both)).is_empty()
  expect Surface.grid(5, 4, :both).edges().size == 40
}

test "a total weighs each amount by its cell's area" {
  expect Surface.grid(3, 1, spacing: 0.5).total([1.0, 2.0, 5.0]) == 2.0
}

test "a grid with no cells, or too many, is rejected" {
  (width, height) = each((0, 3), (3, 0), (-2, -2), (65_537, 65_536), (Int.max_value(), 2))
  expect Surface.grid(width, height) fails :bad_grid_size(_, _)
}

test "a spacing has to give cells an area" {
  spacing = each(0.0, -1.0, 1e-200, 1e200, F64.nan(), F64.infinity())
  expect Surface.grid(2, 2, spacing: spacing) fails :bad_spacing(_)
}

const square = [vec3(0.0, 0.0, 0.0), vec3(1.0, 0.0, 0.0), vec3(1.0, 1.0, 0.0), vec3(0.0, 1.0, 0.0)]

test "a mesh's cells touch along its edges, and a triangle that repeats a vertex is skipped" {
  surface = Surface.mesh(square, [[0, 1, 2], [1, 3, 3], [0, 2, 3]])
  expect pairs(surface) == [(0, 1), (1, 2), (0, 2), (2, 3), (0, 3)]
  expect surface.total([2.0; 4]).is_near(2.0, 1e-12)
}

test "a broken mesh is rejected" {
  expect Surface.mesh([], []) fails :bad_vertex_count(0)
  expect Surface.mesh(square, [[0, 1, 2], [0, 2, each(-1, 4)]]) fails :missing_corner(1)
  expect Surface.mesh(square, [[0, 1, 2]]) fails :no_area(3)
  expect Surface.mesh([square[0], square[1], square[1]], [[0, 1, 2]]) fails :doubled_corner(0)
  expect Surface.mesh([square[1]; 3], [[0, 1, 2]]) fails :doubled_corner(0)

  nowhere = vec3(0.0, 0.0, each(F64.nan(), F64.infinity()))
  expect Surface.mesh([square[0], square[1], nowhere], [[0, 1, 2]]) fails :bad_vertex(2)
}

test "a mesh whose areas don't fit in a float is rejected" {
  scale = each(1e-200, 1e200)
  expect Surface.mesh(square.map(p => p * scale), [[0, 1, 2], [0, 2, 3]]) fails :no_area(0)
}

test "a triangle's shortest side has to be a millionth of its longest, in any units" {
  (gap, unit) = (each(5e-7, 2e-6), each(1e-6, 1.0, 1e6))
  points = [square[0], square[1], square[3], vec3(1.0, -gap, 0.0)].map(point => point * unit)
  if gap < 1e-6 {
    expect Surface.mesh(points, [[0, 1, 2], [0, 3, 1]]) fails :doubled_corner(1)
  } else {
    expect Surface.mesh(points, [[0, 1, 2], [0, 3, 1]]) succeeds
  }
}

expect "{Problem.doubled_corner(1)}"
  == "triangle 1 has a side under a millionth of its longest: merge its close vertices"
