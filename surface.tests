fn pairs(surface: Surface) -> List<(Int, Int)> {
  surface.edges().map(edge => (Int(edge.a), Int(edge.b)))
}

test "a grid's cells touch along their sides, and across the sides that wrap" {
  expect pairs(Surface.grid(2, 2)) == [(0, 1), (0, 2), (1, 3), (2, 3)]
  expect pairs(Surface.grid(3, 1, :x)) == [(0, 1), (1, 2), (2, 0)]
  expect pairs(Surface.grid(3, 1, :y)) == [(0, 1), (1, 2)]
  expect pairs(Surface.grid(1, 3, :y)) == [(0, 1), (1, 2), (2, 0)]
  expect pairs(Surface.grid(1, 1, :both)).is_empty()
  expect Surface.grid(5, 4, :both).edges().size == 40
}

test "a total weighs each amount by its cell's area" {
  expect Surface.grid(3, 1, spacing: 0.5).total([1.0, 2.0, 5.0]) == 2.0
}

test "a grid with no cells, or too many, is rejected" {
  (width, height) = each((0, 3), (3, 0), (-2, -2), (65_537, 65_536), (Int.max_value(), 2))
  expect Surface.grid(width, height) fails :bad_grid_size(_, _)
}

test "a spacing has to give cells an area" {
  spacing = each(0.0, -1.0, 1e-200, 1e200, F64.nan(), F64.infinity())
  expect Surface.grid(2, 2, spacing: spacing) fails :bad_spacing(_)
}
