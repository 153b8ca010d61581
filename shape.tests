import vectors { vec3 }
import ./fixtures/meshes

// Returns the shape of the first region where `depth` is positive, on a surface of 900 cells.
fn shape_on(surface: Surface, depth: fn(F64, F64) -> F64, width: Int = 30) -> Shape {
  amounts = List.filled_by(900, cell => depth(F64(cell % width), F64(cell / width)))
  is_above = amounts.map(amount => amount > 0.0)
  roots = regions.find_roots(is_above, surface.edges())
  first = is_above.find(true) else panic("nothing is drawn")
  measure(surface, OpenCells.all(900), amounts, 0.0, roots).around(first)
}

// Its triangles wind both ways.
fn flat_mesh() -> Surface {
  var triangles = meshes.triangles_of_sheet(30, 30)
  for i in 1..triangles.size by 2 { triangles[i].swap(1, 2) }
  Surface.mesh(List.filled_by(900, i => vec3(F64(i % 30), 0.0, F64(i / 30))), triangles)
}

fn either_surface() -> Surface {
  if each(true, false) { Surface.grid(30, 30) } else { flat_mesh() }
}

test "a disc is round, and so is the half or quarter of one that a border leaves" {
  (cx, cy, part) = each((14.3, 15.1, 1.0), (0.0, 15.1, 0.5), (29.0, 0.0, 0.25))
  shape = shape_on(either_surface(), (x, y) => 8.0 - (x - cx).hypot(y - cy))
  expect shape.area.is_near(part * pi * 64.0, 1.0)
  expect shape.outline.is_near(part * pi * 16.0, 0.1)
  expect shape.turning.is_near(part * 2.0 * pi, 1e-9)
  expect shape.roundness().is_near(1.0, 0.01)
}

test "a spot stops being round at about three times as long as it's wide" {
  (ratio, is_round) = each((2.0, true), (2.8, true), (3.4, false))
  shape = shape_on(either_surface(), (x, y) => {
    beyond = max((x - 14.5).abs() - 3.0 * (ratio - 1.0), 0.0)
    3.0 - beyond.hypot(y - 14.2)
  })

  expect shape.is_round() == is_round
}

test "a ring or a wide band has no roundness" {
  surface = either_surface()
  expect shape_on(surface, (x, y) => 4.0 - ((x - 15.0).hypot(y - 15.0) - 7.0).abs()).roundness()
    == 0.0
  expect shape_on(surface, (x, _) => 10.5 - (x - 15.0).abs()).roundness() == 0.0
  expect shape_on(surface, (x, _) => 14.5 - x).roundness() == 0.0
}

test "a disc that crosses the sides of a wrapped grid is whole, and is measured in the grid's units" {
  shape = shape_on(
    Surface.grid(30, 30, :both, 0.5),
    (x, y) => 8.0 - min(x, 30.0 - x).hypot(min(y, 30.0 - y)),
  )
  expect shape.area.is_near(pi * 16.0, 0.25) and shape.roundness().is_near(1.0, 0.01)
}

test "each form has a shape that takes it" {
  surface = either_surface()
  expect shape_on(surface, (x, y) => 8.0 - (x - 14.3).hypot(y - 15.1)).form() == :closed
  expect shape_on(surface, (x, y) => 28.5 - x - y).form() == :straight_cut
  expect shape_on(surface, (x, y) => 30.0 - (x + 15.0).hypot(y - 14.5)).form() == :front
  expect shape_on(surface, (x, y) => 3.0 - (x - 14.5).hypot(max(y - 12.0, 0.0))).form() == :stub
  expect shape_on(surface, (x, y) => 8.0 - (x - 5.0).hypot(y - 15.1)).form() == :cut_disc
  expect shape_on(surface, (x, y) => 6.5 - x - y).form() == :cut_disc

  strip = Surface.grid(150, 6)
  band = shape_on(strip, (x, y) => 2.6 - max((x - 74.5).abs() - 15.0, 0.0).hypot(y - 2.5), 150)
  expect band.form() == :band
}
