import random
import vectors { vec2, vec3 }

fn Division.corners(self, piece: [Int; 3]) -> List<Vec3<F64>> {
  piece.map(cell => @positions[cell])
}

fn sides_of(corners: [Vec3<F64>]) -> List<F64> {
  [0, 1, 2].map(k => (corners[k] - corners[(k + 1) % 3]).length())
}

// This is negative if the corners go clockwise as they're seen from above.
fn area_from_above(corners: [Vec3<F64>]) -> F64 {
  (corners[1] - corners[0]).cross(corners[2] - corners[0]).z / 2.0
}

// Returns a triangle on the slope z = x + y, from fat to a thousand times as long as it's wide.
fn any_triangle(seed: u16) -> List<Vec3<F64>> {
  var rng = random.new(seed)
  length = 0.5 + 8.0 * rng.float()
  (along, width) = (length * (2.0 * rng.float() - 0.5), length * 1e-3.pow(rng.float().powi(3)))
  [(0.0, 0.0), (length, 0.0), (along, width)].map(((x, y)) => vec3(x, y, x + y))
}

test "the pieces are short enough, and tile their triangle with no cracks" (seed: u16) {
  corners = any_triangle(seed)
  division = Division.new(corners, [[0, 1, 2]], 1.0)
  expect division.positions.all(p => p.z.is_near(p.x + p.y, 1e-12))

  var area = 0.0, sides = Set<(Int, Int)>()
  for piece in division.pieces {
    expect sides_of(division.corners(piece)).all(side => side <= 1.0)
    expect area_from_above(division.corners(piece)) > 0.0
    area += area_from_above(division.corners(piece))
    for k in 0..3 { _ = sides.add((piece[k], piece[(k + 1) % 3])) }
  }

  // Only the triangle's own outline has a piece on just one side of it.
  outline = sides.keys().filter(((a, b)) => not sides.has((b, a)))
  length = outline.sum(((a, b)) => (division.positions[a] - division.positions[b]).length())
  expect length.is_near(sides_of(corners).sum(), 1e-9)
  expect area.is_near(area_from_above(corners), 1e-9 * area)

  // Equilateral pieces would need 2.3 for each unit of area, and 1 for each of outline.
  expect F64(division.pieces.size) <= 9.0 * 3.0.sqrt() * area + 2.0 * length
}

const kite = [vec3(0.0, 0.0, 0.0), vec3(3.0, 0.0, 0.0), vec3(0.0, 4.0, 0.0), vec3(9.0, 9.0, 0.0)]

test "a triangle that's short enough stays whole, even beside one that's divided" {
  division = Division.new(kite, [[0, 1, 2], [1, 2, 3]], 5.0)
  expect division.pieces[0] == [0, 1, 2] and division.pieces.size > 2
  expect Division.new(kite, [[0, 1, 2]], 4.999).pieces.size == 2
}

test "the back of a face shares its front's cells" {
  front = Division.new(kite, [[0, 1, 2]], 1.0)
  both = Division.new(kite, [[0, 1, 2], [0, 1, 2]], 1.0)
  expect both.positions == front.positions and both.pieces == front.pieces + front.pieces
}

test "too many cells are refused, whether it's for the area or for the sides" {
  expect Division.new(kite, [[0, 1, 2]], each(1e-3, 1e-9, 5e-324)) fails :too_many_cells(2_000_000)

  line = [vec3(0.0, 0.0, 0.0), vec3(1.0, 0.0, 0.0), vec3(3.0, 0.0, 0.0)]
  expect Division.new(line, [[0, 1, 2]], each(1e-7, 5e-324)) fails :too_many_cells(2_000_000)
}

// The shortest sides set the length of a run's steps.
test "a fat triangle's pieces have no short sides" (seed: u16) {
  var rng = random.new(seed)
  size = 2.0 + 8.0 * rng.float()
  apex = vec3(rng.float(), 0.6 + 0.4 * rng.float(), 0.0)
  corners = [vec3(0.0, 0.0, 0.0), vec3(1.0, 0.0, 0.0), apex].map(corner => corner * size)
  division = Division.new(corners, [[0, 1, 2]], 1.0)
  for piece in division.pieces {
    expect sides_of(division.corners(piece)).all(side => side > 0.2)
  }
}

test "any point of a piece is given the blend of that piece's cells" (seed: u16) {
  var rng = random.new(seed)
  corners = any_triangle(seed)
  division = Division.new(corners, [[0, 1, 2], [0, 1, 2]], 1.0)
  numbers = division.positions.map(_ => rng.float())
  whole = area_from_above(corners)
  for piece in division.pieces {
    // Two fifths of the points are on a side or at a corner.
    drawn = [1.0 + rng.float(), F64(rng.below(4)), F64(rng.below(5))]
    weights = drawn.map(weight => weight / drawn.sum())
    var point = Vec3<F64>.zero(), expected = 0.0
    for k, cell in piece {
      point += division.positions[cell] * weights[k]
      expected += numbers[cell] * weights[k]
    }

    second = area_from_above([corners[0], point, corners[2]]) / whole
    third = area_from_above([corners[0], corners[1], point]) / whole
    found = division.locator.number_at(rng.below(2), vec2(second, third), numbers)
    expect found.is_near(expected, 1e-9)
  }
}
