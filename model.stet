// A model as it's exported, with its vertices split along the texture's seams.

import vectors { Vec2, Vec3, vec2 }
import ./baking
import ./blending
import ./cells { max_cells }
import ./dividing { Blend, Division }
import ./locating { Locator }
import ./margins
import ./merging
import ./picture { Picture, PictureSide }
import ./points { Bounds, distance }
import ./problem { Problem }
import ./surface { Surface }

// The default merge distance, as a fraction of the diagonal of the model's bounding box.
const default_closeness = 1e-6

// A position, and the texture coordinates there.
pub data Vertex { position: Vec3<F64>, s: F64, t: F64 }

pub type Model {
  pub readonly surface: Surface,
  // Where each cell is.
  pub readonly positions: List<Vec3<F64>>,
  // Each vertex's cell, if it has one.
  pub readonly cells: List<Size?>,
  // The vertices that some triangle names.
  named: List<Size>,
  // How each of the last cells was made by dividing.
  blends: List<Blend>,
  // The texture coordinates of each triangle that was kept, in the order of its cells.
  patches: List<[Vec2<F64>; 3]>,
  locator: Locator,
}

// Vertices that are no farther apart than the merge distance become one cell. By default it's a
// millionth of the diagonal of the bounding box. If a longest side is given, triangles are then
// divided until no side is longer.
pub fn Model.new(
  vertices: [Vertex],
  triangles: [[Int; 3]],
  merge_distance: F64? = none,
  longest_side: F64? = none,
) -> Model fails Problem {
  if merge_distance is some(given) and not (0.0 <= given <= F64.max_value()) {
    fail :bad_merge_distance(given)
  }

  if longest_side is some(given) and not (0.0 < given <= F64.max_value()) {
    fail :bad_longest_side(given)
  }

  named = find_named(vertices, triangles)
  merged = Merged.new(vertices.map(vertex => vertex.position), triangles, named, merge_distance)

  // Dividing comes before the slower work on the surface, so that too many cells are told promptly.
  longest = longest_side else F64.infinity()
  division = Division.new(merged.positions, merged.faces.map(face => face.cells), longest)
  var surface = merged.surface()
  if not division.blends.is_empty() {
    // The whole triangles were valid, so only rounding can have spoiled their pieces.
    surface = surface.divided(division.positions, division.pieces) catch _ {
      fail :too_fine(longest)
    }
  }

  Model {
    surface,
    positions: division.positions,
    cells: merged.cells,
    named,
    blends: division.blends,
    patches: merged.faces.map(face => face.texture_coordinates(vertices)),
    locator: division.locator,
  }
}

// Takes a number for each vertex, and returns one for each cell. A merged cell has the least of its
// vertices' numbers, so a wall that's painted on one side of a seam holds. One that dividing
// made has the linear blend of its triangle's three cells.
pub fn Model.carry(self, numbers: [F64]) -> List<F64> fails Problem {
  claim if numbers.size == @cells.size and blending.all_finite(numbers) {
    succeeds and takes_least(result, @cells, numbers)
  }

  if numbers.size != @cells.size { fail :not_one_per_vertex(numbers.size, @cells.size) }
  if @named.first_where(vertex => not numbers[vertex].is_finite()) is some(vertex) {
    fail :bad_number_at_vertex(vertex)
  }

  var carried = List.filled(@positions.size - @blends.size, F64.infinity())
  for vertex, found in @cells {
    invariant if blending.all_finite(numbers) {
      takes_least(carried, @cells[..vertex], numbers)
        and every cell, number in carried { number == F64.infinity() or @cells[..vertex].has(cell) }
    }

    if found is some(cell) { carried[cell] = min(carried[cell], numbers[vertex]) }
  }

  for blend in @blends {
    invariant if blending.all_finite(numbers) { takes_least(carried, @cells, numbers) }

    carried.push(blending.between(carried[blend.from], carried[blend.to], blend.share))
  }

  carried
}

// Each vertex's cell has the number of one of its vertices, and no more than any other's.
spec fn takes_least(carried: [F64], cells: [Size?], numbers: [F64]) -> Bool {
  cells.size <= numbers.size and every vertex, found in cells {
    if found is some(cell) {
      cell < carried.size
        and carried[cell] <= numbers[vertex]
        and any other, its_cell in cells { its_cell == found and carried[cell] == numbers[other] }
    }
  }
}

// Takes a number for each cell, and lays them out by the texture coordinates. A texel that no
// triangle covers copies the nearest one within the margin that's covered.
pub fn Model.bake(self, numbers: [F64], width: Int, height: Int, margin: F64 = 4.0) -> Picture
    fails Problem {
  claim succeeds
    == (1 <= width <= 8192
      and 1 <= height <= 8192
      and margin >= 0.0
      and margin.is_finite()
      and numbers.size == @positions.size
      and blending.all_finite(numbers))
  claim if succeeds { result.width == width and result.height == height }
  claim if succeeds { blending.all_in_range(result.texels, numbers) }

  (some(columns), some(rows)) =
    (PictureSide.of(width), PictureSide.of(height)) else fail :bad_picture_size(width, height)
  if not (0.0 <= margin <= F64.max_value()) { fail :bad_margin(margin) }
  if numbers.size != @positions.size { fail :not_one_per_cell(numbers.size, @positions.size) }
  if numbers.find_where(number => not number.is_finite()) is some(cell) {
    fail :bad_number_in_cell(cell)
  }

  var texels = baking.cover(@patches, @locator, numbers, columns, rows)
  margins.fill(edit texels, columns, rows, margin)
  Picture.new(columns, rows, texels)
}

// Returns the vertices that some triangle names, in order, once they've been checked.
fn find_named(vertices: [Vertex], triangles: [[Int; 3]]) -> List<Size> fails Problem {
  if triangles.is_empty() { fail :no_triangles }
  if vertices.size > max_cells { fail :bad_vertex_count(vertices.size) }

  var is_named = List.filled(vertices.size, false)
  for index, corners in triangles {
    if not corners.all(corner => 0 <= corner < vertices.size) { fail :missing_corner(index) }
    for corner in corners { is_named[corner] = true }
  }

  var named = List<Size>()
  for index, vertex in vertices {
    if not is_named[index] { continue }
    if not vertex.position.is_finite() { fail :bad_vertex(index) }
    if not (vertex.s.is_finite() and vertex.t.is_finite()) { fail :bad_texture_coordinates(index) }
    named.push(index)
  }

  named
}

// A triangle that still has three different cells, and its number among the caller's. Its corners
// are in the order of their cells.
data Face { triangle: Size, vertices: [Int; 3], cells: [Size; 3] }

fn Face.texture_coordinates(self, all: [Vertex]) -> [Vec2<F64>; 3] {
  (a, b, c) = (all[@vertices[0]], all[@vertices[1]], all[@vertices[2]])
  [vec2(a.s, a.t), vec2(b.s, b.t), vec2(c.s, c.t)]
}

// What's left of a model after merging. Each cell lies at its leader, which is its lowest vertex.
data Merged {
  positions: List<Vec3<F64>>,
  leaders: List<Size>,
  cells: List<Size?>,
  faces: List<Face>,
}

fn Merged.new(
  positions: [Vec3<F64>],
  triangles: [[Int; 3]],
  named: [Size],
  merge_distance: F64?,
) -> Merged fails Problem {
  reach = merge_distance else default_distance(Bounds.around(positions, named))
  leader_of = merging.find_leaders(positions, named, reach)

  var kept = List<Size>(), is_used = List.filled(positions.size, false)
  for index, corners in triangles {
    (a, b, c) = (leader_of[corners[0]], leader_of[corners[1]], leader_of[corners[2]])
    if a == b or b == c or c == a { continue }
    kept.push(index)
    for leader in [a, b, c] { is_used[leader] = true }
  }

  if kept.is_empty() { fail :no_triangles }

  leaders = named.filter(vertex => is_used[vertex])
  var cells = List<Size?>.filled(positions.size, none)
  for cell, leader in leaders { cells[leader] = cell }
  for vertex in named { cells[vertex] = cells[leader_of[vertex]] }

  faces = kept.map(triangle => {
    var vertices = triangles[triangle]
    vertices.sort_by(vertex => leader_of[vertex])
    found = vertices.map(vertex => cells[vertex] else panic("its leader is used"))
    Face { triangle, vertices, cells: [found[0], found[1], found[2]] }
  })

  Merged { positions: leaders.map(leader => positions[leader]), leaders, cells, faces }
}

// The corners are quartered first, since the diagonal itself may be too long for a float.
fn default_distance(bounds: Bounds) -> F64 {
  4.0 * default_closeness * distance(bounds.low * 0.25, bounds.high * 0.25)
}

// A mesh's problem is restated in the caller's numbering.
fn Merged.surface(self) -> Surface fails Problem {
  triangles: List<[Int; 3]> = @faces.map(face => [face.cells[0], face.cells[1], face.cells[2]])
  Surface.mesh(@positions, triangles) catch problem {
    fail match problem {
      :doubled_corner(face) => Problem.doubled_corner(@faces[face].triangle)
      :no_area(cell) => Problem.no_area(@leaders[cell])
      else => problem
    }
  }
}
