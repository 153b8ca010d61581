// A rectangle of square cells, which are numbered row by row.

import vectors { Vec3, vec3 }
import ./cells { Edge, max_cells }
import ./problem { Problem }

// Which opposite sides of a grid are joined. Nothing flows through a side that isn't.
pub table Wrap | joins_x: Bool | joins_y: Bool {
  neither      | false         | false
  x            | true          | false
  y            | false         | true
  both         | true          | true
}

pub type Grid {
  pub readonly width: Size,
  pub readonly height: Size,
  pub readonly spacing: F64,
  wrap: Wrap,
}
  claim @width >= 1 and @height >= 1 and @width * @height <= max_cells

// Whether b is the next cell after a in its row or its column. After the last comes the first, if
// those sides are joined.
pub spec fn Grid.is_next(self, a: Int, b: Int) -> Bool {
  (a_x, a_y, b_x, b_y) = (a % @width, a / @width, b % @width, b / @width)
  (a_y == b_y and follows(a_x, b_x, @width, @wrap is :x | :both))
    or (a_x == b_x and follows(a_y, b_y, @height, @wrap is :y | :both))
}

pub spec fn Grid.is_as_asked(self, width: Int, height: Int, wrap: Wrap) -> Bool {
  @width == width and @height == height and @wrap == wrap
}

spec fn follows(a: Int, b: Int, count: Int, wraps: Bool) -> Bool {
  b == a + 1 or (wraps and a == count - 1 and b == 0)
}

pub fn Grid.new(width: Int, height: Int, wrap: Wrap, spacing: F64) -> Grid fails Problem {
  claim if succeeds { result.is_as_asked(width, height, wrap) }

  if width < 1 or height < 1 or width > max_cells / height { fail :bad_grid_size(width, height) }
  if not (spacing > 0.0 and F64.smallest_normal() <= spacing * spacing <= F64.max_value()) {
    fail :bad_spacing(spacing)
  }

  Grid { width, height, spacing, wrap }
}

pub fn Grid.areas(self) -> List<F64> { List.filled(@width * @height, @spacing * @spacing) }

// Returns the cell in the next column, or none at a closed side.
pub fn Grid.east_of(self, cell: Size) -> Size? {
  if (cell + 1) % @width != 0 { return cell + 1 }
  if @wrap.joins_x { cell + 1 - @width } else { none }
}

// Returns the cell in the next row, or none at a closed side.
pub fn Grid.south_of(self, cell: Size) -> Size? {
  if cell + @width < @width * @height { return cell + @width }
  if @wrap.joins_y { cell % @width } else { none }
}

// Returns the cell in the column before, or none at a closed side.
pub fn Grid.west_of(self, cell: Size) -> Size? {
  if cell % @width != 0 { return cell - 1 }
  if @wrap.joins_x { cell + @width - 1 } else { none }
}

// Returns the cell in the row before, or none at a closed side.
pub fn Grid.north_of(self, cell: Size) -> Size? {
  if cell >= @width { return cell - @width }
  if @wrap.joins_y { cell + @width * (@height - 1) } else { none }
}

// A wrapped grid that's two cells across has two edges between them, since they share two sides.
pub fn Grid.edges(self) -> List<Edge> {
  claim every edge: Edge {
    result.has(edge)
      == (edge.a != edge.b and max(edge.a, edge.b) < @width * @height and @is_next(edge.a, edge.b))
  }

  var edges = List<Edge>()
  for a in 0..@width * @height {
    invariant every edge: Edge {
      edges.has(edge)
        == (edge.a != edge.b
          and edge.a < a
          and edge.b < @width * @height
          and @is_next(edge.a, edge.b))
    }

    if @east_of(a) is some(b) and b != a { edges.push(Edge { a, b }) }
    if @south_of(a) is some(b) and b != a { edges.push(Edge { a, b }) }
  }

  edges
}

// Visits each square whose corners are the centers of four cells.
pub fn Grid.each_facet(self, visit: fn([Size], [Vec3<F64>])) {
  side = @spacing
  points = [vec3(0.0, 0.0, 0.0), vec3(side, 0.0, 0.0), vec3(side, side, 0.0), vec3(0.0, side, 0.0)]
  for cell in 0..@width * @height {
    east = @east_of(cell) else continue
    if @south_of(cell) is some(south) and @south_of(east) is some(southeast) {
      visit([cell, east, southeast, south], points)
    }
  }
}
