// The place where substances live: a set of cells, each with an area and some neighbors.

import math
import vectors { Vec3 }
import ./cells { Edge }
import ./grid { Grid, Wrap }
import ./mesh { Mesh }
import ./problem { Problem }

internal type Layout = grid(Grid) | mesh(Mesh)

pub type Surface { pub readonly areas: List<F64>, internal readonly layout: Layout }
  claim match @layout {
    :grid(grid) => every area in @areas { identical(area, grid.spacing * grid.spacing) }
    :mesh(mesh) => identical(@areas, mesh.areas)
  }

// Returns a grid of square cells, whose sides are `spacing` long. The cell in column x of row y is
// number `y * width + x`.
pub fn Surface.grid(width: Int, height: Int, wrap: Wrap = :neither, spacing: F64 = 1.0) -> Surface
    fails Problem {
  claim if succeeds {
    result.layout is :grid(made) and made.is_as_asked(width, height, wrap)
  }

  grid = Grid.new(width, height, wrap, spacing)
  Surface { areas: grid.areas(), layout: :grid(grid) }
}

// Returns a surface that has a cell for each vertex, with the same number. A triangle lists three
// vertices, in either order. Triangles are joined only where they name the same vertices, and
// nothing flows over a border.
pub fn Surface.mesh(vertices: [Vec3<F64>], triangles: [[Int; 3]]) -> Surface fails Problem {
  claim terminates

  mesh = Mesh.new(vertices, triangles)
  Surface { areas: mesh.areas, layout: :mesh(mesh) }
}

// Returns a mesh of this surface's pieces, with the same area in all. Left alone, the area would
// change with the number of pieces that are thin enough to be thickened.
internal fn Surface.divided(self, vertices: [Vec3<F64>], pieces: [[Int; 3]]) -> Surface
    fails Problem {
  mesh = Mesh.new(vertices, pieces, math.exact_sum(@areas))
  Surface { areas: mesh.areas, layout: :mesh(mesh) }
}

pub fn Surface.cell_count(self) -> Size { @areas.size }

// Returns how much of a substance there is in all. An amount is per unit of area.
pub fn Surface.total(self, amounts: [F64]) -> F64 {
  require amounts.size == @areas.size

  math.exact_dot(amounts, @areas)
}

// Returns the pairs of cells that touch.
pub fn Surface.edges(self) -> List<Edge> {
  claim if @layout is :grid(grid) { identical(result, grid.edges()) }
  claim if @layout is :mesh(mesh) { identical(result, mesh.edges()) }

  match @layout {
    :grid(grid) => grid.edges()
    :mesh(mesh) => mesh.edges()
  }
}

// Visits each of the flat polygons that lie between the cells' centers, with the cell and the
// position at each of its corners. Cells at neighboring corners touch.
internal fn Surface.each_facet(self, visit: fn([Size], [Vec3<F64>])) {
  match @layout {
    :grid(grid) => grid.each_facet(visit)
    :mesh(mesh) => mesh.each_facet(visit)
  }
}
