// The place where substances live: a set of cells, each with an area and some neighbors.

import math
import ./cells { Edge, Link }
import ./grid { Grid, Wrap }
import ./problem { Problem }

pub type Surface { pub readonly areas: List<F64>, grid: Grid }

// Returns a grid of square cells, whose sides are `spacing` long. The cell in column x of row y is
// number `y * width + x`.
pub fn Surface.grid(width: Int, height: Int, wrap: Wrap = :neither, spacing: F64 = 1.0) -> Surface
    fails Problem {
  grid = Grid.new(width, height, wrap, spacing)
  Surface { areas: grid.areas(), grid }
}

pub fn Surface.cell_count(self) -> Size { @areas.size }

// Returns how much of a substance there is in all. An amount is per unit of area.
pub fn Surface.total(self, amounts: [F64]) -> F64 {
  require amounts.size == @areas.size

  math.exact_dot(amounts, @areas)
}

// Returns the pairs of cells that touch.
pub fn Surface.edges(self) -> List<Edge> { @grid.edges() }

internal fn Surface.links(self) -> List<Link> { @grid.links() }
