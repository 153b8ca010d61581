// Says what spreading computes, in a form that shows why it conserves a substance: each flow is one
// number, which is taken from one cell and given to another.

part of spreading

// How fast spreading changes a cell's amount: its net inflow, spread over its area.
pub spec fn Spreading.slope_at(self, amounts: [F64], cell: Int) -> F64 {
  opaque
  match @weights {
    :grid(grid) => grid.net_inflow(amounts, cell) * grid.inverse_area
    :mesh(mesh) => net_inflow(mesh.pipes, amounts, cell) * item(mesh.inverse_areas, cell)
  }
}

// The areas that it divides by are those that the surface's totals multiply by.
pub spec fn Spreading.has_areas_of(self, surface: Surface) -> Bool {
  @cell_count() == surface.areas.size and every cell, area in surface.areas {
    match @weights {
      :grid(grid) => identical(grid.inverse_area, 1.0 / area)
      :mesh(mesh) => identical(mesh.inverse_areas[cell], 1.0 / area)
    }
  }
}

// Each cell has a flow to its east and one to its south. It loses those, and gains the ones that
// come from its west and its north.
spec fn GridWeights.net_inflow(self, amounts: [F64], cell: Int) -> F64 {
  (@eastward(amounts, @west_of(cell)) - @eastward(amounts, cell))
    + (@southward(amounts, @north_of(cell)) - @southward(amounts, cell))
}

spec fn GridWeights.eastward(self, amounts: [F64], cell: Int) -> F64 {
  item(@east, cell) * (item(amounts, cell) - item(amounts, @east_of(cell)))
}

spec fn GridWeights.southward(self, amounts: [F64], cell: Int) -> F64 {
  item(@south, cell) * (item(amounts, cell) - item(amounts, @south_of(cell)))
}

// So every flow that a cell loses is gained by exactly one cell.
pub proof fn each_flow_on_a_grid_arrives_once(weights: GridWeights, from: Int, to: Int) {
  require 0 <= from < weights.east.size, 0 <= to < weights.east.size

  claim 0 <= weights.east_of(from) < weights.east.size
  claim 0 <= weights.south_of(from) < weights.east.size
  claim 0 <= weights.west_of(to) < weights.east.size
  claim 0 <= weights.north_of(to) < weights.east.size
  claim (weights.east_of(from) == to) == (weights.west_of(to) == from)
  claim (weights.south_of(from) == to) == (weights.north_of(to) == from)
}

// These four are the claims' own account of a cell's neighbors, which the fast loop is proved
// against.
spec fn GridWeights.east_of(self, cell: Int) -> Int {
  if cell % @grid.width == @grid.width - 1 { cell + 1 - @grid.width } else { cell + 1 }
}

spec fn GridWeights.west_of(self, cell: Int) -> Int {
  if cell % @grid.width == 0 { cell + @grid.width - 1 } else { cell - 1 }
}

spec fn GridWeights.south_of(self, cell: Int) -> Int {
  if cell + @grid.width < @east.size { cell + @grid.width } else { cell + @grid.width - @east.size }
}

spec fn GridWeights.north_of(self, cell: Int) -> Int {
  if cell >= @grid.width { cell - @grid.width } else { cell - @grid.width + @east.size }
}

// Each pipe takes its flow from one cell, and gives it to another.
spec fn net_inflow(pipes: [Pipe], amounts: [F64], cell: Int) -> F64 {
  pipe = pipes.last() else return 0.0
  var total = net_inflow(pipes[..pipes.size - 1], amounts, cell)
  if pipe.from == cell { total += flow_of(pipe.negated(), amounts) }
  if pipe.to == cell { total += flow_of(pipe, amounts) }
  total
}

spec fn flow_of(pipe: Pipe, amounts: [F64]) -> F64 {
  pipe.weight * (item(amounts, pipe.from) - item(amounts, pipe.to))
}

// The two are exact opposites, rounding included.
pub proof fn what_leaves_a_pipe_is_what_entered(pipe: Pipe, amounts: [F64]) {
  require pipe.weight.is_finite(), all_valid(amounts)

  claim flow_of(pipe.negated(), amounts) == -flow_of(pipe, amounts)
}

// The code keeps each cell's ends of the pipes together, so that cells can be worked on in
// parallel.
spec fn ends_at(pipes: [Pipe], cell: Int) -> [Pipe] {
  pipe = pipes.last() else return []
  var ends = ends_at(pipes[..pipes.size - 1], cell)
  if pipe.from == cell { ends = ends + [pipe.negated()] }
  if pipe.to == cell { ends = ends + [pipe] }
  ends
}

spec fn total_flow(ends: [Pipe], amounts: [F64]) -> F64 {
  end = ends.last() else return 0.0
  total_flow(ends[..ends.size - 1], amounts) + flow_of(end, amounts)
}

proof fn a_cells_ends_give_its_inflow(pipes: [Pipe], amounts: [F64], cell: Int) {
  claim identical(total_flow(ends_at(pipes, cell), amounts), net_inflow(pipes, amounts, cell))
}

spec fn item(numbers: [F64], cell: Int) -> F64 { numbers.get(cell) else 0.0 }
