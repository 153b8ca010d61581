// How fast one substance spreads from cell to cell, by the finite volume method. The flow between
// two cells is their link's weight times the difference between their amounts. Whatever leaves one
// enters the other, which is why totals are conserved.

part conservation

import ./amounts { all_valid }
import ./grid { Grid }
import ./mesh { Mesh }
import ./surface { Surface }

// With a step of the whole limit, a checkerboard would swap its colors forever instead of fading.
const safety_margin = 0.9

type Weights = grid(GridWeights) | mesh(MeshWeights)

pub type Spreading {
  weights: Weights,
  // In a step of this length or less, a cell's new amount is a weighted mean of the old amounts
  // around it. It's infinite if nothing spreads, and 0 if the rates are too large for a float.
  pub readonly longest_step: F64,
  // How many times longer that could be if the cells were equal squares. It's at least 1.
  pub readonly stiffness: F64,
}

// Takes the substance's spreading rate in each cell.
pub fn Spreading.new(surface: Surface, rates: [F64]) -> Spreading {
  require rates.size == surface.areas.size

  claim result.has_areas_of(surface)

  weights: Weights = match surface.layout {
    :grid(grid) => :grid(GridWeights.new(grid, rates))
    :mesh(mesh) => :mesh(MeshWeights.new(mesh, rates))
  }

  mean_area = surface.areas.sum(area => area / F64(rates.size))
  top_rate = rates.max() else panic("a surface has at least one cell")
  var fastest_drain = 0.0, stiffness = 1.0
  for cell, area in surface.areas {
    total = match weights {
      :grid(grid) => grid.total_at(cell)
      :mesh(mesh) => mesh.around(cell).sum(end => end.weight.abs())
    }

    fastest_drain = max(fastest_drain, total / area)
    if total > 0.0 {
      stiffness = max(stiffness, total / top_rate / 4.0 * (mean_area / area))
    }
  }

  Spreading { weights, longest_step: safety_margin / fastest_drain, stiffness }
}

fn Spreading.cell_count(self) -> Int {
  match @weights {
    :grid(grid) => grid.east.size
    :mesh(mesh) => mesh.inverse_areas.size
  }
}

// Writes how fast spreading changes the amounts in as many cells as fit, starting with `first`.
pub fn Spreading.write_slopes(self, amounts: [F64], first: Size, edit slopes: [F64]) {
  require amounts.size == @cell_count()

  claim every i, slope in slopes { identical(slope, @slope_at(amounts, first + i)) }

  match @weights {
    :grid(grid) => grid.write_slopes(amounts, first, edit slopes)
    :mesh(mesh) => mesh.write_slopes(amounts, first, edit slopes)
  }
}

// Visits each pair of cells that the substance can flow between.
pub fn Spreading.each_flow(self, visit: fn(Size, Size)) {
  match @weights {
    :grid(grid) => grid.each_flow(visit)
    :mesh(mesh) => for end in mesh.ends {
      if end.weight > 0.0 { visit(end.from, end.to) }
    }
  }
}

// A substance crosses half of each cell in turn, so the rates combine as their harmonic mean, and a
// cell whose rate is 0 is a wall. This form of the mean can't overflow.
fn rate_between(a: F64, b: F64) -> F64 {
  (low, high) = (min(a, b), max(a, b))
  if low == 0.0 { 0.0 } else { low * (2.0 / (1.0 + low / high)) }
}

// The weights from each cell to the next column and the next row. Every grid is treated as wrapped,
// with weights of 0 across its closed sides.
type GridWeights { grid: Grid, east: List<F64>, south: List<F64>, inverse_area: F64 }
  claim @south.size == @east.size and @east.size % @grid.width == 0

fn GridWeights.new(grid: Grid, rates: [F64]) -> GridWeights {
  require rates.size == grid.width * grid.height

  GridWeights {
    grid,
    east: List.filled_by(rates.size, cell => weight_to(grid.east_of(cell), cell, rates)),
    south: List.filled_by(rates.size, cell => weight_to(grid.south_of(cell), cell, rates)),
    inverse_area: 1.0 / (grid.spacing * grid.spacing),
  }
}

fn weight_to(neighbor: Size?, cell: Size, rates: [F64]) -> F64 {
  if neighbor is some(other) and other != cell {
    rate_between(rates[cell], rates[other])
  } else {
    0.0
  }
}

fn GridWeights.total_at(self, cell: Size) -> F64 {
  to_west = @grid.west_of(cell).map(west => @east[west]) else 0.0
  to_north = @grid.north_of(cell).map(north => @south[north]) else 0.0
  @east[cell] + to_west + @south[cell] + to_north
}

fn GridWeights.each_flow(self, visit: fn(Size, Size)) {
  for cell in 0..@east.size {
    if @east[cell] > 0.0 and @grid.east_of(cell) is some(east) { visit(cell, east) }
    if @south[cell] > 0.0 and @grid.south_of(cell) is some(south) { visit(cell, south) }
  }
}

// Works through runs of cells whose neighbors are all at the same offsets. Those are a row's first
// cell, its middle and its last cell. For speed, it finds the offsets without asking the grid.
simd fn GridWeights.write_slopes(self, amounts: [F64], first: Size, edit slopes: [F64]) {
  proved require amounts.size == @east.size

  claim every i, slope in slopes {
    identical(slope, @net_inflow(amounts, first + i) * @inverse_area)
  }

  width = @grid.width
  var done = 0, x = first % width
  while done < slopes.size {
    invariant 0 <= done <= slopes.size and x == (first + done) % width

    at = first + done
    count = if x == 0 or x == width - 1 { 1 } else { min(width - 1 - x, slopes.size - done) }
    east = if x == width - 1 { at - x } else { at + 1 }
    west = if x == 0 { at + width - 1 } else { at - 1 }
    south = if at + width < amounts.size { at + width } else { x }
    north = if at >= width { at - width } else { amounts.size - width + x }

    here = amounts[at..][..count]
    (to_east, in_east) = (@east[at..][..count], amounts[east..][..count])
    (to_west, in_west) = (@east[west..][..count], amounts[west..][..count])
    (to_south, in_south) = (@south[at..][..count], amounts[south..][..count])
    (to_north, in_north) = (@south[north..][..count], amounts[north..][..count])
    edit run = slopes[done..][..count]
    for i in 0..count {
      prove (at + i) % width == x + i
      prove @south_of(at + i) == south + i and @north_of(at + i) == north + i
      across = to_west[i] * (in_west[i] - here[i]) - to_east[i] * (here[i] - in_east[i])
      down = to_north[i] * (in_north[i] - here[i]) - to_south[i] * (here[i] - in_south[i])
      run[i] = (across + down) * @inverse_area
    }

    done += count
    x = if x == width - 1 { 0 } else { x + count }
  }
}

// A link, weighted for one substance.
type Pipe { from: u32, to: u32, weight: F64 }

// The pipe as the cell that it comes from sees it.
fn Pipe.negated(self) -> Pipe { Pipe { ..self, weight: -@weight } }

// Cell i gains the flows of the ends from starts[i] to starts[i + 1]. The `where` spares the
// inner loop its bounds checks.
type MeshWeights {
  starts: List<Size>,
  ends: List<Pipe>,
  inverse_areas: List<F64>,
  pipes: ProofOnly<List<Pipe>>,
}
  where every end in ends {
    end.from < inverse_areas.size and end.to < inverse_areas.size
  }
  claim @starts.size == @inverse_areas.size + 1
  claim every cell in 0..@inverse_areas.size {
    @starts[cell] <= @starts[cell + 1] <= @ends.size
      and identical(@ends[@starts[cell]..@starts[cell + 1]], ends_at(@pipes, cell))
  }

fn MeshWeights.new(mesh: Mesh, rates: [F64]) -> MeshWeights {
  require rates.size == mesh.areas.size

  pipes = mesh.links_for(rates).map(link => Pipe {
    from: u32(link.a),
    to: u32(link.b),
    weight: link.conductance * min(rate_between(rates[link.a], rates[link.b]), link.most_rate),
  })

  var around = List.filled(rates.size, List<Pipe>())
  for done, pipe in pipes {
    invariant every cell, found in around { identical(found, ends_at(pipes[..done], cell)) }

    around[pipe.from].push(pipe.negated())
    around[pipe.to].push(pipe)
  }

  var starts: List<Size> = [0], ends = List<Pipe>()
  for done, some_ends in around {
    invariant starts.size == done + 1 and starts[done] == ends.size

    // The lists are laid end to end.
    invariant every cell in 0..done {
      starts[cell] <= starts[cell + 1] <= ends.size
        and identical(ends[starts[cell]..starts[cell + 1]], around[cell])
    }

    ends.extend(some_ends)
    starts.push(ends.size)
  }

  inverse_areas = mesh.areas.map(area => 1.0 / area)
  MeshWeights { starts, ends, inverse_areas, pipes: proof_only(pipes) }
}

fn MeshWeights.around(self, cell: Size) -> [Pipe] { @ends[@starts[cell]..@starts[cell + 1]] }

fn MeshWeights.write_slopes(self, amounts: [F64], first: Size, edit slopes: [F64]) {
  require amounts.size == @inverse_areas.size

  claim every i, slope in slopes {
    identical(slope, net_inflow(@pipes, amounts, first + i) * item(@inverse_areas, first + i))
  }

  starts = @starts[first..][..slopes.size + 1]
  inverse_areas = @inverse_areas[first..][..slopes.size]
  for i in 0..slopes.size {
    ends = @ends[starts[i]..starts[i + 1]]
    var inflow = 0.0
    for done, end in ends {
      invariant identical(inflow, total_flow(ends[..done], amounts))

      inflow += end.weight * (amounts[end.from] - amounts[end.to])
    }

    proof a_cells_ends_give_its_inflow(@pipes, amounts, first + i)
    slopes[i] = inflow * inverse_areas[i]
  }
}
