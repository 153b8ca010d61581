// Says what spreading computes, in a form that shows why it conserves a substance: each flow is one
// number, which is taken from one cell and given to another.

part of spreading

// Each cell has a flow to its east and one to its south. It loses those, and gains the ones that
// come from its west and its north.
spec fn GridWeights.net_inflow(self, amounts: [F64], cell: Int) -> F64 {
  (@eastward(amounts, @west_of(cell)) - @eastward(amounts, cell))
    + (@southward(amounts, @north_of(cell)) - @southward(amounts, cell))
}

spec fn GridWeights.eastward(self, amounts: [F64], cell: Int) -> F64 {
  item(@east, cell) * (item(amounts, cell) - item(amounts, @east_of(cell)))
}

spec fn GridWeights.southward(self, amounts: [F64], cell: Int) -> F64 {
  item(@south, cell) * (item(amounts, cell) - item(amounts, @south_of(cell)))
}

// So every flow that a cell loses is gained by exactly one cell.
pub proof fn each_flow_on_a_grid_arrives_once(weights: GridWeights, from: Int, to: Int) {
  require 0 <= from < weights.east.size, 0 <= to < weights.east.size

  claim 0 <= weights.east_of(from) < weights.east.size
  claim 0 <= weights.south_of(from) < weights.east.size
  claim 0 <= weights.west_of(to) < weights.east.size
  claim 0 <= weights.north_of(to) < weights.east.size
  claim (weights.east_of(from) == to) == (weights.west_of(to) == from)
  claim (weights.south_of(from) == to) == (weights.north_of(to) == from)
}

spec fn GridWeights.east_of(self, cell: Int) -> Int {
  if cell % @width == @width - 1 { cell + 1 - @width } else { cell + 1 }
}

spec fn GridWeights.west_of(self, cell: Int) -> Int {
  if cell % @width == 0 { cell + @width - 1 } else { cell - 1 }
}

spec fn GridWeights.south_of(self, cell: Int) -> Int {
  if cell + @width < @east.size { cell + @width } else { cell + @width - @east.size }
}

spec fn GridWeights.north_of(self, cell: Int) -> Int {
  if cell >= @width { cell - @width } else { cell - @width + @east.size }
}

spec fn item(numbers: [F64], cell: Int) -> F64 { numbers.get(cell) else 0.0 }
