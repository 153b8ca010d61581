// The cells that a reading goes by. A shut cell is a wall for both substances, so what it holds is
// no part of their pattern, and its sides are borders. The rest are open.

import ./cells { Edge }

// There's always at least one, since all the cells count as open if every one is shut.
pub type OpenCells { pub readonly is_open: List<Bool>, pub readonly are_all: Bool }

pub fn OpenCells.new(count: Size, is_shut: fn(Int) -> Bool) -> OpenCells {
  is_open = List.filled_by(count, cell => not is_shut(cell))
  if not is_open.has(true) { return OpenCells.all(count) }
  OpenCells { is_open, are_all: not is_open.has(false) }
}

pub fn OpenCells.all(count: Size) -> OpenCells {
  OpenCells { is_open: List.filled(count, true), are_all: true }
}

pub fn OpenCells.has(self, cell: Size) -> Bool { @is_open[cell] }

pub fn OpenCells.has_edge(self, edge: Edge) -> Bool { @has(edge.a) and @has(edge.b) }

pub simd fn OpenCells.smallest(self, amounts: [F64]) -> F64 {
  require amounts.size == @is_open.size

  var low = F64.infinity()
  for cell, amount in amounts {
    low = min(low, if @is_open[cell] { amount } else { F64.infinity() })
  }

  low
}

pub simd fn OpenCells.largest(self, amounts: [F64]) -> F64 {
  require amounts.size == @is_open.size

  var high = 0.0
  for cell, amount in amounts {
    high = max(high, if @is_open[cell] { amount } else { 0.0 })
  }

  high
}
