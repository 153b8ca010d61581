// Finds the blobs in a substance's amounts, and labels them by their shapes.

import ./amounts { Which }
import ./cells { Edge }
import ./open_cells { OpenCells }
import ./regions
import ./shape { Shape, Shapes }
import ./surface { Surface }

pub type Threshold = F64 where it.is_finite()
pub type Contrast = F64 where 0.0 <= it <= 1.0

// How to look at a simulation.
pub data Reading {
  substance: Which = :u,
  // By default it's halfway between the smallest amount and the largest, leaving out cells that are
  // walls for both substances. If the amounts are flat it's the largest in any cell, so that
  // neither rounding errors nor walls are reported as blobs.
  threshold: Threshold? = none,
  // The amounts are flat if they differ by no more than this fraction of the largest.
  least_contrast: Contrast = 0.01,
}

pub type Label = spots | stripes | uniform

// A set of touching cells whose amounts are above the threshold.
pub data Blob {
  // These are in order of number.
  cells: List<Size>,
  area: F64,
  // The length of its contour at the threshold, which doesn't include a border of the surface.
  outline: F64,
  // This is near 1 for a disc, and near 0 for a long stripe, a ring or a net. A spot has 2/3 or
  // more.
  roundness: F64,
}

pub data Pattern {
  label: Label,
  // The fraction of all the outlines that goes around round blobs or round holes. It's over 1/2 for
  // spots, and a value far from both 0 and 1 means a mixture.
  spot_share: F64,
  threshold: F64,
  // These are in order of their first cells.
  blobs: List<Blob>,
}

// Each cell above the threshold is listed once in all, and the blobs list nothing else.
pub spec fn lists_each_cell_once(pattern: Pattern, amounts: [F64]) -> Bool {
  (every cell, amount in amounts {
    pattern.blobs.sum(blob => blob.cells.count(each => each == cell))
      == Int(amount > pattern.threshold)
  })
    and every blob in pattern.blobs {
      blob.cells.size > 0 and every cell in blob.cells { cell < amounts.size }
    }
}

// A blob that has a cell also has each of its neighbors that's above the threshold.
pub spec fn keeps_neighbors_together(pattern: Pattern, amounts: [F64], edges: [Edge]) -> Bool {
  every edge in edges {
    if edge.a < amounts.size
        and edge.b < amounts.size
        and amounts[edge.a] > pattern.threshold
        and amounts[edge.b] > pattern.threshold {
      every blob in pattern.blobs { blob.cells.has(edge.a) == blob.cells.has(edge.b) }
    }
  }
}

// Each blob is in one piece: it can't be divided without parting two cells that touch.
pub spec fn keeps_islands_apart(pattern: Pattern, amounts: [F64], edges: [Edge]) -> Bool {
  every side: List<Bool> {
    if regions.cuts_no_edge(side, amounts.map(amount => amount > pattern.threshold), edges) {
      every blob in pattern.blobs {
        every cell in blob.cells { side.get(cell) == side.get(blob.cells[0]) }
      }
    }
  }
}

// All that's promised of a pattern's blobs.
pub spec fn has_right_blobs(
  pattern: Pattern,
  amounts: [F64],
  edges: [Edge],
  reading: Reading,
) -> Bool {
  lists_each_cell_once(pattern, amounts)
    and keeps_neighbors_together(pattern, amounts, edges)
    and keeps_islands_apart(pattern, amounts, edges)
    and (reading.threshold is none or reading.threshold == pattern.threshold)
}

// The substance has died out if no open cell has more than `died_out_at`. The label goes by the
// open cells alone, but the blobs are those of the whole surface.
pub fn classify(
  surface: Surface,
  open: OpenCells,
  amounts: [F64],
  died_out_at: F64,
  reading: Reading,
) -> Pattern {
  require amounts.size == surface.areas.size

  claim has_right_blobs(result, amounts, surface.edges(), reading)

  (low, high) = (open.smallest(amounts), open.largest(amounts))
  is_flat = high - low <= reading.least_contrast * high or high <= died_out_at
  threshold: F64 = reading.threshold
    else if is_flat {
      amounts.max() else panic("a surface has at least one cell")
    } else {
      low + (high - low) / 2.0
    }

  survey = Survey.new(surface, amounts, threshold)
  (label, spot_share) = if is_flat or not survey.crosses_in(open) {
    (Label.uniform, 0.0)
  } else {
    share = survey.spot_share_in(open, surface, amounts)
    (if share > 0.5 { Label.spots } else { Label.stripes }, share)
  }

  Pattern { label, spot_share, threshold, blobs: take survey.blobs }
}

// What a threshold finds on the whole surface, which takes no notice of walls.
data Survey {
  threshold: F64,
  is_above: List<Bool>,
  edges: List<Edge>,
  shapes: Shapes,
  blobs: List<Blob>,
}

fn Survey.new(surface: Surface, amounts: [F64], threshold: F64) -> Survey {
  is_above = amounts.map(amount => amount > threshold)
  edges = surface.edges()
  roots = regions.find_roots(is_above, edges)
  shapes = shape.measure(surface, OpenCells.all(amounts.size), amounts, threshold, roots)
  blobs = regions.cells_above(is_above, roots).map(cells => Blob {
    cells,
    area: cells.sum(cell => surface.areas[cell]),
    outline: shapes.around(cells[0]).outline,
    roundness: shapes.around(cells[0]).roundness(),
  })

  Survey { threshold, is_above, edges, shapes, blobs }
}

// Whether the amounts cross the threshold between any two open cells.
fn Survey.crosses_in(self, open: OpenCells) -> Bool {
  @edges.any(edge => @is_above[edge.a] != @is_above[edge.b] and open.has_edge(edge))
}

// Returns the share of spots among the open cells. If any cell is shut, they make other regions
// than the whole surface does, and those have to be measured too.
fn Survey.spot_share_in(self, open: OpenCells, surface: Surface, amounts: [F64]) -> F64 {
  if open.are_all { return share_of_spots(@shapes.all) }

  roots = regions.find_roots(@is_above, @edges.filter(edge => open.has_edge(edge)))
  share_of_spots(shape.measure(surface, open, amounts, @threshold, roots).all)
}

// Going by length, a few specks can't outvote a long stripe.
fn share_of_spots(shapes: [Shape]) -> F64 {
  // Each outline belongs to the regions on both of its sides.
  length = shapes.sum(each => each.outline) / 2.0
  round = shapes.sum(each => if each.is_round() { each.outline } else { 0.0 })

  // A grid that's one cell wide has bands but no outlines.
  if length == 0.0 { 0.0 } else { min(round / length, 1.0) }
}
