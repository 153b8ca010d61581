// The reasons why a caller's surface or amounts are rejected.

import ./amounts { Which }

pub type Problem =
  | bad_grid_size(Int, Int)
  | bad_spacing(F64)
  // A list of amounts or rates doesn't have one for each cell.
  | wrong_count(Which)
  // The number in this cell is negative, infinite or NaN.
  | bad_amount(Which, Size)
  | bad_rate(Which, Size)
  // No step is short enough for these rates on cells of this size.
  | rates_too_high(Which)

Problem is Shown {
  fn text(self) -> Text {
    match self {
      :bad_grid_size(width, height) =>
        "a grid needs from 1 to 2^32 cells, and can't be {width} by {height}"
      :bad_spacing(spacing) => "a spacing of {spacing} doesn't give cells a positive, finite area"
      :wrong_count(which) => "{which.name} needs one amount for each cell, and likewise its rates"
      :bad_amount(which, cell) => "{which.name}'s amount in cell {cell} is negative or isn't finite"
      :bad_rate(which, cell) => "{which.name}'s rate in cell {cell} is negative or isn't finite"
      :rates_too_high(which) => "{which.name} spreads too fast for any time step to be stable"
    }
  }
}
