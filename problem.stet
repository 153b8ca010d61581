// The reasons why a caller's surface or amounts are rejected.

pub type Problem = bad_grid_size(Int, Int) | bad_spacing(F64)

Problem is Shown {
  fn text(self) -> Text {
    match self {
      :bad_grid_size(width, height) =>
        "a grid needs from 1 to 2^32 cells, and can't be {width} by {height}"
      :bad_spacing(spacing) => "a spacing of {spacing} doesn't give cells a positive, finite area"
    }
  }
}
