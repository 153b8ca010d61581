// The reasons why a caller's surface, amounts, stroke, model or picture is rejected.

import ./amounts { Which }

pub type Problem =
  | bad_grid_size(Int, Int)
  | bad_spacing(F64)
  | bad_vertex_count(Size)
  // This vertex's position isn't finite.
  | bad_vertex(Size)
  // This triangle names a vertex that doesn't exist.
  | missing_corner(Size)
  // This triangle has two different vertices in the same place, or nearly so.
  | doubled_corner(Size)
  // This vertex is in no triangle, or its area is out of a float's range.
  | no_area(Size)
  // A list of amounts or rates doesn't have one for each cell.
  | wrong_count(Which)
  // The number in this cell is negative, infinite or NaN.
  | bad_amount(Which, Size)
  | bad_rate(Which, Size)
  // No step is short enough for these rates on cells of this size.
  | rates_too_high(Which)
  // This vertex's s or t isn't finite.
  | bad_texture_coordinates(Size)
  | bad_merge_distance(F64)
  | bad_longest_side(F64)
  // None of a model's triangles has three different cells.
  | no_triangles
  // Dividing would make more cells than this limit.
  | too_many_cells(Size)
  // Sides of this length would be lost in the rounding of the positions or the areas.
  | too_fine(F64)
  // How many numbers were given, and how many are needed.
  | not_one_per_vertex(Size, Size)
  | not_one_per_cell(Size, Size)
  // The number that was given for this vertex or cell isn't finite.
  | bad_number_at_vertex(Size)
  | bad_number_in_cell(Size)
  | bad_picture_size(Int, Int)
  | bad_margin(F64)
  // A stroke would leave the amount in this cell negative or infinite.
  | painted_out_of_range(Which, Size)

Problem is Shown {
  fn text(self) -> Text {
    match self {
      :bad_grid_size(width, height) =>
        "a grid needs from 1 to 2^32 cells, and can't be {width} by {height}"
      :bad_spacing(spacing) => "a spacing of {spacing} doesn't give cells a positive, finite area"
      :bad_vertex_count(count) => "a mesh needs from 1 to 2^32 vertices, and can't have {count}"
      :bad_vertex(vertex) => "vertex {vertex} isn't at a finite position"
      :missing_corner(triangle) => "triangle {triangle} names a vertex that doesn't exist"
      :doubled_corner(triangle) =>
        "triangle {triangle} has a side under a millionth of its longest: merge its close vertices"
      :no_area(vertex) => "vertex {vertex} is in no triangle, or its area is too small or large"
      :wrong_count(which) => "{which.name} needs one amount for each cell, and likewise its rates"
      :bad_amount(which, cell) => "{which.name}'s amount in cell {cell} is negative or isn't finite"
      :bad_rate(which, cell) => "{which.name}'s rate in cell {cell} is negative or isn't finite"
      :rates_too_high(which) => "{which.name} spreads too fast for any time step to be stable"
      :bad_texture_coordinates(vertex) => "vertex {vertex}'s texture coordinates aren't finite"
      :bad_merge_distance(distance) => "a merge distance of {distance} is negative or isn't finite"
      :bad_longest_side(length) => "a longest side of {length} isn't positive and finite"
      :no_triangles => "no triangle has three corners that are left apart by merging"
      :too_many_cells(limit) => "dividing would make over {limit} cells: allow longer sides"
      :too_fine(length) => "sides of {length} would be lost in rounding: allow longer ones"
      :not_one_per_vertex(given, needed) => "{given} numbers were given for {needed} vertices"
      :not_one_per_cell(given, needed) => "{given} numbers were given for {needed} cells"
      :bad_number_at_vertex(vertex) => "the number for vertex {vertex} isn't finite"
      :bad_number_in_cell(cell) => "the number for cell {cell} isn't finite"
      :bad_picture_size(width, height) =>
        "a picture's sides are from 1 to 8,192 texels, and it can't be {width} by {height}"
      :bad_margin(margin) => "a margin of {margin} is negative or isn't finite"
      :painted_out_of_range(which, cell) =>
        "the stroke would make {which.name} negative or infinite in cell {cell}"
    }
  }
}
