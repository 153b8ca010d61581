// Finds the number at any point of a triangle, from the cells of the piece that it's in.

import vectors { Vec2, vec2 }
import ./blending { all_finite, between, is_in_range }

// A point of a triangle, as how much of it comes from the second corner and from the third.
pub type Place = Vec2<F64>

pub const corner_places: [Place; 3] = [vec2(0.0, 0.0), vec2(1.0, 0.0), vec2(0.0, 1.0)]

pub data Piece { cells: [Size; 3], places: [Place; 3] }

// A line across a polygon in a triangle, and the numbers of the nodes on its two sides.
pub data Cut { from: Place, to: Place, left: Size, right: Size }

pub type Node = piece(Piece) | cut(Cut)

// The cuts that divided each triangle, as a tree. Following them always leads to a piece, so
// rounding can't drop a point between two.
pub data Locator { roots: List<Size> = [], nodes: List<Node> = [] }

// Returns the node's number.
pub fn Locator.add(edit self, node: Node) -> Size {
  @nodes.push(node)
  @nodes.size - 1
}

// Takes a number for each cell.
pub fn Locator.number_at(self, triangle: Size, place: Place, numbers: [F64]) -> F64 {
  claim if all_finite(numbers) { is_in_range(result, numbers) }

  piece = @piece_at(triangle, place)
  (a, b, c) = (piece.places[0] - place, piece.places[1] - place, piece.places[2] - place)
  (first, second, third) = (b.cross(c), c.cross(a), a.cross(b))
  on_side = between(numbers[piece.cells[0]], numbers[piece.cells[1]], second / (first + second))
  between(on_side, numbers[piece.cells[2]], third / (first + second + third))
}

fn Locator.piece_at(self, triangle: Size, place: Place) -> Piece {
  var at = @roots[triangle]

  // allow(may-not-terminate): a cut's nodes come before it in the list.
  loop {
    match @nodes[at] {
      :piece(piece) => return piece
      :cut(cut) => at = if (cut.to - cut.from).cross(place - cut.from) > 0.0 {
        cut.left
      } else {
        cut.right
      }
    }
  }
}
