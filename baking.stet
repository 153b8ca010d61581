// Fills the texels that a model's triangles cover.

import vectors { Vec2, vec2 }
import ./blending { all_finite, all_in_range }
import ./locating { Locator }
import ./patch { Patch, center_of }
import ./picture { PictureSide }

// Takes each triangle's texture coordinates, and a number for each cell.
pub fn cover(
  triangles: [[Vec2<F64>; 3]],
  locator: Locator,
  numbers: [F64],
  width: PictureSide,
  height: PictureSide,
) -> List<F64?> {
  claim if all_finite(numbers) { all_in_range(result, numbers) }

  var texels = List<F64?>.filled(width * height, none)
  var rows = List.filled(height, Gaps.new(width))
  for triangle, corners in triangles {
    patch = Patch.new(corners) else continue
    (top, bottom) = patch.rows(height)
    (leftmost, rightmost) = patch.columns(width)
    for y in top..bottom {
      edit gaps = rows[y]
      if gaps.first_from(leftmost) >= rightmost { continue }

      t = center_of(y, height)
      (left, right) = patch.span(t, width)
      var x = gaps.first_from(left)
      while x < right {
        place = patch.place_of(vec2(center_of(x, width), t))
        texels[y * width + x] = locator.number_at(triangle, place, numbers)
        gaps.close(x)
        x = gaps.first_from(x)
      }
    }
  }

  texels
}

// The texels of a row that are still empty. Many models lay all their faces over the same texels,
// and this lets the later ones jump over those that are taken.
//
// A texel that's taken points further along the row. An empty one points to itself, as does the
// end.
type Gaps { next: List<u16> }

fn Gaps.new(width: PictureSide) -> Gaps { Gaps { next: List.filled_by(width + 1, x => u16(x)) } }

fn Gaps.first_from(edit self, start: Int) -> Int {
  var x = start
  while @next[x] != x {
    @next[x] = @next[@next[x]]
    x = @next[x]
  }

  x
}

fn Gaps.close(edit self, x: Int) { @next[x] = u16(x + 1) }
