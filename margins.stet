// Copies covered texels outward, so that filtering a texture doesn't show its seams.
//
// It takes the same time for any margin. Each column offers the covered texel that's nearest to a
// row, and one sweep along the row finds which offer is best where. See Felzenszwalb and
// Huttenlocher, "Distance Transforms of Sampled Functions" (2012).

import ./blending { all_in_range }
import ./picture { PictureSide }

// This is more than any texel's number, so in a cost, the number only settles a tie in distance.
const per_square = 1 << 26

// Gives each empty texel the number of the nearest covered one within the margin, or of the
// lowest-numbered of those.
pub fn fill(edit texels: [F64?], width: PictureSide, height: PictureSide, margin: F64) {
  require texels.size == width * height

  claim every numbers: List<F64> {
    if all_in_range(old texels, numbers) { all_in_range(texels, numbers) }
  }

  nearest = nearest_rows(texels, width, height)
  for y in 0..height {
    offers = best_offers(nearest[y * width..][..width], y)
    for i, offer in offers {
      end = if i + 1 < offers.size { offers[i + 1].from } else { width }
      for x in offer.from..end {
        if F64((x - offer.x).pow(2) + (y - offer.y).pow(2)).sqrt() <= margin {
          texels[y * width + x] = texels[offer.y * width + offer.x]
        }
      }
    }
  }
}

// Returns, for each texel, the row of the nearest covered one in its column, or the upper of two.
fn nearest_rows(texels: [F64?], width: PictureSide, height: PictureSide) -> List<u16?> {
  var nearest = List<u16?>.filled(texels.size, none)
  for y in 0..height {
    for at in y * width..(y + 1) * width {
      if texels[at] is not none {
        nearest[at] = u16(y)
      } else if y > 0 {
        nearest[at] = nearest[at - width]
      }
    }
  }

  for y in reverse 0..height - 1 {
    for at in y * width..(y + 1) * width {
      below = nearest[at + width] else continue
      if nearest[at] is some(above) and y - above <= (below - y).abs() { continue }
      nearest[at] = below
    }
  }

  nearest
}

// A covered texel, and the first x of a row at which it's the best. Its cost at any x is
// `base + per_square * (x^2 - 2 * x * @x)`, which goes by its distance and then by its number.
data Offer { x: Int, y: Int, base: Int, from: Int }

// Returns the offers that are best somewhere in row y, from left to right.
fn best_offers(nearest: [u16?], y: Int) -> List<Offer> {
  var offers = List<Offer>()
  for x, found in nearest {
    row: Int = found else continue
    base = per_square * (x * x + (y - row).pow(2)) + row * nearest.size + x
    var from = 0
    while offers.last() is some(rival) {
      overtakes = (base - rival.base).floor_div(2 * per_square * (x - rival.x)) + 1
      if overtakes > rival.from {
        from = overtakes
        break
      }

      _ = offers.pop()
    }

    if from < nearest.size { offers.push(Offer { x, y: row, base, from }) }
  }

  offers
}
