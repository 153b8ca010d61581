import random

fn plain_fill(texels: [F64?], width: Int, margin: F64) -> List<F64?> {
  List.filled_by(texels.size, at => {
    var best: F64? = none, least = Int.max_value()
    for other, texel in texels {
      squared = (other % width - at % width).pow(2) + (other / width - at / width).pow(2)
      if texel is not none and squared < least { (best, least) = (texel, squared) }
    }

    if F64(least) <= margin * margin { best } else { none }
  })
}

test "each texel is what searching the whole picture gives" (seed: u16) {
  var rng = random.new(seed)
  (width, height, rarity) = (1 + rng.below(14), 1 + rng.below(14), 1 + rng.below(30))
  covered: List<F64?> = List.filled_by(width * height, at => {
    if rng.below(rarity) == 0 { F64(at) } else { none }
  })

  margin = each(F64(rng.below(12)) / 2.0, 1e9)
  var texels = copy covered
  fill(edit texels, width, height, margin)
  expect texels == plain_fill(covered, width, margin)
}

test "a tie goes to the lowest number, even at the far end of the widest picture" {
  var texels = List<F64?>.filled(8192 * 6, none)
  texels[5 * 8192 + 8186] = 1.0
  texels[8191] = 2.0
  fill(edit texels, 8192, 6, 5.0)
  expect texels[8186] == 2.0 and texels[5 * 8192 + 8191] == 2.0
  expect texels[8192 + 8186] == 1.0 and texels[8185] is none
}
