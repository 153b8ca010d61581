// A baked texture.

import ./gray_png

pub type PictureSide = Int where 1 <= it <= 8192

pub type Picture {
  pub readonly width: PictureSide,
  pub readonly height: PictureSide,
  // Texel (x, y) is number `y * width + x`, and is none if it's empty.
  pub readonly texels: List<F64?>,
} where texels.size == width * height

internal fn Picture.new(
  width: PictureSide,
  height: PictureSide,
  take texels: List<F64?>,
) -> Picture {
  claim identical(result.texels, old texels) and result.width == width and result.height == height

  Picture { width, height, texels }
}

// Returns an 8-bit gray PNG file, with row 0 on top. The least number is black and the greatest is
// white. Empty texels are black, and so is all of a picture whose numbers are equal.
pub fn Picture.png(self) -> List<u8> {
  var low = F64.infinity(), high = -F64.infinity()
  for texel in @texels {
    if texel is some(number) { (low, high) = (min(low, number), max(high, number)) }
  }

  levels = @texels.map(texel => texel.map(number => level(number, low, high)) else 0)
  gray_png.encode(levels, @width, @height)
}

fn level(number: F64, low: F64, high: F64) -> u8 {
  if low == high { return 0 }

  // A range can be too wide for a float, and halving a narrow one could lose it.
  scale = if (high - low).is_finite() { 1.0 } else { 0.5 }
  share = (number * scale - low * scale) / (high * scale - low * scale)
  u8((255.0 * share).round().to_int(0, 255) else panic("the number is within the range"))
}
