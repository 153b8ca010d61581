// A baked texture.

pub type PictureSide = Int where 1 <= it <= 8192

pub type Picture {
  pub readonly width: PictureSide,
  pub readonly height: PictureSide,
  // Texel (x, y) is number `y * width + x`, and is none if it's empty.
  pub readonly texels: List<F64?>,
} where texels.size == width * height

internal fn Picture.new(
  width: PictureSide,
  height: PictureSide,
  take texels: List<F64?>,
) -> Picture {
  claim identical(result.texels, old texels) and result.width == width and result.height == height

  Picture { width, height, texels }
}
