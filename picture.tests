import codec

// Returns the bytes in a PNG's stored blocks, which are its rows, each after its filter.
fn rows_in(file: [u8]) -> List<u8> {
  var rows = List<u8>(), at = 43
  for _ in file {
    size = Int(file.le16(at + 1) else panic("a block has a size"))
    expect file.le16(at + 3) == u16(65_535 - size)
    rows.extend(file[at + 5..][..size])
    if file[at] == 1 { break }
    at += 5 + size
  }

  rows
}

fn levels_of(texels: [F64?]) -> List<u8> {
  copy rows_in(Picture.new(texels.size, 1, texels).png())[1..]
}

// Python's zlib made this from the rows 0, 36, 73, 109 and 146, 182, 219, 255.
const ramp = [
  "89504e470d0a1a0a0000000d49484452000000040000000208000000005ac322bf",
  "00000015494441547801010a00f5ff000024496d0092b6dbff0cd603fd58f21d17",
  "0000000049454e44ae426082",
]

test "a small picture's file is what another program writes" {
  picture = Picture.new(4, 2, [0.625, 0.875, 1.125, 1.375, 1.625, 1.875, 2.125, 2.375])
  expect codec.hex(picture.png()) == ramp.join("")
}

test "a large picture goes on from block to block" {
  // Its rows fill exactly two blocks.
  file = Picture.new(254, 514, List.filled_by(254 * 514, i => F64(i % 256))).png()
  rows = rows_in(file)
  expect rows.size == 2 * 65_535 and file.size == 73 + rows.size
  for y in 0..514 {
    expect rows[255 * y..][..255] == [0] + List.filled_by(254, x => u8((254 * y + x) % 256))
  }

  // This is the checksum that Python's zlib gives.
  expect file.be32(file.size - 20) == 0xc4ec0bed
}

test levels_of {
  [none, -3.0, 1.0, -1.0, -2.0]            => [0, 0, 255, 128, 64]
  [7.0, none, 7.0]                         => [0, 0, 0]
  [none, none]                             => [0, 0]
  [F64.max_value(), 0.0, -F64.max_value()] => [255, 128, 0]
  [5e-324, 1e-323, 2e-323]                 => [0, 85, 255]
}
