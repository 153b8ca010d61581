// Writes 8-bit gray PNG files. They aren't compressed, so one takes about a byte for each pixel.

import crc

const signature: [u8; 8] = [0x89, 'P', 'N', 'G', '\r', '\n', 0x1a, '\n']

// The most that one of deflate's stored blocks can hold.
const block_size = 65_535

// The levels go row by row, from the top.
pub fn encode(levels: [u8], width: Size, height: Size) -> List<u8> {
  require width > 0 and height > 0 and levels.size == width * height

  var header = List<u8>()
  header.put_be32(u32(width))
  header.put_be32(u32(height))

  // It has 8 bits of gray, the only methods of compression and filtering, and no interlacing.
  header.extend([8, 0, 0, 0, 0])

  // Each row starts with its filter, which is none.
  var rows = List<u8>()
  for row in levels.chunks(width) {
    rows.push(0)
    rows.extend(row)
  }

  var file = copy signature[..]
  add_chunk(edit file, "IHDR", header)
  add_chunk(edit file, "IDAT", zlib_stored(rows))
  add_chunk(edit file, "IEND", [])
  file
}

fn add_chunk(edit file: List<u8>, kind: [u8], contents: [u8]) {
  file.put_be32(u32(contents.size))
  file.extend(kind)
  file.extend(contents)
  file.put_be32(crc.crc32(crc.crc32(0, kind), contents))
}

// See RFC 1950, and section 3.2.4 of RFC 1951.
fn zlib_stored(bytes: [u8]) -> List<u8> {
  var stream: List<u8> = [0x78, 0x01]
  for start in 0..bytes.size by block_size {
    block = bytes[start..].first_items(block_size)
    is_last = start + block.size == bytes.size
    stream.push(u8(Int(is_last)))
    stream.put_le16(u16(block.size))
    stream.put_le16(~u16(block.size))
    stream.extend(block)
  }

  stream.put_be32(adler32(bytes))
  stream
}

fn adler32(bytes: [u8]) -> u32 {
  var sum = 1, sum_of_sums = 0
  for byte in bytes {
    sum = (sum + byte) % 65_521
    sum_of_sums = (sum_of_sums + sum) % 65_521
  }

  u32(sum_of_sums * 65_536 + sum)
}
