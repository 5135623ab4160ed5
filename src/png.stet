// Writes pixels as a PNG, which is how an SVG file holds them. It isn't compressed.
import colors { Color }
import crc
import ./grid { Grid }

const signature: [u8] = [0x89, 'P', 'N', 'G', '\r', '\n', 0x1a, '\n']
const max_block_bytes = 0xffff

fn adler32(bytes: [u8]) -> u32 {
  var low: u32 = 1, high: u32 = 0
  for byte in bytes {
    low = (low + byte) % 65_521
    high = (high + low) % 65_521
  }

  (high << 16) | low
}

// A zlib stream (RFC 1950) of stored blocks (RFC 1951).
fn zlib_stored(bytes: [u8]) -> List<u8> {
  var stream: List<u8> = [0x78, 0x01]
  for start in 0..bytes.size by max_block_bytes {
    block = bytes[start..].first_items(max_block_bytes)
    is_last = start + block.size == bytes.size
    stream.push(if is_last { 1 } else { 0 })
    stream.put_le16(u16(block.size))
    stream.put_le16(~u16(block.size))
    stream.extend(block)
  }

  stream.put_be32(adler32(bytes))
  stream
}

fn scanlines(picture: Grid<Color>) -> List<u8> {
  var lines = List<u8>()
  for row in picture.cells.chunks(picture.width) {
    lines.push(0)  // The row isn't filtered.
    for color in row { lines.extend([color.red(), color.green(), color.blue()]) }
  }

  lines
}

fn add_chunk(edit file: List<u8>, kind: Str, body: [u8]) {
  file.put_be32(u32(body.size))
  file.extend(kind)
  file.extend(body)
  file.put_be32(crc.crc32(crc.crc32(0, kind), body))
}

pub fn encode(picture: Grid<Color>) -> List<u8> {
  var header = List<u8>()
  header.put_be32(u32(picture.width))
  header.put_be32(u32(picture.height))
  header.extend([8, 2, 0, 0, 0])  // 8 bits each of red, green and blue, and no interlacing.

  var file = copy signature
  add_chunk(edit file, "IHDR", header)
  add_chunk(edit file, "IDAT", zlib_stored(scanlines(picture)))
  add_chunk(edit file, "IEND", [])
  file
}
