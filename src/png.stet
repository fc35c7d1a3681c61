// Encodes a canvas as a PNG with four bits for each pixel. It isn't compressed, since a map's
// picture is 3 MB at most as it is.
import crc
import ./canvas { Canvas }

const signature: [u8; 8] = [0x89, 'P', 'N', 'G', '\r', '\n', 0x1a, '\n']
const max_block_bytes = 65_535

// Each of the palette's colors is 0xRRGGBB.
pub fn encode(picture: Canvas, palette: [u32]) -> List<u8> {
  var header = List<u8>(), file = List<u8>()
  header.put_be32(u32(picture.width))
  header.put_be32(u32(picture.height))
  header.extend([4, 3, 0, 0, 0])  // 4 bits, from a palette, not interlaced

  file.extend(signature)
  add_chunk(edit file, "IHDR", header)
  add_chunk(edit file, "PLTE", palette.flat_map(color => copy color.be_bytes()[1..]))
  add_chunk(edit file, "IDAT", zlib_stored(scanlines(picture)))
  add_chunk(edit file, "IEND", [])
  file
}

fn add_chunk(edit file: List<u8>, name: Str, contents: [u8]) {
  file.put_be32(u32(contents.size))
  file.extend(name)
  file.extend(contents)
  file.put_be32(crc.crc32(crc.crc32(0, name), contents))
}

// Each line begins with a 0, for no filter.
fn scanlines(picture: Canvas) -> List<u8> {
  line_bytes = 1 + picture.width.ceil_div(2)
  var lines = List.filled(picture.height * line_bytes, u8(0))
  for y in 0..picture.height {
    row = picture.row(y)
    edit pairs = lines.chunk(y, line_bytes)[1..]
    for x in 0..row.size / 2 { pairs[x] = (row[2 * x] << 4) | row[2 * x + 1] }
    if row.size % 2 == 1 { pairs[row.size / 2] = row[row.size - 1] << 4 }
  }

  lines
}

fn zlib_stored(bytes: [u8]) -> List<u8> {
  var stream: List<u8> = [0x78, 0x01]
  for start in 0..bytes.size by max_block_bytes {
    block = bytes[start..].first_items(max_block_bytes)
    stream.push(if start + block.size == bytes.size { 1 } else { 0 })
    stream.put_le16(u16(block.size))
    stream.put_le16(~u16(block.size))
    stream.extend(block)
  }

  stream.put_be32(adler32(bytes))
  stream
}

fn adler32(bytes: [u8]) -> u32 {
  var sum = 1, sum_of_sums = 0
  for piece in bytes.chunks(1 << 16) {
    for byte in piece {
      sum += byte
      sum_of_sums += sum
    }

    (sum, sum_of_sums) = (sum % 65_521, sum_of_sums % 65_521)
  }

  u32((sum_of_sums << 16) | sum)
}

expect zlib_stored("abc") == [0x78, 1, 1, 3, 0, 0xfc, 0xff, 'a', 'b', 'c', 0x02, 0x4d, 0x01, 0x27]
expect scanlines(Canvas(3, 2, 9)) == [0, 0x99, 0x90, 0, 0x99, 0x90]
expect encode(Canvas(1, 1, 0), [0xffffff]).ends_with(['I', 'E', 'N', 'D', 0xae, 0x42, 0x60, 0x82])
