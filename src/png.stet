// Writes a picture as a PNG.
import crc
import ./picture { Picture }
import ./zlib

const signature: [u8] = [0x89, 'P', 'N', 'G', '\r', '\n', 0x1a, '\n']
const max_chunk_size = 1 << 20
const subtract_left = u8(1)

pub fn encode(picture: Picture) -> List<u8> {
  require picture.width > 0, picture.height > 0

  var header = List<u8>()
  header.put_be32(u32(picture.width))
  header.put_be32(u32(picture.height))
  header.extend([8, 2, 0, 0, 0])  // 8-bit RGB, which isn't interlaced.

  var file = copy signature
  put_chunk(edit file, "IHDR", header)
  compressed = zlib.compress(filtered(picture))
  for piece in compressed.chunks(max_chunk_size) { put_chunk(edit file, "IDAT", piece) }
  put_chunk(edit file, "IEND", [])
  file
}

// Replaces each pixel with its difference from the one to its left.
fn filtered(picture: Picture) -> List<u8> {
  row_size = 3 * picture.width
  var output = List.filled((1 + row_size) * picture.height, subtract_left)
  output.parallel_chunks(1 + row_size, (start, edit line) => {
    row = picture.rgb.chunk(start / (1 + row_size), row_size)
    line[1..4].copy_from(row[..3])
    for at in 3..row_size { line[1 + at] = row[at] -% row[at - 3] }
  })

  output
}

fn put_chunk(edit file: List<u8>, name: [u8], contents: [u8]) {
  file.put_be32(u32(contents.size))
  file.extend(name)
  file.extend(contents)
  file.put_be32(crc.crc32(crc.crc32(0, name), contents))
}
