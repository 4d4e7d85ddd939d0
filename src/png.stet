// Writes a picture as a PNG, with a note inside it that viewers ignore, and reads the note back.
import crc
import cursor
import ./picture { Picture }
import ./zlib

const signature: [u8] = [0x89, 'P', 'N', 'G', '\r', '\n', 0x1a, '\n']
const max_chunk_size = 1 << 20
const subtract_left = u8(1)

// The letters' cases mark the chunk as optional, as private, and as one that an editor has to drop
// when it changes the picture.
const note_name = "loOK"

pub table Unreadable | message: Str {
  not_png            | "it isn't a PNG"
  no_note            | "lookout didn't draw it, or another program has saved it since"
  damaged            | "it's damaged, or has been changed since it was drawn"
}

Unreadable is Shown {
  fn text(self) -> Text { @message }
}

// The note ends with a checksum of itself and the pixels, so it can't outlive a change to either.
pub fn encode(picture: Picture, take note: List<u8>) -> List<u8> {
  require picture.width > 0, picture.height > 0

  var header = List<u8>()
  header.put_be32(u32(picture.width))
  header.put_be32(u32(picture.height))
  header.extend([8, 2, 0, 0, 0])  // 8-bit RGB, which isn't interlaced.

  compressed = zlib.compress(filtered(picture))
  note.put_be32(crc.crc32(crc.crc32(crc.crc32(0, header), compressed), note))

  var file = copy signature
  put_chunk(edit file, "IHDR", header)
  for piece in compressed.chunks(max_chunk_size) { put_chunk(edit file, "IDAT", piece) }
  for piece in note.chunks(max_chunk_size) { put_chunk(edit file, note_name, piece) }
  put_chunk(edit file, "IEND", [])
  file
}

pub fn read_note(file: [u8]) -> List<u8> fails Unreadable {
  var input = cursor.new(file.strip_prefix(signature) else fail :not_png)
  var note = List<u8>(), pixels_checksum = u32(0)
  loop {
    (name, contents) = read_chunk(edit input) catch _ { fail :damaged }
    if name == "IEND" { break }
    if name == "IHDR" or name == "IDAT" { pixels_checksum = crc.crc32(pixels_checksum, contents) }
    if name == note_name { note.extend(contents) }
  }

  if note.is_empty() { fail :no_note }
  checksum = note.be32(note.size - 4) else fail :damaged
  note.truncate(note.size - 4)
  if crc.crc32(pixels_checksum, note) != checksum { fail :damaged }
  note
}

// Returns its name and contents. Its own checksum is skipped, since the note's covers more.
fn read_chunk(edit input: cursor.Cursor) -> ([u8], [u8]) {
  size = input.be32()
  name = input.bytes(4)
  contents = input.bytes(size)
  _ = input.be32()
  (name, contents)
}

// Replaces each pixel with its difference from the one to its left.
fn filtered(picture: Picture) -> List<u8> {
  row_size = 3 * picture.width
  var output = List.filled((1 + row_size) * picture.height, subtract_left)
  output.parallel_chunks(1 + row_size, (start, edit line) => {
    row = picture.rgb.chunk(start / (1 + row_size), row_size)
    line[1..4].copy_from(row[..3])
    for at in 3..row_size { line[1 + at] = row[at] -% row[at - 3] }
  })

  output
}

fn put_chunk(edit file: List<u8>, name: [u8], contents: [u8]) {
  file.put_be32(u32(contents.size))
  file.extend(name)
  file.extend(contents)
  file.put_be32(crc.crc32(crc.crc32(0, name), contents))
}
