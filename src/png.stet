// Writes a picture as a PNG, with a note inside it that viewers ignore, and reads the note back.
import crc
import cursor
import ./checksums { Adler, Crc }
import ./picture { Picture }
import ./scanlines
import ./zlib

const signature: [u8] = [0x89, 'P', 'N', 'G', '\r', '\n', 0x1a, '\n']

// The letters' cases mark the chunk as optional, as private, and as one that an editor has to drop
// when it changes the picture.
const note_name = "loOK"

pub table Unreadable | message: Str {
  not_png            | "it isn't a PNG"
  no_note            | "lookout didn't draw it, or another program has saved it since"
  damaged            | "it's damaged, or has been changed since it was drawn"
}

Unreadable is Shown {
  fn text(self) -> Text { @message }
}

// A band of rows as a whole chunk. Bands can be made in any order, and on any core.
pub type Band { pub readonly chunk: List<u8>, crc: Crc, adler: Adler }

pub fn Band.new(rows: Picture) -> Band {
  var chunk = concat([u32(0).be_bytes(), "IDAT"])
  adler = scanlines.compress(rows, edit chunk)
  sum = Crc.of(chunk[8..])
  chunk.store_be32(0, u32(chunk.size - 8))
  chunk.put_be32(Crc.of("IDAT").then(sum).value)
  Band { chunk, crc: sum, adler }
}

// Keeps the checksums as a file is written. Each method returns the file's next bytes.
pub type Encoder { crc: Crc, adler: Adler }

pub fn Encoder.new() -> Encoder { Encoder { crc: Crc.empty(), adler: Adler.empty() } }

pub fn Encoder.begin(edit self, width: Size, height: Size) -> List<u8> {
  require width > 0, height > 0

  var header = List<u8>()
  header.put_be32(u32(width))
  header.put_be32(u32(height))
  header.extend([8, 2, 0, 0, 0])  // 8-bit RGB, which isn't interlaced.
  concat([signature, @covered_chunk("IHDR", header), @covered_chunk("IDAT", zlib.opening)])
}

// The bands go from the top down.
pub fn Encoder.add_band(edit self, take band: Band) -> List<u8> {
  @crc = @crc.then(band.crc)
  @adler = @adler.then(band.adler)
  take band.chunk
}

pub fn Encoder.end_pixels(edit self) -> List<u8> { @covered_chunk("IDAT", zlib.closing(@adler)) }

pub fn Encoder.add_note(edit self, piece: [u8]) -> List<u8> { @covered_chunk(note_name, piece) }

// The note ends with a checksum of itself and the pixels, so it can't outlive a change to either.
pub fn Encoder.end(self) -> List<u8> {
  checksum = @crc.value.be_bytes()
  framed(note_name, checksum, Crc.of(checksum)) + framed("IEND", [], Crc.empty())
}

fn Encoder.covered_chunk(edit self, name: [u8], contents: [u8]) -> List<u8> {
  sum = Crc.of(contents)
  @crc = @crc.then(sum)
  framed(name, contents, sum)
}

fn framed(name: [u8], contents: [u8], sum: Crc) -> List<u8> {
  concat([u32(contents.size).be_bytes(), name, contents, Crc.of(name).then(sum).value.be_bytes()])
}

pub fn read_note(file: [u8]) -> List<u8> fails Unreadable {
  var input = cursor.new(file.strip_prefix(signature) else fail :not_png)
  var note = List<u8>(), pixels_checksum = u32(0)
  loop {
    (name, contents) = read_chunk(edit input) catch _ { fail :damaged }
    if name == "IEND" { break }
    if name == "IHDR" or name == "IDAT" { pixels_checksum = crc.crc32(pixels_checksum, contents) }
    if name == note_name { note.extend(contents) }
  }

  if note.is_empty() { fail :no_note }
  checksum = note.be32(note.size - 4) else fail :damaged
  note.truncate(note.size - 4)
  if crc.crc32(pixels_checksum, note) != checksum { fail :damaged }
  note
}

// Returns its name and contents. Its own checksum is skipped, since the note's covers more.
fn read_chunk(edit input: cursor.Cursor) -> ([u8], [u8]) {
  size = input.be32()
  name = input.bytes(4)
  contents = input.bytes(size)
  _ = input.be32()
  (name, contents)
}
