// Writes a picture as a PNG, with a note inside it that viewers ignore, and reads the note back.
import cores
import ./checksums { Adler, Crc }
import ./picture { Picture }
import ./scanlines
import ./source { Source }
import ./zlib

const signature: [u8] = [0x89, 'P', 'N', 'G', '\r', '\n', 0x1a, '\n']

// The letters' cases mark the chunk as optional, as private, and as one that an editor has to drop
// when it changes the picture.
const note_name = "loOK"

pub table Unreadable | message: Str {
  not_png            | "it isn't a PNG"
  no_note            | "lookout didn't draw it, or another program has saved it since"
  damaged            | "it's damaged, or has been changed since it was drawn"
}

Unreadable is Shown {
  fn text(self) -> Text { @message }
}

// A whole chunk of the pixels or of the note. Pieces can be made in any order, and on any core.
pub type Piece { chunk: List<u8>, sums: Sums }

data Sums { pixels: Crc = Crc.empty(), adler: Adler = Adler.empty(), note: Crc = Crc.empty() }

pub fn Piece.of_rows(rows: Picture) -> Piece {
  var chunk = concat([u32(0).be_bytes(), "IDAT"])
  if rows.top == 0 { chunk.extend(zlib.opening) }
  adler = scanlines.compress(rows, edit chunk)
  pixels = Crc.of(chunk[8..])
  chunk.store_be32(0, u32(chunk.size - 8))
  chunk.put_be32(Crc.of("IDAT").then(pixels).value)
  Piece { chunk, sums: Sums { pixels, adler } }
}

pub fn Piece.of_note(bytes: [u8]) -> Piece {
  note = Crc.of(bytes)
  Piece { chunk: framed(note_name, bytes, note), sums: Sums { note } }
}

// Keeps the checksums as a file is written. Each method returns the file's next bytes.
pub type Encoder { sums: Sums }

pub fn Encoder.new() -> Encoder { Encoder { sums: Sums {} } }

pub fn Encoder.begin(edit self, width: Size, height: Size) -> List<u8> {
  require width > 0, height > 0

  var header = List<u8>()
  header.put_be32(u32(width))
  header.put_be32(u32(height))
  header.extend([8, 2, 0, 0, 0])  // 8-bit RGB, which isn't interlaced.
  @sums.pixels = Crc.of(header)
  concat([signature, framed("IHDR", header, Crc.of(header))])
}

// The note's pieces all come first, since PNG allows nothing between those of the pixels.
pub fn Encoder.add(edit self, take piece: Piece) -> List<u8> {
  @sums.pixels = @sums.pixels.then(piece.sums.pixels)
  @sums.adler = @sums.adler.then(piece.sums.adler)
  @sums.note = @sums.note.then(piece.sums.note)
  take piece.chunk
}

// The note ends with a checksum of itself and the pixels, so it can't outlive a change to either.
pub fn Encoder.end(self) -> List<u8> {
  closing = zlib.closing(@sums.adler)
  last = @sums.pixels.then(Crc.of(closing)).then(@sums.note).value.be_bytes()
  concat([
    framed("IDAT", closing, Crc.of(closing)),
    framed(note_name, last, Crc.of(last)),
    framed("IEND", [], Crc.empty()),
  ])
}

fn framed(name: [u8], contents: [u8], sum: Crc) -> List<u8> {
  concat([u32(contents.size).be_bytes(), name, contents, Crc.of(name).then(sum).value.be_bytes()])
}

// Where some of a chunk's contents are in the file.
data Extent { at: Size, size: Size }

// A note whose checksum is right. It's read from the file as it's needed.
pub type Note { source: read Source, extents: List<Extent>, pub readonly size: Size }

// Checks all of the pixels and all of the note, on all cores.
pub fn Note.open(source: Source) -> Note {
  if source.read(0, signature.size) != signature { fail Unreadable.not_png }
  (pixels, extents) = find_chunks(source)
  whole = Note { source, extents, size: extents.sum(extent => extent.size) }
  size = Size.of(whole.size - 4) else fail Unreadable.damaged

  var found = Crc.empty()
  covered = pixels + whole.extents_of(0, size)
  for sum in cores.map(covered.chunks(16).list(), batch => checksum(source, batch)) {
    found = found.then(sum)
  }

  if found.value != whole.read(size, 4).load_be32(0) { fail Unreadable.damaged }
  Note { ..whole, size }
}

pub fn Note.read(self, at: Size, size: Size) -> List<u8> {
  if size > @size - at { fail Unreadable.damaged }
  var bytes = List.filled(size, u8(0)), done: Size = 0
  for extent in @extents_of(at, at + size) {
    @source.read_into(extent.at, edit bytes[done..done + extent.size])
    done += extent.size
  }

  bytes
}

fn Note.extents_of(self, start: Size, end: Size) -> List<Extent> {
  var found = List<Extent>(), passed = 0
  for extent in @extents {
    (from, to) = (max(start - passed, 0), min(end - passed, extent.size))
    if from < to { found.push(Extent { at: extent.at + from, size: to - from }) }
    passed += extent.size
  }

  found
}

// This much is read at a time, so that it stays in a core's cache.
const max_extent = 1 << 16

// Returns the extents of the pixels and of the note. A chunk's own checksum is skipped, since the
// note's covers more. Any other chunk was added since, and could have a viewer turn the picture.
fn find_chunks(source: Source) -> (List<Extent>, List<Extent>) {
  var pixels = List<Extent>(), note = List<Extent>(), at = signature.size, is_edited = false
  loop {
    head = source.read(at, 8)
    size = Int(head.be32(0) else fail Unreadable.damaged)
    if size + 12 > source.size() - at { fail Unreadable.damaged }
    name = head[4..]
    if name == "IEND" { break }
    is_pixels = name == "IHDR" or name == "IDAT"
    is_edited |= not is_pixels and name != note_name
    for offset in 0..size by max_extent {
      extent = Extent { at: at + 8 + offset, size: min(max_extent, size - offset) }
      if is_pixels { pixels.push(extent) }
      if name == note_name { note.push(extent) }
    }

    at += size + 12
  }

  if note.is_empty() { fail Unreadable.no_note }
  if is_edited { fail Unreadable.damaged }
  (pixels, note)
}

fn checksum(source: Source, extents: [Extent]) -> Crc {
  var buffer = List.filled(extents.map(extent => extent.size).max() else 0, u8(0))
  var sum = Crc.empty()
  for extent in extents {
    source.read_into(extent.at, edit buffer[..extent.size])
    sum = sum.then(Crc.of(buffer[..extent.size]))
  }

  sum
}
