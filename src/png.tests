import random
import ./decoding { decode_png }
import ./picture { Color }

// Cuts the picture into bands, and the note into pieces.
fn encode(picture: Picture, note: [u8], band_rows: Size = 3, piece: Size = 5) -> List<u8> {
  var encoder = Encoder()
  var file = encoder.begin(picture.width, picture.height)
  for part in note.chunks(piece) { file.extend(encoder.add(Piece.of_note(part))) }
  for top in 0..picture.height by band_rows {
    var band = Picture(picture.width, top, min(band_rows, picture.height - top))
    for y in top..band.bottom() {
      for x in 0..picture.width { band.set(x, y, picture.get(x, y)) }
    }

    file.extend(encoder.add(Piece.of_rows(band)))
  }

  file + encoder.end()
}

fn read_note(file: [u8]) -> List<u8> {
  source = Source.of(file)
  note = Note.open(source)
  note.read(0, note.size)
}

// Each row is noise, or has gaps of some typical length, so a band's codes may suit its rows badly.
test "a picture and its note read back" (seed: u64, note: List<u8>) {
  var rng = random.new(seed)
  var picture = Picture(1 + rng.below([4, 130, 400][rng.below(3)]), 0, 1 + rng.below(6))
  for y in 0..picture.height {
    gap = [1, 2, 8, 90, 1000][rng.below(5)]
    var color = Color { red: 0, green: 0, blue: 0 }
    for x in 0..picture.width {
      if rng.below(gap) == 0 {
        color = Color { red: u8(rng.below(256)), green: u8(rng.below(3)), blue: u8(rng.below(256)) }
      }

      picture.set(x, y, color)
    }
  }

  file = encode(picture, note, 1 + rng.below(6))
  expect decode_png(file) == picture and read_note(file) == note
}

fn dot(blue: u8 = 3) -> Picture {
  var picture = Picture(1, 0, 1)
  picture.set(0, 0, Color { red: 1, green: 2, blue })
  picture
}

test "a file starts and ends as every PNG does" {
  file = encode(dot(), [])
  expect file[1..4] == "PNG" and file[12..16] == "IHDR"
  expect file.load_be32(29) == 0x9077_53de and file.ends_with([0xae, 0x42, 0x60, 0x82])
}

test "a note may need several chunks" {
  note = List.filled_by(23, at => u8(at % 251))
  expect read_note(encode(dot(), note)) == note
}

test "no flipped bit and no cut gives a different note" {
  file = encode(dot(), [4, 5, 6])
  for at in 0..file.size {
    expect read_note(file[..at]) fails Unreadable.not_png | Unreadable.damaged
    for bit in 0..8 {
      var changed = copy file
      changed[at] ^= u8(1) << bit
      note = read_note(changed) catch _ { continue }
      expect note == [4, 5, 6] and decode_png(changed) == dot()
    }
  }
}

test "a note that's kept with other pixels is refused" {
  (file, other) = (encode(dot(), [4]), encode(dot(blue: 4), [4]))
  start = (file.find_bytes("IDAT") else panic("it has pixels")) - 4
  end = file.size - 28  // The note's checksum and IEND come after the pixels.
  expect read_note(
    file[..start] + other[start..other.size - 28] + file[end..]
  ) fails Unreadable.damaged
  expect read_note(file[..33] + file[start..end] + file[file.size - 12..]) fails Unreadable.no_note
}

test "a chunk may be too large to check at once" {
  note = List.filled_by(17 * max_extent + 5, at => u8(at % 251))
  var file = encode(dot(), note, piece: note.size)
  expect read_note(file) == note
  file[note.size] ^= 1
  expect read_note(file) fails Unreadable.damaged
}

// This is EXIF with one tag, which has a viewer show the picture mirrored.
const mirrored: [u8] = [
  'M', 'M', 0, 42, 0, 0, 0, 8, 0, 1, 1, 0x12, 0, 3, 0, 0, 0, 1, 0, 2, 0, 0, 0, 0, 0, 0,
]

test "a picture that's been mirrored by its metadata is refused" {
  file = encode(dot(), [4])
  edited = file[..33] + framed("eXIf", mirrored, Crc.of(mirrored)) + file[33..]
  expect read_note(edited) fails Unreadable.damaged
}

test "a picture that has other chunks and no note isn't called damaged" {
  file = encode(dot(), [])
  saved = file[..33] + framed("sRGB", [0], Crc.of([0])) + file[33..file.size - 28]
  expect read_note(saved + file[file.size - 12..]) fails Unreadable.no_note
}

// Metadata has many ways to change what's shown, and PNG can gain more.
test "a picture with any chunk added is refused" (letters: [u8; 4], contents: List<u8>) {
  file = encode(dot(), [4])
  name = each(letters[..], "eXIf".bytes, "iTXt".bytes, "acTL".bytes, "IDAT".bytes, note_name.bytes)

  // An empty piece of the pixels or of the note adds nothing to them, and IEND only cuts the file.
  is_piece = name == "IHDR" or name == "IDAT" or name == note_name
  if is_piece and contents.is_empty() or name == "IEND" { return }
  var at = signature.size
  while at < file.size {
    edited = file[..at] + framed(name, contents, Crc.of(contents)) + file[at..]
    expect read_note(edited) fails Unreadable.damaged
    at += 12 + Int(file.load_be32(at))
  }
}
