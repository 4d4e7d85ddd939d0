import ./decoding { decode_png }

test "a picture and its note read back" (bytes: List<u8>, columns: u8) {
  width = 1 + Int(columns) % 4
  height = 1 + bytes.size / (3 * width)
  var rgb = copy bytes
  rgb.grow_to(3 * width * height, 200)
  picture = Picture { width, height, rgb }
  expect decode_png(encode(picture, bytes)) == picture
  expect read_note(encode(picture, bytes)) == bytes
}

const dot = Picture { width: 1, height: 1, rgb: [1, 2, 3] }

test "a file starts and ends as every PNG does" {
  file = encode(dot, [])
  expect file[1..4] == "PNG" and file[12..16] == "IHDR"
  expect file.load_be32(29) == 0x9077_53de and file.ends_with([0xae, 0x42, 0x60, 0x82])
}

test "a note may need several chunks" {
  note = List.filled_by(max_chunk_size + 5, at => u8(at % 251))
  expect read_note(encode(dot, note)) == note
}

test "no flipped bit and no cut gives a different note" {
  file = encode(dot, [4, 5, 6])
  for at in 0..file.size {
    expect read_note(file[..at]) fails :not_png | :damaged
    for bit in 0..8 {
      var changed = copy file
      changed[at] ^= u8(1) << bit
      note = read_note(changed) catch _ { continue }
      expect note == [4, 5, 6] and decode_png(changed) == dot
    }
  }
}

test "a note that's kept with other pixels is refused" {
  (file, other) = (encode(dot, [4]), encode(Picture { ..dot, rgb: [1, 2, 4] }, [4]))
  at = (file.find_bytes(note_name) else panic("it has a note")) - 4
  expect read_note(other[..at] + file[at..]) fails :damaged
  expect read_note(file[..at] + file[file.size - 12..]) fails :no_note
}
