import ./decoding { decode_png }

test "a picture reads back" (bytes: List<u8>, columns: u8) {
  width = 1 + Int(columns) % 4
  height = 1 + bytes.size / (3 * width)
  var rgb = copy bytes
  rgb.grow_to(3 * width * height, 200)
  picture = Picture { width, height, rgb }
  expect decode_png(encode(picture)) == picture
}

test "a file starts and ends as every PNG does" {
  file = encode(Picture { width: 1, height: 1, rgb: [1, 2, 3] })
  expect file[1..4] == "PNG" and file[12..16] == "IHDR"
  expect file.load_be32(29) == 0x9077_53de and file.ends_with([0xae, 0x42, 0x60, 0x82])
}
