// Returns the width, the height, and the bytes of the last row.
fn parse_text(text: Str) -> (Size, Size, List<u8>) {
  source = Source.of(text)
  raster = Raster.open(source)
  var rgb = List.filled(3 * raster.width, u8(0))
  raster.read_into(0, raster.height - 1, edit rgb)
  (raster.width, raster.height, rgb)
}

test "pixels go row by row" {
  comment = "made by hand".pad_end(each(0, usual_header - 13, usual_header - 10, usual_header))
  expect parse_text("P6\n# {comment}\n2 2\n255\nabcdefghijkl") == (2, 2, copy "ghijkl".bytes)
}

test "a first pixel that looks like a space or a comment is kept" {
  expect parse_text("P6 1 1 255\n\n# ").2 == "\n# ".bytes
}

test "other files are refused" {
  expect parse_text(
    each("", "P3 1 1 255 1 2 3", "P6 1", "P6 1 1 255", "P6 1 -1 255 ", "P6 #")
  ) fails Invalid.not_ppm
  expect parse_text("P6 1 1 65535 aabbcc") fails Invalid.not_8_bits
  expect parse_text(
    each("P6 1 1 255 ab", "P6 1 1 255 abcd", "P6 4294967295 4294967295 255 ")
  ) fails Invalid.wrong_size
}
