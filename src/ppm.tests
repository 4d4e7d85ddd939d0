fn parse_text(text: Str) -> Colors { parse(copy text.bytes) }

test "pixels go row by row" {
  picture = parse_text("P6\n# made by hand\n2 2\n255\nabcdefghijkl")
  expect picture.width == 2 and picture.height == 2
  expect picture.get(0, 1) == Color { red: 'g', green: 'h', blue: 'i' }
}

test "a first pixel that looks like a space or a comment is kept" {
  expect parse_text("P6 1 1 255\n\n# ").get(0, 0) == Color { red: '\n', green: '#', blue: ' ' }
}

test "other files are refused" {
  expect parse_text(
    each("", "P3 1 1 255 1 2 3", "P6 1", "P6 1 1 255", "P6 1 -1 255 ", "P6 #")
  ) fails :not_ppm
  expect parse_text("P6 1 1 65535 aabbcc") fails :not_8_bits
  expect parse_text(
    each("P6 1 1 255 ab", "P6 1 1 255 abcd", "P6 4294967295 4294967295 255 ")
  ) fails :wrong_size
}
