// Reads a binary PPM. Its header is "P6", the width, the height and 255, with spaces or # comments
// between them. After one more space come the pixels.
import ./picture { Color }

pub table Invalid | message: Str {
  not_ppm         | "it isn't a binary PPM (P6)"
  not_8_bits      | "its colors have to go from 0 to 255"
  wrong_size      | "its pixels don't add up to the size in its header"
}

Invalid is Shown {
  fn text(self) -> Text { @message }
}

const digits = ascii_set("0123456789")

// Three bytes for each cell, row by row from the north.
pub data Colors { width: Size, height: Size, rgb: List<u8> } where rgb.size == 3 * width * height

pub fn Colors.get(self, x: Size, y: Size) -> Color {
  at = 3 * (y * @width + x)
  Color { red: @rgb[at], green: @rgb[at + 1], blue: @rgb[at + 2] }
}

pub fn parse(take file: List<u8>) -> Colors fails Invalid {
  if not file.starts_with("P6") { fail :not_ppm }
  var at: Size = 2
  width = read_number(file, edit at)
  height = read_number(file, edit at)
  if read_number(file, edit at) != 255 { fail :not_8_bits }
  if not (file.get(at) is some(byte) and byte.is_space()) { fail :not_ppm }

  file.remove_range(0, at + 1)
  if 3 * i128(width) * i128(height) != i128(file.size) { fail :wrong_size }
  Colors { width, height, rgb: file }
}

fn read_number(file: [u8], edit at: Size) -> u32 fails Invalid {
  require at <= file.size

  while file.get(at) is some(byte) and (byte.is_space() or byte == '#') {
    at += if byte == '#' { file[at..].find_or_end('\n') } else { 1 }
  }

  start = at
  at = file.skip(at, digits)
  number = file[start..at].parse_digits(10) else fail :not_ppm
  u32.of(number) else fail :not_ppm
}
