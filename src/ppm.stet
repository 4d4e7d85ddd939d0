// Reads a binary PPM. Its header is "P6", the width, the height and 255, with spaces or # comments
// between them. After one more space come the pixels.
import ./source { Source }

pub table Invalid | message: Str {
  not_ppm         | "it isn't a binary PPM (P6)"
  not_8_bits      | "its colors have to go from 0 to 255"
  wrong_size      | "its pixels don't add up to the size in its header"
}

Invalid is Shown {
  fn text(self) -> Text { @message }
}

const digits = ascii_set("0123456789")

// A file whose header and size are right. Its pixels are read as they're needed.
pub type Raster {
  pub readonly source: read Source,
  pub readonly width: Size,
  pub readonly height: Size,
  start: Size,
}

// Only a header with a long comment is larger than this.
const usual_header = 4096

pub fn Raster.open(source: Source) -> Raster {
  (width, height, start) = read_header(source.read(0, usual_header)) catch Invalid(_) {
    read_header(source.read(0, source.size()))
  }

  if 3 * i128(width) * i128(height) != i128(source.size() - start) { fail Invalid.wrong_size }
  Raster { source, width, height, start }
}

// Reads three bytes for each pixel, from this one on.
pub fn Raster.read_into(self, x: Size, y: Size, edit rgb: [u8]) {
  @source.read_into(@start + 3 * (y * @width + x), edit rgb)
}

// Returns the width, the height and where the pixels start.
fn read_header(file: [u8]) -> (u32, u32, Size) fails Invalid {
  if not file.starts_with("P6") { fail :not_ppm }
  var at: Size = 2
  width = read_number(file, edit at)
  height = read_number(file, edit at)
  if read_number(file, edit at) != 255 { fail :not_8_bits }
  if not (file.get(at) is some(byte) and byte.is_space()) { fail :not_ppm }
  (width, height, at + 1)
}

fn read_number(file: [u8], edit at: Size) -> u32 fails Invalid {
  require at <= file.size

  while file.get(at) is some(byte) and (byte.is_space() or byte == '#') {
    at += if byte == '#' { file[at..].find_or_end('\n') } else { 1 }
  }

  start = at
  at = file.skip(at, digits)
  number = file[start..at].parse_digits(10) else fail :not_ppm
  u32.of(number) else fail :not_ppm
}
