// Slow readers for what the program writes, taken from the standards.
import cursor
import cursor/low_bits
import ./picture { Picture }

// RFC 1951, section 3.2.5.
const length_bases = [
  3, 4, 5, 6, 7, 8, 9, 10, 11, 13, 15, 17, 19, 23, 27, 31, 35, 43, 51, 59, 67, 83, 99, 115, 131,
  163, 195, 227, 258,
]

const length_extra_bits = [
  0, 0, 0, 0, 0, 0, 0, 0, 1, 1, 1, 1, 2, 2, 2, 2, 3, 3, 3, 3, 4, 4, 4, 4, 5, 5, 5, 5, 0,
]

// Reads one block with fixed codes, whose copies are all from the byte before.
pub fn inflate(stream: [u8]) -> List<u8> {
  var reader = low_bits.reader(stream[2..]), output = List<u8>()
  expect reader.unsigned(3) == 0b011
  loop {
    symbol = read_symbol(edit reader)
    if symbol == 256 { return output }
    if symbol < 256 {
      output.push(u8(symbol))
    } else {
      length = length_bases[symbol - 257] + reader.unsigned(length_extra_bits[symbol - 257])
      if reader.unsigned(5) != 0 { panic("the distance isn't 1") }
      output.grow_by(length, output[output.size - 1])
    }
  }
}

fn read_symbol(edit reader: low_bits.Reader) -> Int {
  var code = 0
  for _ in 0..7 { code = 2 * code + reader.unsigned(1) }
  if code < 24 { return 256 + code }
  code = 2 * code + reader.unsigned(1)
  if code < 192 { return code - 48 }
  if code < 200 { return 280 + code - 192 }
  144 + 2 * code + reader.unsigned(1) - 400
}

// Reads an RGB PNG whose rows all use the filter that subtracts the pixel to the left.
pub fn decode_png(file: [u8]) -> Picture {
  var input = cursor.new(file[8..]), compressed = List<u8>()
  while not input.is_at_end() {
    size = input.be32()
    name = input.bytes(4)
    contents = input.bytes(size)
    _ = input.be32()
    if name == "IDAT" { compressed.extend(contents) }
  }

  (width, height) = (Int(file.load_be32(16)), Int(file.load_be32(20)))
  var rgb = List<u8>()
  for line in inflate(compressed).chunks(1 + 3 * width) {
    if line[0] != 1 { panic("the filter isn't 1") }
    for at, byte in line[1..] {
      rgb.push(if at < 3 { byte } else { byte +% rgb[rgb.size - 3] })
    }
  }

  Picture { width, height, rgb }
}
