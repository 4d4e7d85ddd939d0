// Slow readers for what the program writes, taken from the standards.
import cursor
import cursor/low_bits
import ./picture { Color, Picture }

// RFC 1951, section 3.2.5.
const length_bases = [
  3, 4, 5, 6, 7, 8, 9, 10, 11, 13, 15, 17, 19, 23, 27, 31, 35, 43, 51, 59, 67, 83, 99, 115, 131,
  163, 195, 227, 258,
]

const length_extra_bits = [
  0, 0, 0, 0, 0, 0, 0, 0, 1, 1, 1, 1, 2, 2, 2, 2, 3, 3, 3, 3, 4, 4, 4, 4, 5, 5, 5, 5, 0,
]

const size_order = [16, 17, 18, 0, 8, 7, 9, 6, 10, 5, 11, 4, 12, 3, 13, 2, 14, 1, 15]

// Reads empty blocks, and blocks with their own codes whose copies are all from the byte before.
pub fn inflate(stream: [u8]) -> List<u8> {
  var reader = low_bits.reader(stream[2..]), output = List<u8>(), read_bits = 0
  loop {
    match take_bits(edit reader, edit read_bits, 3) {
      0b011 => {
        expect reader.unsigned(7) == 0
        return output
      }
      0b000 => {
        _ = take_bits(edit reader, edit read_bits, (-read_bits).floor_mod(8))
        expect take_bits(edit reader, edit read_bits, 32) == 0xffff_0000
      }
      0b100 => inflate_block(edit reader, edit read_bits, edit output)
      else => panic("it's another kind of block")
    }
  }
}

fn take_bits(edit reader: low_bits.Reader, edit read_bits: Int, count: Int) -> Int {
  read_bits += count
  reader.unsigned(count)
}

fn inflate_block(edit reader: low_bits.Reader, edit read_bits: Int, edit output: List<u8>) {
  literal_count = 257 + take_bits(edit reader, edit read_bits, 5)
  distance_count = 1 + take_bits(edit reader, edit read_bits, 5)
  var size_sizes = [0; 19], sizes = List<Int>()
  for k in 0..4 + take_bits(edit reader, edit read_bits, 4) {
    size_sizes[size_order[k]] = take_bits(edit reader, edit read_bits, 3)
  }

  size_code = symbols_by_size(size_sizes)
  for _ in 0..literal_count + distance_count {
    sizes.push(read_symbol(edit reader, edit read_bits, size_code))
  }

  (literals, distances) =
    (symbols_by_size(sizes[..literal_count]), symbols_by_size(sizes[literal_count..]))
  loop {
    symbol = read_symbol(edit reader, edit read_bits, literals)
    if symbol == 256 { return }
    if symbol < 256 {
      output.push(u8(symbol))
    } else {
      extra = take_bits(edit reader, edit read_bits, length_extra_bits[symbol - 257])
      if read_symbol(edit reader, edit read_bits, distances) != 0 { panic("the distance isn't 1") }
      output.grow_by(length_bases[symbol - 257] + extra, output[output.size - 1])
    }
  }
}

fn symbols_by_size(sizes: [Int]) -> List<List<Int>> {
  var symbols = List.filled(16, List<Int>())
  for symbol, size in sizes { symbols[size].push(symbol) }
  symbols
}

fn read_symbol(edit reader: low_bits.Reader, edit read_bits: Int, code: [List<Int>]) -> Int {
  var rank = 0
  for symbols in code[1..] {
    rank = 2 * rank + take_bits(edit reader, edit read_bits, 1)
    if rank < symbols.size { return symbols[rank] }
    rank -= symbols.size
  }

  panic("no symbol has this code")
}

pub fn adler32(bytes: [u8]) -> u32 {
  var low = 1, high = 0
  for byte in bytes {
    low = (low + byte) % 65_521
    high = (high + low) % 65_521
  }

  u32(high * 65_536 + low)
}

pub fn plain_paeth(left: u8, up: u8, corner: u8) -> u8 {
  guess = Int(left) + Int(up) - Int(corner)
  (from_left, from_up, from_corner) =
    ((guess - left).abs(), (guess - up).abs(), (guess - corner).abs())
  if from_left <= from_up and from_left <= from_corner { return left }
  if from_up <= from_corner { up } else { corner }
}

// Reads an RGB PNG whose rows use Paeth's filter, or the one that subtracts the pixel to the left.
pub fn decode_png(file: [u8]) -> Picture {
  var input = cursor.new(file[8..]), compressed = List<u8>()
  while not input.is_at_end() {
    size = input.be32()
    name = input.bytes(4)
    contents = input.bytes(size)
    _ = input.be32()
    if name == "IDAT" { compressed.extend(contents) }
  }

  (width, height) = (Int(file.load_be32(16)), Int(file.load_be32(20)))
  lines = inflate(compressed)
  expect lines.size == (1 + 3 * width) * height
  expect adler32(lines) == compressed.load_be32(compressed.size - 4)

  var picture = Picture(width, 0, height), above = List.filled(3 + 3 * width, u8(0))
  for y in 0..height {
    line = lines.chunk(y, 1 + 3 * width)
    if line[0] is not 1 | 4 { panic("it's another filter") }
    var row: List<u8> = [0, 0, 0]
    for at, byte in line[1..] {
      row.push(
        byte +% if line[0] == 1 { row[at] } else { plain_paeth(row[at], above[at + 3], above[at]) }
      )
    }

    for x in 0..width {
      picture.set(x, y, Color { red: row[3 * x + 3], green: row[3 * x + 4], blue: row[3 * x + 5] })
    }

    above = row
  }

  picture
}
