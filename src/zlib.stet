// Compresses bytes in the zlib format (RFC 1950 and 1951), with DEFLATE's fixed codes. It only
// looks for runs of one byte, which is what sky and flat colors become under PNG's filter.
import cursor/low_bits

const min_run = 3
const max_run = 258
const end_of_block = 256

// The bits are in the order that they're written, lowest first.
data Code { bits: u32, size: Int where 0 <= it <= 32 }

const literal_codes: List<Code> = List.filled_by(256, fixed_code)
const run_codes: List<Code> = List.filled_by(max_run - min_run + 1, run_code)

pub fn compress(bytes: [u8]) -> List<u8> {
  var writer = low_bits.Writer.append_to([0x78, 0x01])
  writer.put(0b011, 3)  // This is the last block, and it uses the fixed codes.

  var at: Size = 0
  while at < bytes.size {
    run = repeats_at(bytes, at)
    code = if run >= min_run { run_codes[run - min_run] } else { literal_codes[bytes[at]] }
    writer.put(code.bits, code.size)
    at += if run >= min_run { run } else { 1 }
  }

  ending = fixed_code(end_of_block)
  writer.put(ending.bits, ending.size)
  var output = writer.finish()
  output.put_be32(adler32(bytes))
  output
}

// Counts the bytes from start that repeat the one before it.
fn repeats_at(bytes: [u8], start: Size) -> Size {
  if start == 0 { return 0 }
  end = min(start + max_run, bytes.size)
  var at = start
  while at < end and bytes[at] == bytes[start - 1] { at += 1 }
  at - start
}

// This is the table in section 3.2.6 of RFC 1951.
fn fixed_code(symbol: Int) -> Code {
  (code, size) = match symbol {
    0..=143 => (0b0011_0000 + symbol, 8)
    144..=255 => (0b1_1001_0000 + symbol - 144, 9)
    256..=279 => (symbol - 256, 7)
    else => (0b1100_0000 + symbol - 280, 8)
  }

  Code { bits: u32(code).reverse_bits() >> (32 - size), size }
}

// Returns the code for a copy of min_run + excess bytes: a symbol for a range of lengths, extra
// bits that choose within it, and five zeros that mean a distance of one.
fn run_code(excess: Int) -> Code {
  is_longest = min_run + excess == max_run
  extra_bits = if is_longest { 0 } else { max(u32(excess).bit_width() - 3, 0) }
  symbol = fixed_code(if is_longest { 285 } else { 257 + 4 * extra_bits + (excess >> extra_bits) })
  Code {
    bits: symbol.bits | (u32(excess % (1 << extra_bits)) << symbol.size),
    size: symbol.size + extra_bits + 5,
  }
}

fn adler32(bytes: [u8]) -> u32 {
  var low = 1, high = 0
  for block in bytes.chunks(1 << 16) {
    for byte in block {
      low += byte
      high += low
    }

    (low, high) = (low % 65_521, high % 65_521)
  }

  u32(high * 65_536 + low)
}
