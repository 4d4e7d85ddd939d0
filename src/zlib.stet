// The zlib format (RFC 1950 and 1951), written as blocks that are made separately. The only copies
// are of the byte before, since a filtered picture is mostly runs of zeros.
import ./checksums { Adler }
import ./huffman { Code, codes_for }

pub const min_run = 3
pub const max_run = 258
pub const symbol_count = 286
const end_of_block = 256

// What comes before the first block.
pub const opening: [u8] = [0x78, 0x01]

// What comes after the last one: an empty block that's marked as the last, and the checksum.
pub fn closing(checksum: Adler) -> List<u8> { concat([[0x03, 0x00], checksum.value().be_bytes()]) }

// Whole bytes go to the output before at, and the rest wait in the low bits of pending.
pub data Bits { at: Size, pending: u64 = 0, count: Spare = 0 }

type Spare = u32 where it < 8

pub const max_put = 56

// The output needs eight bytes of room.
pub inline fn Bits.put(edit self, edit output: [u8], bits: u64, size: u32) {
  all = @pending | (bits << @count)
  total = @count + size
  output.store_le64(@at, all)
  self = Bits { at: @at + Int(total / 8), pending: all >> (total & max_put), count: total % 8 }
}

pub inline fn Bits.put_code(edit self, edit output: [u8], code: Code) {
  @put(edit output, code.bits, code.size)
}

// Returns the symbol for a range of lengths, and the extra bits that choose within it.
pub fn run_symbol(length: Int) -> (Int, Code) {
  require min_run <= length <= max_run

  if length == max_run { return (285, Code { bits: 0, size: 0 }) }
  excess = u32(length - min_run)
  size = max(excess.bit_width() - 3, 0)
  (257 + 4 * size + Int(excess >> size), Code { bits: excess % (u32(1) << size), size: u32(size) })
}

// The codes of one block.
pub type Alphabet { codes: List<Code> } where codes.size == symbol_count

pub fn Alphabet.new(counts: [Int; symbol_count]) -> Alphabet {
  Alphabet { codes: codes_for(counts) }
}

pub fn Alphabet.literal(self, byte: u8) -> Code { @codes[byte] }

// Repeats the byte before. The one distance that a block has, which is 1, takes a bit.
pub fn Alphabet.run(self, length: Int) -> Code {
  (symbol, extra) = run_symbol(length)
  @codes[symbol].then(extra).then(Code { bits: 0, size: 1 })
}

// The room that open_block needs, which is also enough for close_block.
pub const block_overhead = 200

// Section 3.2.7. The size of each code is itself coded, here always in four bits.
pub fn Alphabet.open_block(self, edit bits: Bits, edit output: [u8]) {
  bits.put(edit output, 0b100, 3)  // It isn't the last block, and it has its own codes.
  bits.put(edit output, symbol_count - 257, 5)
  bits.put(edit output, 2 - 1, 5)  // Some readers need two distances, though only one is used.
  bits.put(edit output, 19 - 4, 4)
  for k in 0..19 {
    bits.put(edit output, if k < 3 { 0 } else { 4 }, 3)
  }

  for size in @codes.map(code => code.size) + [1, 1] {
    bits.put(edit output, size.reverse_bits() >> 28, 4)
  }
}

// An empty stored block comes after it, so that the next one starts on a byte.
pub fn Alphabet.close_block(self, edit bits: Bits, edit output: [u8]) {
  bits.put_code(edit output, @codes[end_of_block])
  bits.put(edit output, 0, 3)
  bits.put(edit output, 0, (8 - bits.count) % 8)
  bits.put(edit output, 0xffff_0000, 32)
}
