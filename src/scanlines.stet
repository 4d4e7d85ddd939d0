// Filters and compresses a band of a PNG's rows, with no need of any other band.
import masks
import cpu/simd512
import ./checksums { Adler }
import ./huffman { Code, max_code_size }
import ./picture { Picture, margin }
import ./zlib {
  Alphabet, Bits, block_overhead, max_put, max_run, min_run, run_symbol, symbol_count,
}

// With nothing above a row, the two filters give the same bytes.
const subtract_left = u8(1)
const paeth = u8(4)

const lanes = 64

// Appends one block of DEFLATE, and returns the checksum of the filtered rows that it holds.
pub fn compress(picture: Picture, edit output: List<u8>) -> Adler {
  require picture.height > 0

  var row = Residuals.new(picture.width)
  row.filter(picture, picture.height / 2)
  book = CodeBook(Alphabet(row.count_symbols()))

  var bits = Bits { at: output.size }, checksum = Adler.empty()
  output.grow_by(block_overhead, 0)
  book.alphabet.open_block(edit bits, edit output)
  for y in 0..picture.height {
    filter = if y == 0 { subtract_left } else { paeth }
    row.filter(picture, y)
    checksum = checksum.then(Adler.of_sums(1, filter, filter)).then(row.checksum())
    output.grow_to(bits.at + 3 * picture.width * max_code_size / 8 + block_overhead, 0)
    bits.put_code(edit output, book.alphabet.literal(filter))
    bits = row.put(book, bits, edit output)
  }

  book.alphabet.close_block(edit bits, edit output)
  output.truncate(bits.at)
  checksum
}

// How one row differs from what its neighbors predict. Each channel is padded with zeros to a whole
// number of lanes, and marks has a bit for each pixel that isn't zero in all three.
type Residuals { width: Size, channels: [List<u8>; 3], marks: List<u64> }

fn Residuals.new(width: Size) -> Residuals {
  zeros = List.filled(width.round_up(lanes), u8(0))
  Residuals {
    width,
    channels: [zeros, zeros, zeros],
    marks: List.filled(zeros.size / lanes, u64(0)),
  }
}

simd fn Residuals.filter(edit self, picture: Picture, y: Size) {
  simd512.enable()

  for channel, edit residuals in @channels {
    line = picture.line(y, channel)
    if y == 0 {
      for x in 0..@width { residuals[x] = line[margin + x] -% line[margin + x - 1] }
    } else {
      subtract_paeth(line, picture.line(y - 1, channel), edit residuals)
      residuals[@width..].fill(0)
    }
  }

  for block in 0..@marks.size {
    (red, green, blue) = @block(block)
    @marks[block] = masks.bitmask_x64(k => red[k] | green[k] | blue[k] != 0)
  }
}

inline fn Residuals.block(self, block: Size) -> ([u8], [u8], [u8]) {
  (
    @channels[0].chunk(block, lanes),
    @channels[1].chunk(block, lanes),
    @channels[2].chunk(block, lanes),
  )
}

inline fn subtract_paeth(line: [u8], above: [u8], edit residuals: [u8]) {
  for x in 0..residuals.size by lanes {
    (pixels, ups) = (line[margin + x - 1..][..lanes + 1], above[margin + x - 1..][..lanes + 1])
    var found = [u8(0); lanes]
    for k in 0..lanes {
      found[k] = pixels[k + 1] -% predict(pixels[k], ups[k + 1], ups[k])
    }

    residuals[x..x + lanes].copy_from(found)
  }
}

// Paeth's predictor, in bytes alone. The corner can only be nearest if it's between the other two.
inline fn predict(left: u8, up: u8, corner: u8) -> u8 {
  (left_error, up_error) = (distance(up, corner), distance(left, corner))
  nearer = if left_error <= up_error { left } else { up }
  is_between = min(max(corner, min(left, up)), max(left, up)) == corner
  corner_error = if is_between { distance(left_error, up_error) } else { 255 }
  if corner_error < min(left_error, up_error) { corner } else { nearer }
}

inline fn distance(a: u8, b: u8) -> u8 { max(a, b) - min(a, b) }

// The checksum of the row as it's stored, with its channels interleaved.
simd fn Residuals.checksum(self) -> Adler {
  simd512.enable()

  var sum = 0, by_offset = 0
  for block, mark in @marks {
    if mark == 0 { continue }
    (reds, greens, blues) = @block(block)
    var block_sum = i32(0), block_by_offset = i32(0)
    for k in 0..lanes {
      (red, green, blue) = (i32(reds[k]), i32(greens[k]), i32(blues[k]))
      block_sum += red + green + blue
      block_by_offset += i32(3 * k) * (red + green + blue) + green + 2 * blue
    }

    sum += block_sum
    by_offset += 3 * lanes * block * Int(block_sum) + block_by_offset
  }

  Adler.of_sums(3 * @width, sum, 3 * @width * sum - by_offset)
}

// A gap is a run of pixels whose residuals are all zero. It's written as a zero and a copy of it.
const max_gap = max_run / 3

// Roughly how often the row uses each symbol.
fn Residuals.count_symbols(self) -> [Int; symbol_count] {
  var counts = [0; symbol_count], next = 0
  for block, mark in @marks {
    var rest = mark
    while rest != 0 {
      x = lanes * block + rest.trailing_zeros()
      rest = masks.clear_first_set_bit(rest)
      count_gap(edit counts, x - next)
      for residuals in @channels { counts[residuals[x]] += 1 }
      next = x + 1
    }
  }

  count_gap(edit counts, @width - next)
  counts
}

inline fn count_gap(edit counts: [Int; symbol_count], gap: Size) {
  counts[0] += if gap == 1 { 3 } else { Int(gap > 0) }
  if gap > 1 {
    counts[run_symbol(min(3 * gap - 1, max_run)).0] += gap.ceil_div(max_gap)
  }
}

// Gaps shorter than quick_gaps fit in one write along with any pixel.
type CodeBook {
  alphabet: Alphabet,
  literals: [Literal; 256],
  gaps: [Gap; max_gap + 1],
  quick_gaps: QuickGaps,
}

// These are Codes whose types show that a gap and three literals fit in one write.
data Literal { bits: LiteralBits = 0, size: LiteralSize = 0 }
data Gap { bits: u32 = 0, size: GapSize = 0 }

const max_gap_size = max_put - 3 * max_code_size
type LiteralBits = u32 where it < 1 << max_code_size
type LiteralSize = u32 where it <= max_code_size
type GapSize = u32 where it <= max_gap_size
type QuickGaps = Int where 0 <= it <= max_gap + 1

// A gap of one pixel is too short for a copy, so it's three zeros. They may not fit in a Code, and
// then it's left to put_long_gap.
fn CodeBook.new(take alphabet: Alphabet) -> CodeBook {
  var literals = [Literal {}; 256], gaps = [Gap {}; max_gap + 1]
  for byte, edit literal in literals {
    code = alphabet.literal(u8(byte))
    literal = Literal { bits: code.bits, size: code.size }
  }

  var quick_gaps: QuickGaps = 1
  zero = alphabet.literal(0)
  for gap in 1..=max_gap {
    spelled_size = 3 * u32(gap) * zero.size
    copied = if gap == 1 { none } else { some(zero.then(alphabet.run(3 * gap - 1))) }
    if min(spelled_size, copied?.size else spelled_size) > max_gap_size { break }
    var code = Code { bits: 0, size: 0 }
    if copied is some(shorter) and shorter.size < spelled_size {
      code = shorter
    } else {
      for _ in 0..3 * gap { code = code.then(zero) }
    }

    gaps[gap] = Gap { bits: code.bits, size: code.size }
    quick_gaps = gap + 1
  }

  CodeBook { alphabet, literals, gaps, quick_gaps }
}

simd fn Residuals.put(self, book: CodeBook, start: Bits, edit output: [u8]) -> Bits {
  simd512.enable()

  var bits = start, next = 0
  for block, mark in @marks {
    if mark == 0 { continue }
    (reds, greens, blues) = @block(block)
    var pixels = [u8(0); 3 * lanes], rest = mark
    pixels[..lanes].copy_from(reds)
    pixels[lanes..2 * lanes].copy_from(greens)
    pixels[2 * lanes..].copy_from(blues)

    // after is the pixel that follows the last one written, counted from the block's first.
    var after = next - lanes * block
    loop {
      put_quickly(book, pixels, edit rest, edit after, edit bits, edit output)
      if rest == 0 { break }
      bits = put_long_gap(book.alphabet, rest.trailing_zeros() - after, bits, edit output)
      after = rest.trailing_zeros()
    }

    next = lanes * block + after
  }

  put_long_gap(book.alphabet, @width - next, bits, edit output)
}

// Writes the marked pixels, each with the gap before it, until it comes to a gap that isn't quick.
inline fn put_quickly(
  book: CodeBook,
  pixels: [u8; 3 * lanes],
  edit marks: u64,
  edit after: Int,
  edit bits: Bits,
  edit output: [u8],
) {
  while marks != 0 {
    k = marks.trailing_zeros()
    gap = k - after
    if not (0 <= gap < book.quick_gaps) { return }
    (zeros, red) = (book.gaps[gap], book.literals[pixels[k]])
    (green, blue) = (book.literals[pixels[lanes + k]], book.literals[pixels[2 * lanes + k]])
    from_green = u64(green.bits) | (u64(blue.bits) << green.size)
    from_red = u64(red.bits) | (from_green << red.size)
    all = u64(zeros.bits) | (from_red << zeros.size)
    bits.put(edit output, all, zeros.size + red.size + green.size + blue.size)
    marks = masks.clear_first_set_bit(marks)
    after = k + 1
  }
}

fn put_long_gap(alphabet: Alphabet, gap: Size, start: Bits, edit output: [u8]) -> Bits {
  var bits = start, zeros = 3 * gap
  while zeros > 0 {
    size = if zeros == 3 * gap or zeros < min_run { 1 } else { min(zeros, max_run) }
    bits.put_code(edit output, if size == 1 { alphabet.literal(0) } else { alphabet.run(size) })
    zeros -= size
  }

  bits
}
