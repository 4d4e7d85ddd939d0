// Turns the words of a grid's body into heights.
//
// There are three ways to read them, from the quickest to the most general:
// - A run of words of one size with two decimals, as most grids have, is read where it lies.
// - The words in a block of text are found and lined up. That takes up to four digits and up to two
//   decimals.
// - A block that has any other word is read a word at a time.
import masks
import cpu/simd512
import ./packing { Packed }
import ./terrain { Height, hole, max_height }

const block_size = 2048
const lanes = 16

// A word's tail is the eight bytes that end with it.
const tail_size = 8

// The spaces that add_words needs on each side of the words.
pub const margin_before = tail_size
pub const margin_after = block_size

// first_bad is the index of the first word that isn't a height. The words from there on are only
// counted.
pub data Parsed { heights: Packed, first_bad: Size? = none }

// Control characters count as spaces too, which makes this one comparison.
pub fn is_space(byte: u8) -> Bool { byte <= ' ' }

pub fn to_number(word: [u8]) -> F64? { word.to_float() else word.to_inf_or_nan() }

// Returns the first word, which is empty if there's none, and all that follows it.
pub inline fn first_word(text: [u8]) -> ([u8], [u8]) {
  var start: Size = 0
  while start < text.size and is_space(text[start]) { start += 1 }
  var end: Size = start
  while end < text.size and not is_space(text[end]) { end += 1 }
  (text[start..end], text[end..])
}

// There's room for a block of the shortest words, and for the writes that go past the last.
const room = block_size / 2 + 64
type Tails = [u8; tail_size * room]
type Heights = [Height; room]

// This stands for a no_data that's out of any height's range. The two quick ways read no minus
// sign, so they never give it or the number after it.
const no_suspect = -2

// Adds a height for each word of the text, which has both margins.
pub simd fn Parsed.add_words(edit self, text: [u8], no_data: F64) {
  require text.size >= margin_before + margin_after, is_space(text[margin_before - 1])

  simd512.enable()

  // These centimeters and the next are the ones that could be no_data.
  suspect = u32.wrap((100.0 * no_data).floor().to_int(-max_height, max_height) else no_suspect)
  var tails: Tails = [0; tail_size * room], heights: Heights = [0; room]
  var at: Size = margin_before
  while at <= text.size - margin_after {
    (count, is_stuck) = read_runs(text, edit at, suspect, edit heights)
    @heights.add(heights[..count])
    if not is_stuck or at > text.size - margin_after { continue }

    found = collect_tails(text[at - tail_size..at + block_size], edit tails)
    if not read_tails(edit tails, found, suspect, edit heights)
        and @first_bad is none
        and parse_heights(text[word_start(text, at)..], no_data, edit heights[..found])
          is some(bad) {
      @first_bad = @heights.size() + bad
    }

    @heights.add(heights[..found])
    at += 1 + (text[at..at + block_size].find_last_where(is_space) else block_size - 1)
  }
}

// Reads runs until there's no room for more, and returns the number of heights. It's stuck if it
// stopped at a word that isn't in a run, or because the runs were too short to be worth it.
inline fn read_runs(
  text: [u8],
  edit at: Size,
  suspect: u32,
  edit heights: Heights,
) -> (Size, Bool) {
  var count: Size = 0, runs = 0
  if not is_space(text[at - 1]) { return (0, true) }
  while count <= room - lanes {
    before = count
    at += Int(is_space(text[at]))
    if text[at + 4] == '.' {
      read_run<8>(text, edit at, suspect, edit heights, edit count)
    } else if text[at + 3] == '.' {
      read_run<7>(text, edit at, suspect, edit heights, edit count)
    } else {
      read_run<6>(text, edit at, suspect, edit heights, edit count)
    }

    runs += 1
    if count == before or runs > 4 + count / lanes { return (count, true) }
  }

  (count, false)
}

// Reads words that take exactly size bytes each, counting the one space after them.
inline fn read_run<size>(
  text: [u8],
  edit at: Size,
  suspect: u32,
  edit heights: Heights,
  edit count: Size,
) {
  while count <= room - lanes {
    group = text[at + size - tail_size..][..tail_size * lanes]
    edit found = heights[count..count + lanes]
    var flaws = [u32(0); lanes], endings = [u32(0); lanes]
    for k in 0..lanes {
      meters = (group.load_le32(size * k) ^ zeros) & (u32.max_value() <<% (8 * (tail_size - size)))
      endings[k] = group.load_le32(size * k + 4) ^ point_zeros
      found[k] = to_centimeters(meters <<% 8, (meters >> 24) | (endings[k] <<% 8))
      flaws[k] = not_digits(meters) | not_decimals(endings[k])
    }

    flawed = masks.bitmask_x16(k => flaws[k] != 0)
      | masks.bitmask_x16(k => endings[k] >= u32('!') << 24)
      | masks.bitmask_x16(k => is_suspect(found[k], suspect))
    if flawed != 0 {
      count += flawed.trailing_zeros()
      at += size * flawed.trailing_zeros()
      return
    }

    count += lanes
    at += size * lanes
  }
}

// Finds the words whose next byte is in the block, which comes after tail_size other bytes. Returns
// how many there are.
inline fn collect_tails(text: [u8], edit tails: Tails) -> Size {
  require text.size == tail_size + block_size

  var count: Size = 0
  for at in 0..block_size by 64 {
    window = text[at..at + tail_size + 64]
    var ends = masks.bitmask_x64(k => is_space(window[tail_size + k]))
      & ~masks.bitmask_x64(k => is_space(window[tail_size + k - 1]))
    edit found = tails[tail_size * count..][..tail_size * 64]
    count += ends.count_ones()

    // Copying as many as there usually are, whether or not they're there, needs no branch.
    for k in 0..10 { copy_next_tail(window, edit ends, edit found, k) }
    var k: Size = 10
    while ends != 0 {
      copy_next_tail(window, edit ends, edit found, k)
      k += 1
    }
  }

  count
}

inline fn copy_next_tail(window: [u8], edit ends: u64, edit found: [u8], k: Size) {
  found.store_le64(tail_size * k, window.load_le64(ends.trailing_zeros()))
  ends &= ends -% 1
}

// Returns false if any word is unusual.
inline fn read_tails(edit tails: Tails, count: Size, suspect: u32, edit heights: Heights) -> Bool {
  if count == 0 { return true }
  for k in 0..lanes {
    tails.store_le64(tail_size * (count + k), tails.load_le64(0))
  }

  var flaws = [u32(0); lanes]
  for first in 0..count by lanes {
    group = tails[tail_size * first..tail_size * (first + lanes)]
    edit found = heights[first..first + lanes]
    for k in 0..lanes {
      (centimeters, flaw) =
        read_tail(group.load_le32(tail_size * k), group.load_le32(tail_size * k + 4))
      flaws[k] |= if is_suspect(centimeters, suspect) { 1 } else { flaw }
      found[k] = centimeters
    }
  }

  masks.bitmask_x16(k => flaws[k] != 0) == 0
}

// Takes the two halves of a tail. Returns the centimeters of a word such as 812, 812.5 or 1812.25,
// and 0. For a word of any other shape, the second number isn't 0.
inline fn read_tail(early: u32, late: u32) -> (Height, u32) {
  // Line the word up as if it had two decimals, which splits " 1812.25" into " 181" and "2.25".
  has_two_decimals = late & 0xff00 == u32('.') << 8
  has_one_decimal = late & 0xff_0000 == u32('.') << 16
  shift: u32 = if has_two_decimals { 0 } else if has_one_decimal { 8 } else { 24 }
  front = (early >> shift) | ((late <<% 8) <<% (24 - shift))
  back = ((late ^ zeros) >> shift) & 0xffff_00ff

  // The digits in front go back as far as a space, which has to be among those four bytes.
  digit_bits = (not_digits(front ^ zeros) | 1).leading_zeros() & 24
  is_too_long = front <<% digit_bits >= u32('!') << 24
  digits = (front ^ zeros) & ~(u32.max_value() >> digit_bits)
  (to_centimeters(digits, back), if is_too_long { 1 } else { not_digits(back) })
}

// Joins the digits of a height that's laid out as "_181" and "2_25". If they aren't all digits, the
// result is some height that means nothing.
inline fn to_centimeters(front: u32, back: u32) -> Height {
  tens_of_meters = 100 * byte(front, 1) + 10 * byte(front, 2) + byte(front, 3)
  (1000 * tens_of_meters + 100 * byte(back, 0) + 10 * byte(back, 2) + byte(back, 3)) & six_digits
}

// This mask keeps any number of six digits, and is less than max_height. So even what isn't digits
// gives a Height, and the loops need no guard.
const six_digits = 0xf_ffff

inline fn byte(bytes: u32, k: Int) -> i32 { i32(u8.wrap(bytes >> (8 * k))) }

const zeros = "0000".bytes.load_le32(0)
const point_zeros = u32(".00".bytes.load_le64_padded())

// Has a bit in each byte that's above 9, and perhaps in the byte above one of those.
inline fn not_digits(bytes: u32) -> u32 { (bytes | (bytes +% 0x0606_0606)) & 0xf0f0_f0f0 }

// The same for a point and two decimals, with point_zeros taken out. The point's byte has to be 0,
// so it gets 0x0f where a digit's gets 6. The top byte is the space, which is tested apart.
inline fn not_decimals(bytes: u32) -> u32 { (bytes | (bytes +% 0x06_060f)) & 0xf0_f0f0 }

inline fn is_suspect(centimeters: Height, suspect: u32) -> Bool {
  u32.wrap(centimeters) -% suspect <= 1
}

// Returns where the word that reaches this offset begins, or the offset if none does.
fn word_start(text: [u8], at: Size) -> Size {
  (text[..at].find_last_where(is_space) else panic("there's a margin")) + 1
}

// Parses a word for each height. Returns the index of the first that's invalid, if any is.
fn parse_heights(text: [u8], no_data: F64, edit heights: [Height]) -> Size? {
  var rest = text
  for index, edit height in heights {
    if plain_decimal(rest) is some((centimeters, size)) and is_ordinary(centimeters, no_data) {
      height = i32(centimeters)
      rest = rest[size..]
    } else {
      (word, after) = first_word(rest)
      height = to_height(word, no_data) else return index
      rest = after
    }
  }

  none
}

// Reads a first word such as -812.375, which nearly every height is, in one pass with no floats.
// Returns its centimeters and where it ends, or none for a word of any other shape.
inline fn plain_decimal(text: [u8]) -> (Int, Size)? {
  var at: Size = 0
  while at < text.size and is_space(text[at]) { at += 1 }
  is_negative = at < text.size and text[at] == '-'
  at += Int(is_negative)

  var millimeters = 0
  start = at
  while at < text.size and text[at].is_digit() and at - start < 5 {
    millimeters = 10 * millimeters + 1000 * Int(text[at] - '0')
    at += 1
  }

  if at == start { return none }
  if at < text.size and text[at] == '.' {
    at += 1
    for place in [100, 10, 1] {
      if not (at < text.size and text[at].is_digit()) { break }
      millimeters += place * Int(text[at] - '0')
      at += 1
    }

    while at < text.size and text[at].is_digit() { at += 1 }
  }

  if at < text.size and not is_space(text[at]) { return none }
  centimeters = (millimeters + 5) / 10
  (if is_negative { -centimeters } else { centimeters }, at)
}

// Whether a height is in range, and too far from no_data to be taken for it.
fn is_ordinary(centimeters: Int, no_data: F64) -> Bool {
  -max_height <= centimeters <= max_height
    and not ((F64(centimeters) - 100.0 * no_data).abs() < 1.0)
}

fn to_height(word: [u8], no_data: F64) -> Height? {
  meters = try to_number(word)

  // Exporters write the header's value and the cells' to different numbers of digits, so the two
  // only agree as 32-bit floats.
  if meters.is_nan() or F32(meters) == F32(no_data) { return hole }
  i32(try (meters * 100.0).round().to_int(-max_height, max_height))
}
