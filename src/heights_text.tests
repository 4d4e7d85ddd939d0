import random
import ./landscapes { all_heights }

// Returns the heights before the first bad word, and the number of words.
fn parse_text(text: [u8], no_data: F64) -> (List<Height>, Size) {
  var parsed = Parsed { heights: Packed.with_room(0) }
  parsed.add_words(concat([" ".repeat(margin_before), text, " ".repeat(margin_after)]), no_data)
  count = parsed.heights.size()
  if count == 0 { return ([], 0) }
  var heights = all_heights((copy parsed.heights).into_terrain(count, 1))
  heights.truncate(parsed.first_bad else count)
  (heights, count)
}

// Reads every word by itself.
fn plain_parse(text: [u8], no_data: F64) -> (List<Height>, Size) {
  count = text.split_where(is_space).count(word => not word.is_empty())
  var heights = List<Height>.filled(count, 0)
  bad = parse_heights(text, no_data, edit heights)
  heights.truncate(bad else count)
  (heights, count)
}

test "the quick way to read a height agrees with the general one" (whole: i16, fraction: u32) {
  digits = "{fraction}".first_bytes(each(0..9))

  // A float can fall on either side of an exact half centimeter.
  if digits.size > 2 and digits[2..].trim_end_chars("0") == "5" { return }
  word = "{whole}.{digits}"
  var heights = List<Height>.filled(1, 0)
  bad = parse_heights(word, -9999.0, edit heights)
  expect (if bad is none { some(heights[0]) } else { none }) == to_height(word, -9999.0)
}

fn read_whole_tail(tail: [u8]) -> (Height, u32) { read_tail(tail.load_le32(0), tail.load_le32(4)) }

fn tail_of(text: Str) -> (Height, u32) { read_whole_tail(text.pad_start(8).bytes.last_items(8)) }

test tail_of {
  "7"          => (700, 0)
  "12.25 812"  => (81_200, 0)
  "9\n812.5"   => (81_250, 0)
  "1 0.07"     => (7, 0)
  "1\t9999.99" => (999_999, 0)
}

test "a tail is only accepted with the height that its word has" (seed: u64) {
  var rng = random.new(seed)
  alphabet = concat(["0123456789012345 .. -/:!\n", [0xb5, 0xfa, 0xff]])
  for _ in 0..300 {
    tail = List.filled_by(8, _ => alphabet[rng.below(alphabet.size)])
    (centimeters, flaw) = read_whole_tail(tail)
    if is_space(tail[7]) or flaw != 0 { continue }
    expect to_height(tail[word_start(tail, 8)..], -9999.0) == centimeters
  }
}

test "blocks of words give what single words do" (seed: u64) {
  var rng = random.new(seed), text = ""
  no_data = [-9999.0, 0.0, 7.0, 7.004, F64.nan(), 1e30][rng.below(6)]
  scale = [9, 999, 9999][rng.below(3)]
  for _ in 0..rng.below(1500) {
    odd = ["-3.5", "11000", "1.005", "7.", "nan", "1e2", "x", "7", "7.00"]
    text.add(match rng.below(1200) {
      0 => "{odd[rng.below(odd.size)]}"
      else =>
        (F64(rng.below(100 * scale)) / 100.0).to_fixed(if scale == 9 { 0 } else { rng.below(3) })
    })

    text.add(if rng.below(40) == 0 { " \r\n" } else { " " })
  }

  expect parse_text(text, no_data) == plain_parse(text, no_data)
}

test "a word may end on either side of a block's edge" {
  word = each("12.5", "-12.5")
  text = " ".repeat(block_size - each(0..8)) + word
  expect parse_text(text, -9999.0) == plain_parse(text, -9999.0)
}

test "runs of words of one size give what single words do, with any byte changed" (seed: u64) {
  var rng = random.new(seed), text = List<u8>()
  var centimeters = [1000, 10_000, 100_000, 999_000][rng.below(4)]
  for _ in 0..rng.below([60, 1500][rng.below(2)]) {
    centimeters += rng.below(41) - 20
    text.extend(
      "{(F64(centimeters) / 100.0).to_fixed(2)}{if rng.below(99) == 0 { "\r\n" } else { " " }}"
    )
  }

  if not text.is_empty() and rng.below(3) > 0 {
    text[rng.below(text.size)] =
      concat(["0 .-/:!\t", [0xfa, 0xff, u8(rng.below(256))]])[rng.below(11)]
  }

  no_data = [-9999.0, F64(centimeters) / 100.0][rng.below(2)]
  expect parse_text(text, no_data) == plain_parse(text, no_data)
}

test "a word may be longer than a block" {
  text = "12.25 {"0".repeat(each(block_size - 6, 2 * block_size + 1))}812.25 812.50"
  expect parse_text(text, -9999.0).0 == [1225, 81_225, 81_250]
}
