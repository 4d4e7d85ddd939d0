// Reads heights from an ESRI ASCII grid. That's a header of keys and values, and then a height in
// meters for each cell, row by row from the north:
//
//   ncols 3
//   nrows 2
//   xllcorner 500000
//   yllcorner 4400000
//   cellsize 30
//   NODATA_value -9999
//   812 815.5 820
//   809 -9999 818.25
import parallel
import ./placement { CellSize, Meters, Placement }
import ./terrain { Height, Side, Terrain, hole, max_height }

pub data Grid { terrain: Terrain, placement: Placement }

pub type Invalid =
  | missing(Key)
  | repeated(Key)
  | bad_value(Key)
  | wrong_count(expected: Int, found: Int)
  | bad_height(column: Int, row: Int)

Invalid is Shown {
  fn text(self) -> Text {
    match self {
      :missing(key) => "it isn't an ESRI ASCII grid: the header has no {key.name}"
      :repeated(key) => "the header gives {key.name} twice"
      :bad_value(key) => "{key.name} has to be {key.allowed}"
      :wrong_count(expected, found) => "it should have {expected} heights, but has {found}"
      :bad_height(column, row) =>
        "the height at column {column}, row {row} isn't a number from -12000 to 12000"
    }
  }
}

pub table Key  | allowed: Str {
  ncols        | "a whole number from 1 to 32768"
  nrows        | "a whole number from 1 to 32768"
  xllcorner    | "within a billion meters of 0"
  yllcorner    | "within a billion meters of 0"
  xllcenter    | "within a billion meters of 0, and in place of xllcorner"
  yllcenter    | "within a billion meters of 0, and in place of yllcorner"
  cellsize     | "from 0.1 to 1000 meters. A grid in degrees has to be projected first"
  nodata_value | "a number"
}

const default_no_data = -9999.0

// Parses the heights on all cores, in pieces of about piece_size bytes.
pub fn parse(file: [u8], piece_size: Size = 1 << 20) -> Grid fails Invalid {
  require piece_size > 0

  (header, body) = split_header(file)
  placement = header.placement()
  no_data = if header.values.has(:nodata_value) {
    header.number(:nodata_value)
  } else {
    default_no_data
  }

  (columns, rows) = (placement.columns, placement.rows)

  // Counting first tells each piece where its heights go, and checks the header's size before any
  // memory is set aside for it.
  pieces = split_at_spaces(body, piece_size)
  var starts: List<Int> = [0], found = 0
  for count in parallel.map(pieces, count_words) {
    found += count
    starts.push(found)
  }

  if found != columns * rows { fail :wrong_count(columns * rows, found) }

  var heights = List<Height>.filled(found, 0)
  parallel.parts(edit heights, starts, (k, edit part) => {
    if parse_heights(pieces[k], no_data, edit part) is some(bad) {
      fail Invalid.bad_height((starts[k] + bad) % columns, (starts[k] + bad) / columns)
    }
  })

  Grid { terrain: Terrain { columns, rows, heights }, placement }
}

type Header { values: Map<Key, List<u8>> }

fn split_header(file: [u8]) -> (Header, [u8]) {
  var values = Map<Key, List<u8>>(), rest = file
  loop {
    (name, after_name) = first_word(rest)
    key = Key.all.first_where(key => name.equals_no_case_ascii(key.name)) else break
    if values.has(key) { fail Invalid.repeated(key) }
    (value, after_value) = first_word(after_name)
    values[key] = copy value
    rest = after_value
  }

  (Header { values }, rest)
}

fn Header.placement(self) -> Placement {
  columns = @side(:ncols)
  rows = @side(:nrows)
  cell_size = CellSize.of(@number(:cellsize)) else fail Invalid.bad_value(:cellsize)
  west = @edge(:xllcorner, :xllcenter, cell_size)
  south = @edge(:yllcorner, :yllcenter, cell_size)
  Placement { columns, rows, west, south, cell_size }
}

fn Header.side(self, key: Key) -> Side {
  word = @values.get(key) else fail Invalid.missing(key)
  number = word.to_int() else fail Invalid.bad_value(key)
  Side.of(number) else fail Invalid.bad_value(key)
}

// The header places either the outer corner of the south-west cell, or its center.
fn Header.edge(self, corner: Key, center: Key, cell_size: CellSize) -> Meters {
  if not @values.has(center) {
    return Meters.of(@number(corner)) else fail Invalid.bad_value(corner)
  }

  if @values.has(corner) { fail Invalid.bad_value(center) }
  Meters.of(@number(center) - cell_size / 2.0) else fail Invalid.bad_value(center)
}

fn Header.number(self, key: Key) -> F64 {
  word = @values.get(key) else fail Invalid.missing(key)
  to_number(word) else fail Invalid.bad_value(key)
}

fn to_number(word: [u8]) -> F64? { word.to_float() else word.to_inf_or_nan() }

// Control characters count as spaces too, which makes this one comparison.
fn is_space(byte: u8) -> Bool { byte <= ' ' }

// Returns the first word, which is empty if there's none, and all that follows it.
inline fn first_word(text: [u8]) -> ([u8], [u8]) {
  var start: Size = 0
  while start < text.size and is_space(text[start]) { start += 1 }
  var end: Size = start
  while end < text.size and not is_space(text[end]) { end += 1 }
  (text[start..end], text[end..])
}

fn split_at_spaces(text: [u8], piece_size: Size) -> List<[u8]> {
  var pieces = List<[u8]>(), start: Size = 0
  while start < text.size {
    var end: Size = min(start + piece_size, text.size)
    while end < text.size and not is_space(text[end]) { end += 1 }
    pieces.push(text[start..end])
    start = end
  }

  pieces
}

simd fn count_words(text: [u8]) -> Int {
  var count = Int(text.size > 0 and not is_space(text[0]))
  for at in 1..text.size {
    count += Int(is_space(text[at - 1]) & (not is_space(text[at])))
  }

  count
}

// Parses a word for each height. Returns the index of the first that's invalid, if any is.
fn parse_heights(text: [u8], no_data: F64, edit heights: [Height]) -> Size? {
  var rest = text
  for index, edit height in heights {
    if plain_decimal(rest) is some((centimeters, size)) and is_ordinary(centimeters, no_data) {
      height = i32(centimeters)
      rest = rest[size..]
    } else {
      (word, after) = first_word(rest)
      height = to_height(word, no_data) else return index
      rest = after
    }
  }

  none
}

// Reads a first word such as -812.375, which nearly every height is, in one pass with no floats.
// Returns its centimeters and where it ends, or none for a word of any other shape.
inline fn plain_decimal(text: [u8]) -> (Int, Size)? {
  var at: Size = 0
  while at < text.size and is_space(text[at]) { at += 1 }
  is_negative = at < text.size and text[at] == '-'
  at += Int(is_negative)

  var millimeters = 0
  start = at
  while at < text.size and text[at].is_digit() and at - start < 5 {
    millimeters = 10 * millimeters + 1000 * Int(text[at] - '0')
    at += 1
  }

  if at == start { return none }
  if at < text.size and text[at] == '.' {
    at += 1
    for place in [100, 10, 1] {
      if not (at < text.size and text[at].is_digit()) { break }
      millimeters += place * Int(text[at] - '0')
      at += 1
    }

    while at < text.size and text[at].is_digit() { at += 1 }
  }

  if at < text.size and not is_space(text[at]) { return none }
  centimeters = (millimeters + 5) / 10
  (if is_negative { -centimeters } else { centimeters }, at)
}

// Whether a height is in range, and too far from no_data to be taken for it.
fn is_ordinary(centimeters: Int, no_data: F64) -> Bool {
  -max_height <= centimeters <= max_height
    and not ((F64(centimeters) - 100.0 * no_data).abs() < 1.0)
}

fn to_height(word: [u8], no_data: F64) -> Height? {
  meters = try to_number(word)

  // Exporters write the header's value and the cells' to different numbers of digits, so the two
  // only agree as 32-bit floats.
  if meters.is_nan() or F32(meters) == F32(no_data) { return hole }
  i32(try (meters * 100.0).round().to_int(-max_height, max_height))
}
