// Reads heights from an ESRI ASCII grid. That's a header of keys and values, and then a height in
// meters for each cell, row by row from the north:
//
//   ncols 3
//   nrows 2
//   xllcorner 500000
//   yllcorner 4400000
//   cellsize 30
//   NODATA_value -9999
//   812 815.5 820
//   809 -9999 818.25
import cores
import ./heights_text { Parsed, first_word, is_space, margin_after, margin_before, to_number }
import ./packing { Packed }
import ./placement { CellSize, Meters, Placement }
import ./source { Source }
import ./terrain { Side, Terrain }

pub data Grid { terrain: Terrain, placement: Placement }

pub type Invalid =
  | missing(Key)
  | repeated(Key)
  | bad_value(Key)
  | wrong_count(expected: Int, found: Int)
  | bad_height(column: Int, row: Int)

Invalid is Shown {
  fn text(self) -> Text {
    match self {
      :missing(key) => "it isn't an ESRI ASCII grid: the header has no {key.name}"
      :repeated(key) => "the header gives {key.name} twice"
      :bad_value(key) => "{key.name} has to be {key.allowed}"
      :wrong_count(expected, found) => "it should have {expected} heights, but has {found}"
      :bad_height(column, row) =>
        "the height at column {column}, row {row} isn't a number from -12000 to 12000"
    }
  }
}

pub table Key  | allowed: Str {
  ncols        | "a whole number from 1 to 32768"
  nrows        | "a whole number from 1 to 32768"
  xllcorner    | "within a billion meters of 0"
  yllcorner    | "within a billion meters of 0"
  xllcenter    | "within a billion meters of 0, and in place of xllcorner"
  yllcenter    | "within a billion meters of 0, and in place of yllcorner"
  cellsize     | "from 0.1 to 1000 meters. A grid in degrees has to be projected first"
  nodata_value | "a number"
}

const default_no_data = -9999.0

// Each core takes a piece of the file at a time, and reads it through a window that fits its cache.
pub data Pace { piece: Size = 1 << 19, window: Size = 1 << 17 } where piece > 0, window > 0

pub fn parse(source: Source, pace: Pace = Pace {}) -> Grid {
  (header, body_start) = read_header(source, pace.window)
  placement = header.placement()
  no_data = if header.values.has(:nodata_value) {
    header.number(:nodata_value)
  } else {
    default_no_data
  }

  // Memory is only set aside for heights that the file has room for.
  (columns, rows) = (placement.columns, placement.rows)
  wanted = if columns * rows <= source.size() / 2 { columns * rows } else { 0 }

  pieces = (source.size() - body_start).ceil_div(pace.piece)
  tally = cores.fold(
    List.filled_by(pieces, k => body_start + k * pace.piece),
    :in_order,
    Tally { wanted, heights: Packed.with_room(wanted) },
    start => parse_piece(source, start, no_data, pace),
    (edit tally, take parsed) => tally.add(parsed),
  )

  source.fail_if_changed()
  if tally.found != columns * rows { fail Invalid.wrong_count(columns * rows, tally.found) }
  if tally.first_bad is some(bad) { fail Invalid.bad_height(bad % columns, bad / columns) }
  Grid { terrain: (take tally.heights).into_terrain(columns, rows), placement }
}

// The pieces so far. Past the heights that are wanted, words are only counted.
type Tally { wanted: Size, found: Size = 0, first_bad: Size? = none, heights: Packed }

fn Tally.add(edit self, parsed: Parsed) {
  if @first_bad is none and parsed.first_bad is some(bad) { @first_bad = @found + bad }
  @found += parsed.heights.size()
  if @found <= @wanted { @heights.append(parsed.heights) }
}

// A piece runs from its first space to the first space after it, so no word is cut in two.
fn parse_piece(source: Source, start: Size, no_data: F64, pace: Pace) -> Parsed {
  limit = min(start + pace.piece, source.size())
  var at = next_space(source, start, limit)
  if at == limit { return Parsed { heights: Packed.with_room(0) } }

  end = next_space(source, limit, source.size())
  var parsed = Parsed { heights: Packed.with_room(pace.piece / 6) }
  var window = min(pace.window, end - at), text = List<u8>()
  while at < end {
    size = min(window, end - at)
    text.grow_to(margin_before + size + margin_after, ' ')
    edit words = text[margin_before..margin_before + size]
    source.read_into(at, edit words)

    // A word that may go on is left for the next window, which widens if it holds nothing else.
    whole = if at + size == end { size } else { words.find_last_where(is_space) else 0 }
    if whole == 0 { window *= 2 }
    text[margin_before + whole..margin_before + whole + margin_after].fill(' ')
    parsed.add_words(text[..margin_before + whole + margin_after], no_data)
    at += whole
  }

  parsed
}

// Returns the offset of the first space from start, or limit if none comes before that.
fn next_space(source: Source, start: Size, limit: Size) -> Size {
  for at in start..limit by 256 {
    if source.read(at, min(256, limit - at)).find_where(is_space) is some(k) { return at + k }
  }

  limit
}

type Header { values: Map<Key, List<u8>> }

// Returns the header and its size. It reads more of the file until it has a word of the body too.
fn read_header(source: Source, first_try: Size) -> (Header, Size) {
  var size = first_try
  loop {
    text = source.read(0, size)
    is_all = text.size == source.size()
    words = if is_all { text[..] } else { text[..text.find_last_where(is_space) else 0] }
    (header, body) = split_header(words)
    if is_all or not first_word(body).0.is_empty() { return (header, words.size - body.size) }
    size *= 2
  }
}

fn split_header(file: [u8]) -> (Header, [u8]) {
  var values = Map<Key, List<u8>>(), rest = file
  loop {
    (name, after_name) = first_word(rest)
    key = Key.all.first_where(key => name.equals_no_case_ascii(key.name)) else break
    if values.has(key) { fail Invalid.repeated(key) }
    (value, after_value) = first_word(after_name)
    values[key] = copy value
    rest = after_value
  }

  (Header { values }, rest)
}

fn Header.placement(self) -> Placement {
  columns = @side(:ncols)
  rows = @side(:nrows)
  cell_size = CellSize.of(@number(:cellsize)) else fail Invalid.bad_value(:cellsize)
  west = @edge(:xllcorner, :xllcenter, cell_size)
  south = @edge(:yllcorner, :yllcenter, cell_size)
  Placement { columns, rows, west, south, cell_size }
}

fn Header.side(self, key: Key) -> Side {
  word = @values.get(key) else fail Invalid.missing(key)
  number = word.to_int() else fail Invalid.bad_value(key)
  Side.of(number) else fail Invalid.bad_value(key)
}

// The header places either the outer corner of the south-west cell, or its center.
fn Header.edge(self, corner: Key, center: Key, cell_size: CellSize) -> Meters {
  if not @values.has(center) {
    return Meters.of(@number(corner)) else fail Invalid.bad_value(corner)
  }

  if @values.has(corner) { fail Invalid.bad_value(center) }
  Meters.of(@number(center) - cell_size / 2.0) else fail Invalid.bad_value(center)
}

fn Header.number(self, key: Key) -> F64 {
  word = @values.get(key) else fail Invalid.missing(key)
  to_number(word) else fail Invalid.bad_value(key)
}
