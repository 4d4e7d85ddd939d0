import ./landscapes { all_heights }
import ./terrain { Height, hole, max_height }

const corner = "xllcorner 500 yllcorner 7000 cellsize 30\n"

fn parse_text(text: Str, pace: Pace = Pace {}) -> Grid { parse(Source.of(text), pace) }

fn heights_of(rest: Str) -> List<Height> {
  all_heights(parse_text("ncols 2 nrows 2 {corner}{rest}").terrain)
}

test "a grid as a GIS writes it" {
  grid = parse_text(
    "NCOLS 3\r\nNROWS 2\r\nxllcorner 500000.5\r\nyllcorner -44\r\ncellsize 28.5\r\n"
      + "NODATA_value -1\r\n 812 815.5 -20.126\r\n 8.09e2 -1.000 0\r\n"
  )
  expect grid.placement
    == Placement { columns: 3, rows: 2, west: 500000.5, south: -44.0, cell_size: 28.5 }
  expect all_heights(grid.terrain) == [81200, 81550, -2013, 80900, hole, 0]
}

test "the header may place the center of the first cell" {
  placement = parse_text("ncols 1 nrows 1 xllcenter 15 yllcenter 115 cellsize 30 7").placement
  expect placement.west == 0.0 and placement.south == 100.0
}

test "each way to write a hole" {
  expect heights_of("-9999 nan 1 2") == [hole, hole, 100, 200]
  expect heights_of("nodata_value nan nan 0 1 2") == [hole, 0, 100, 200]
  expect heights_of("nodata_value 0 0 0.001 1 2") == [hole, 0, 100, 200]
  expect heights_of("nodata_value -3.4028234663852886e+38 -3.4028235e+38 0 1 2")
    == [hole, 0, 100, 200]
}

test "heights are limited to 12 km either way" {
  expect heights_of("12000 -12000 0 0") == [max_height, -max_height, 0, 0]
  bad = each("12000.01", "-12000.01", "99999999999999999999999", "inf", "1,5", "-", ".", "1.2.3")
  expect heights_of("0 0 {bad} 0") fails :bad_height(0, 1)
}

test "a grid that's cut short or too long is refused" {
  expect heights_of("1 2 3") fails :wrong_count(4, 3)
  expect heights_of("1 2 3 4 5") fails :wrong_count(4, 5)
  expect parse_text("ncols 32768 nrows 32768 {corner}") fails :wrong_count(1_073_741_824, 0)
}

test "a bad header is refused" {
  expect parse_text("") fails :missing(:ncols)
  expect parse_text("ncols 1 nrows 1 cellsize 1 xllcorner 0 5") fails :missing(:yllcorner)
  expect parse_text("ncols 1 ncols 1") fails :repeated(:ncols)
  expect parse_text("ncols 1 nrows {each("0", "32769", "1.5")} {corner}5") fails :bad_value(:nrows)
  expect parse_text("ncols 1 nrows 1 cellsize {each("0.00027", "nan")}") fails :bad_value(:cellsize)
  expect parse_text("ncols 1 nrows 1 xllcenter 0 {corner}5") fails :bad_value(:xllcenter)
}

type Centimeters = Int where -999_899 <= it <= max_height

test "heights read back, however the text is cut up" (
  centimeters: List<Centimeters>,
  piece: u8,
  window: u8,
) {
  var text = "ncols {centimeters.size + 1} nrows 1 {corner}0"
  for height in centimeters { text.add(" \n{(F64(height) / 100.0).to_fixed(2)}") }
  heights =
    all_heights(parse_text(text, Pace { piece: Int(piece) + 1, window: Int(window) + 1 }).terrain)
  expect heights[1..].map(height => Int(height)) == centimeters
}

expect heights_of("1.005 -1.005 0000012 +3") == [101, -101, 1200, 300]

test "the first bad height is named, and a wrong count comes before it, however it's cut up" {
  pace = Pace { piece: each(1, 5, 16, 1000), window: each(1, 7, 1000) }
  text = "ncols 3 nrows 2 {corner}1 0000000000000000000002.5 3\n4 x y"
  expect parse_text(text, pace) fails :bad_height(1, 1)
  expect parse_text("{text} z", pace) fails :wrong_count(6, 7)
}
