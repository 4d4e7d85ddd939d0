import random
import ./landscapes { ppm_of }
import ./source { Source }

test "each wanted tile has its cells' colors" (seed: u64) {
  var rng = random.new(seed)
  (columns, rows) = if rng.below(4) == 0 {
    (1700, 2)
  } else {
    (1 + rng.below(50), 1 + rng.below(50))
  }

  source = Source.of(ppm_of(columns, rows, (x, y) => [u8(x % 256), u8(x / 256), u8(y)]))
  across = tiles_across(columns)
  wanted = List.filled_by(across * rows.ceil_div(tile_side), _ => rng.below(1 + across / 3) == 0)
  colors = Colors.read(Raster.open(source), wanted)
  for row in 0..rows {
    for column in 0..columns {
      if not wanted[row / tile_side * across + column / tile_side] { continue }
      expect colors.get(Cell { column, row }).channels()
        == [u8(column % 256), u8(column / 256), u8(row)]
    }
  }
}

test "tiles that are far apart in one row are read apart" {
  gap = each(max_gap, max_gap + 1)
  columns = (gap + 2) * tile_side - 5
  source = Source.of(ppm_of(columns, 2, (x, y) => [u8(x % 256), u8(x / 256), u8(y)]))
  colors =
    Colors.read(Raster.open(source), List.filled_by(gap + 2, tile => tile == 1 or tile == gap + 1))
  for column in [tile_side, 2 * tile_side - 1, (gap + 1) * tile_side, columns - 1] {
    expect colors.get(Cell { column, row: 1 }).channels() == [u8(column % 256), u8(column / 256), 1]
  }
}
