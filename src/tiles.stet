// The colors of the ground that's in view. That's often a tenth of the map, so they're kept in
// square tiles of cells, and the other tiles are never read.
import cores
import ./picture { Color }
import ./ppm { Raster }
import ./terrain { Cell, Side, max_side }

pub const tile_bits = 4
pub const tile_side = 1 << tile_bits
pub const tile_size = 3 * tile_side * tile_side

// Where a tile begins among the colors' bytes.
pub type TileOffset = u32 where it <= 3 * max_side * max_side + 2 * tile_size

// Tiles are numbered row by row from the north.
pub fn tiles_across(columns: Side) -> Side { columns.ceil_div(tile_side) }

// The tile that a cell is in, for claims.
pub spec fn tile_of(column: Int, row: Int, columns: Side) -> Int {
  (row >> tile_bits) * tiles_across(columns) + (column >> tile_bits)
}

// starts has where each tile begins in rgb, which has three bytes for each of a tile's cells, row
// by row. The first tile there is black, and stands for all that weren't wanted. The last is
// followed by a spare byte, so that any color can be read as a word.
pub data Colors { across: Side, starts: List<Start>, rgb: List<u8> }

// It's even, which leaves a TileOffset a bit to spare.
type Start = u32 where it <= 3 * max_side * max_side + tile_size and it % 2 == 0

pub spec fn Colors.tile(self, cell: Cell) -> Int {
  cell.row / tile_side * @across + cell.column / tile_side
}

// Whether a cell's tile was read.
pub spec fn Colors.has(self, cell: Cell) -> Bool {
  cell.column / tile_side < @across and (@starts.get(@tile(cell)) else 0) != 0
}

pub spec fn Colors.has_tiles(self, wanted: [Bool]) -> Bool {
  @starts.size == wanted.size and every tile in 0..wanted.size {
    if wanted[tile] { @starts[tile] != 0 }
  }
}

pub spec fn Colors.offset(self, cell: Cell) -> Int {
  (@starts.get(@tile(cell)) else 0)
    + 3 * (cell.row % tile_side * tile_side + cell.column % tile_side)
}

// A cell's color, for claims.
pub spec fn Colors.at(self, cell: Cell) -> Color {
  at = @offset(cell)
  Color { red: @rgb.get(at) else 0, green: @rgb.get(at + 1) else 0, blue: @rgb.get(at + 2) else 0 }
}

// wanted has a flag for each tile.
pub fn Colors.read(raster: Raster, wanted: [Bool]) -> Colors {
  claim if succeeds {
    result.across == tiles_across(raster.width) and result.has_tiles(wanted)
  }

  across = tiles_across(raster.width)
  var starts = List<Start>.filled(wanted.size, 0), size = tile_size
  for tile, is_wanted in wanted {
    if not is_wanted { continue }
    starts[tile] = u32(size)
    size += tile_size
  }

  var rgb = List.filled(tile_size, u8(0))
  rgb.reserve(size + 1)
  rgb = cores.fold(
    List.filled_by(wanted.size / across, row => row),
    :in_order,
    rgb,
    row => read_row(raster, row, wanted.chunk(row, across)),
    (edit all, take tiles) => all.extend(tiles),
  )

  raster.source.fail_if_changed()
  rgb.push(0)
  Colors { across, starts, rgb }
}

// Reading across this many unwanted tiles costs about as much as starting another read.
const max_gap = 200

// Returns the wanted tiles of one row of tiles.
fn read_row(raster: Raster, row: Size, wanted: [Bool]) -> List<u8> {
  columns = List.filled_by(wanted.size, column => column).filter(column => wanted[column])
  var tiles = List.filled(columns.size * tile_size, u8(0))
  var line = List.filled(3 * tile_side * wanted.size, u8(0)), first: Size = 0
  while first < columns.size {
    var end = first + 1
    while end < columns.size and columns[end] - columns[end - 1] <= max_gap { end += 1 }
    (west, east) =
      (columns[first] * tile_side, min((columns[end - 1] + 1) * tile_side, raster.width))
    for y in 0..min(tile_side, raster.height - row * tile_side) {
      raster.read_into(west, row * tile_side + y, edit line[3 * west..3 * east])
      for k in first..end {
        tiles.chunk(k * tile_side + y, 3 * tile_side)
          .copy_from(line.chunk(columns[k], 3 * tile_side))
      }
    }

    first = end
  }

  tiles
}

pub fn Colors.get(self, cell: Cell) -> Color {
  claim result == @at(cell)

  start = @starts[(cell.row >> tile_bits) * @across + (cell.column >> tile_bits)]
  if start == 0 { panic("the survey lists every tile that's in view") }
  at = Int(start) + 3 * (cell.row % tile_side * tile_side + cell.column % tile_side)
  Color { red: @rgb[at], green: @rgb[at + 1], blue: @rgb[at + 2] }
}
