// The highest ground in each square block of cells, for blocks of several sizes. A march uses them
// to skip what's too low to be seen.
import parallel
import ./terrain { Height, Index, Terrain, max_height }

// Each level's blocks are 2^level_bits times as wide as the last one's.
const level_bits = 2
const growth = 1 << level_bits
pub const level_count = 4

pub type Level = Int where 0 <= it < level_count

// A level is a smaller grid, with a cell for each block.
pub type Peaks { pub readonly terrain: Terrain, levels: List<Terrain> }
  where levels.size == level_count

pub fn Peaks.new(take terrain: Terrain) -> Peaks {
  var levels: List<Terrain> = [coarsen(terrain)]
  for level in 1..level_count { levels.push(coarsen(levels[level - 1])) }
  Peaks { terrain, levels }
}

// The width of a level's blocks, in cells.
pub fn block_size(level: Level) -> Int { 1 << (level_bits * (level + 1)) }

// Returns a height that no cell from west to east and from north to south is above. That rectangle
// is small enough to touch only the blocks that its corners are in.
pub inline fn Peaks.ceiling(
  self,
  level: Level,
  west: Index,
  east: Index,
  north: Index,
  south: Index,
) -> Height {
  require east - west <= block_size(level), south - north <= block_size(level)

  (blocks, bits) = (@levels[level], level_bits * (level + 1))
  max(
    max(blocks.height(west >> bits, north >> bits), blocks.height(east >> bits, north >> bits)),
    max(blocks.height(west >> bits, south >> bits), blocks.height(east >> bits, south >> bits)),
  )
}

fn coarsen(fine: Terrain) -> Terrain {
  (columns, rows) = (fine.columns.ceil_div(growth), fine.rows.ceil_div(growth))
  var heights = List<Height>.filled(columns * rows, -max_height)
  parallel.each_index(rows, row => {
    edit blocks = heights.chunk(row, columns)
    for fine_row in row * growth..min((row + 1) * growth, fine.rows) {
      raise(edit blocks, fine.heights.chunk(fine_row, fine.columns))
    }
  })

  Terrain { columns, rows, heights }
}

// Raises each block to the highest of its cells in one row.
fn raise(edit blocks: [Height], cells: [Height]) {
  for column, height in cells {
    blocks[column / growth] = max(blocks[column / growth], height)
  }
}
