// The highest ground in each square block of cells, for blocks of several sizes. A march uses them
// to skip what's too low to be seen.
import parallel
import ./terrain { Blocks, Height, Index, Terrain, block_bits, max_height }

// Each level's blocks are 2^level_bits times as wide as the last one's.
const level_bits = 2
const growth = 1 << level_bits
pub const level_count = 4

pub type Level = Int where 0 <= it < level_count

// The first level is the terrain's own ceilings, and coarse has the others.
pub type Peaks { pub readonly terrain: Terrain, coarse: List<Blocks> }
  where coarse.size == level_count - 1
  claim every k in 0..level_count - 1 {
    covers(@coarse[k], @terrain.ceilings, level_bits * (k + 1))
  }

// Whether each cell has a block of 2^bits cells each way, and is no higher than it.
spec fn covers(blocks: Blocks, cells: Blocks, bits: Int) -> Bool {
  bits >= 0 and every column in 0..cells.columns {
    every row in 0..cells.rows {
      column >> bits < blocks.columns
        and row >> bits < blocks.rows
        and cells.at(column, row) <= blocks.at(column >> bits, row >> bits)
    }
  }
}

proof fn covering_chains(coarse: Blocks, fine: Blocks, cells: Blocks, level: Level) {
  require covers(fine, cells, level_bits * level), covers(coarse, fine, level_bits)
  claim covers(coarse, cells, level_bits * (level + 1))
}

pub fn Peaks.new(take terrain: Terrain) -> Peaks {
  var coarse: List<Blocks> = [coarsen(terrain.ceilings)]
  for k in 1..level_count - 1 {
    // Each level is made from the last, and so covers all that that one does.
    invariant every done in 0..k {
      covers(coarse[done], terrain.ceilings, level_bits * (done + 1))
    }

    coarse.push(coarsen(coarse[k - 1]))
    proof covering_chains(coarse[k], coarse[k - 1], terrain.ceilings, k)
  }

  Peaks { terrain, coarse }
}

pub inline fn Peaks.blocks(self, level: Level) -> read Blocks {
  claim every column in 0..@terrain.columns {
    every row in 0..@terrain.rows {
      @terrain.at(column, row) <= result.at(column >> size_bits(level), row >> size_bits(level))
    }
  }

  if level == 0 { @terrain.ceilings } else { @coarse[level - 1] }
}

pub fn size_bits(level: Level) -> Int { block_bits + level_bits * level }

// The width of a level's blocks, in cells.
pub fn block_size(level: Level) -> Int { 1 << size_bits(level) }

// Returns a height that no cell from west to east and from north to south is above. That rectangle
// is small enough to touch only the blocks that its corners are in.
pub inline fn Peaks.ceiling(
  self,
  level: Level,
  west: Index,
  east: Index,
  north: Index,
  south: Index,
) -> Height {
  require east - west <= block_size(level), south - north <= block_size(level)
  proved require east < @terrain.columns, south < @terrain.rows
  claim every column in west..=east {
    every row in north..=south { @terrain.at(column, row) <= result }
  }

  (blocks, bits) = (@blocks(level), size_bits(level))
  max(
    max(blocks.height(west >> bits, north >> bits), blocks.height(east >> bits, north >> bits)),
    max(blocks.height(west >> bits, south >> bits), blocks.height(east >> bits, south >> bits)),
  )
}

fn coarsen(fine: Blocks) -> Blocks {
  claim covers(result, fine, level_bits)

  (columns, rows) = (fine.columns.ceil_div(growth), fine.rows.ceil_div(growth))
  var heights = List<Height>.filled(columns * rows, -max_height)
  parallel.each_index(rows, row => {
    invariant every x in 0..fine.columns {
      every y in 0..min(row * growth, fine.rows) {
        fine.at(x, y) <= heights[y / growth * columns + x / growth]
      }
    }

    raise_row(edit heights.chunk(row, columns), fine, row)
  })

  Blocks { columns, rows, heights }
}

// Raises each block in one row of blocks to the highest of its cells.
inline fn raise_row(edit blocks: [Height], fine: Blocks, row: Index) {
  require fine.columns <= blocks.size * growth
  claim every x in 0..fine.columns {
    every y in row * growth..min((row + 1) * growth, fine.rows) {
      fine.at(x, y) <= blocks[x / growth]
    }
  }

  for fine_row in row * growth..min((row + 1) * growth, fine.rows) {
    raise(edit blocks, fine.heights.chunk(fine_row, fine.columns))
  }
}

// Raises each block to the highest of its cells in one row.
fn raise(edit blocks: [Height], cells: [Height]) {
  require cells.size <= blocks.size * growth
  claim every x in 0..cells.size { cells[x] <= blocks[x / growth] }
  claim every k in 0..blocks.size { (old blocks)[k] <= blocks[k] }

  for column, height in cells {
    blocks[column / growth] = max(blocks[column / growth], height)
  }
}
