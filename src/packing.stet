// Collects heights in about two bytes each, before it's known which row any of them is in, and then
// makes a Terrain of them.
import masks
import parallel
import cpu/simd512
import ./terrain {
  Blocks, Height, Side, Terrain, block_side, drop_at, has_lows, hole, is_in_block, max_height, span,
}

const lanes = 16

// Each height is split at bit 16. The upper part changes only once in 655 m of climbing, so it's
// kept for a whole run of heights.
pub type Packed {
  lows: List<u8> = [],
  runs: List<Run> = [],
  pub readonly heights: ProofOnly<List<Height>> = proof_only([]),
}
  claim @lows.size == 2 * @heights.size and has_lows(@lows, @heights)
  claim has_uppers(@runs, @heights, @heights.size)

data Run { start: u32, upper: i8 }

// Whether the runs have the upper parts of the first count heights.
spec fn has_uppers(runs: [Run], heights: [Height], count: Int) -> Bool {
  count <= heights.size
    and (if runs.size == 0 { count == 0 } else { runs[0].start == 0 })
    and every k in 0..runs.size {
      runs[k].start < run_end(runs, k, count) <= count
        and every at in Int(runs[k].start)..run_end(runs, k, count) {
          heights[at] >> 16 == runs[k].upper
        }
    }
}

spec fn run_end(runs: [Run], k: Int, count: Int) -> Int {
  if 0 <= k + 1 < runs.size { runs[k + 1].start } else { count }
}

pub fn Packed.with_room(heights: Size) -> Packed {
  claim result.heights.size == 0

  var packed = Packed {}
  packed.lows.reserve(2 * heights + 2)
  packed
}

pub fn Packed.size(self) -> Size {
  claim result == @heights.size

  @lows.size / 2
}

pub simd fn Packed.add(edit self, heights: [Height]) {
  claim @heights == old @heights + heights

  simd512.enable()

  if heights.is_empty() { return }
  start = @size()
  add_lows(edit @lows, heights)
  add_runs(edit @runs, start, heights, @heights)
  @heights = proof_only(@heights + heights)
}

inline fn add_lows(edit lows: List<u8>, heights: [Height]) {
  claim lows.size == (old lows).size + 2 * heights.size and lows[..(old lows).size] == old lows
  claim every at in 0..heights.size {
    lows.load_le16((old lows).size + 2 * at) == u16.wrap(heights[at])
  }

  start = lows.size
  lows.grow_by(2 * heights.size, 0)
  edit added = lows[start..][..2 * heights.size]
  for at, height in heights { added.store_le16(2 * at, u16.wrap(height)) }
}

// The runs are those of the earlier heights, of which there are start.
inline fn add_runs(
  edit runs: List<Run>,
  start: Size,
  heights: [Height],
  earlier: ProofOnly<List<Height>>,
) {
  proved require start == earlier.size and has_uppers(runs, earlier, start)
  claim has_uppers(runs, earlier + heights, start + heights.size)

  spec all = earlier + heights
  note_run(edit runs, start, heights[0], proof_only(all))
  var at: Size = 1
  while at + 2 * lanes <= heights.size {
    invariant 1 <= at <= heights.size and has_uppers(runs, all, start + at)

    group = heights[at - 1..at + 2 * lanes]
    var changes = u64(masks.bitmask_x32(k => is_change(group[k], group[k + 1])))
    spec var from = 0
    while changes != 0 {
      invariant 0 <= from <= 2 * lanes and has_uppers(runs, all, start + at + from)
      invariant every k in 0..64 {
        has_bit(changes, k) == (from <= k < 2 * lanes and is_change(group[k], group[k + 1]))
      }

      k = changes.trailing_zeros()
      proof last_run_goes_on(runs, all, start + at + from, start + at + k)
      note_run(edit runs, start + at + k, heights[at + k], proof_only(all))
      changes = masks.clear_first_set_bit(changes)
      spec from = k + 1
    }

    at += 2 * lanes
  }

  for rest in at..heights.size {
    note_run(edit runs, start + rest, heights[rest], proof_only(all))
  }
}

inline fn is_change(before: Height, after: Height) -> Bool {
  claim result == (before >> 16 != after >> 16)

  u32.wrap(before ^ after) >= span
}

proof fn last_run_goes_on(runs: [Run], heights: [Height], count: Int, end: Int) {
  require 1 <= count <= end <= heights.size, has_uppers(runs, heights, count)
  require every at in count..end { heights[at - 1] >> 16 == heights[at] >> 16 }
  claim has_uppers(runs, heights, end)
}

inline fn note_run(edit runs: List<Run>, at: Size, height: Height, all: ProofOnly<List<Height>>) {
  proved require has_uppers(runs, all, at) and at < all.size and all[at] == height
  claim has_uppers(runs, all, at + 1)

  upper = i8(height >> 16)
  if runs.last()?.upper != upper { runs.push(Run { start: u32(at), upper }) }
}

pub fn Packed.append(edit self, later: Packed) {
  claim @heights == old @heights + later.heights

  size = @size()
  for k, run in later.runs {
    invariant @runs.size == (old @runs).size + k and @runs[..(old @runs).size] == old @runs

    @runs.push(Run { ..run, start: u32(size + run.start) })
  }

  @lows.extend(later.lows)
  @heights = proof_only(@heights + later.heights)
}

// Returns the upper part of each height from start to end.
fn Packed.uppers(self, start: Size, end: Size) -> List<i8> {
  proved require start <= end <= @heights.size
  claim result.size == end - start
  claim every at in 0..result.size { result[at] == @heights[start + at] >> 16 }

  var uppers = List<i8>()
  uppers.reserve(end - start)
  var next = @runs.partition_point(run => run.start <= start)
  while uppers.size < end - start {
    invariant if 1 <= next <= @runs.size and uppers.size < end - start {
      @runs[next - 1].start <= start + uppers.size
    }

    until = if @runs.get(next) is some(run) { min(Int(run.start), end) } else { end }
    uppers.grow_to(until - start, @runs[next - 1].upper)
    next += 1
  }

  uppers
}

inline fn joined(lows: [u8], uppers: [i8], at: Size) -> i32 {
  i32(uppers[at]) * span + i32(lows.load_le16(2 * at))
}

pub fn Packed.into_terrain(take self, columns: Side, rows: Side) -> Terrain {
  require @size() == columns * rows

  // Each cell reads back as the height that was put in.
  claim result.columns == columns and result.rows == rows
  claim every column in 0..columns {
    every row in 0..rows { result.at(column, row) == @heights[row * columns + column] }
  }

  (across, down) = (columns.ceil_div(block_side), rows.ceil_div(block_side))
  var floors = List<Height>.filled(across * down, 0)
  var ceilings = List<Height>.filled(across * down, 0)
  var drops = List.filled(down, List<u8>())
  parallel.each_index(down, band => {
    invariant every column in 0..columns {
      every row in 0..min(band * block_side, rows) {
        is_in_block(
          @heights[row * columns + column],
          floors[row / block_side * across + column / block_side],
          ceilings[row / block_side * across + column / block_side],
          drop_at(drops[row / block_side], row % block_side * columns + column),
        )
      }
    }

    (first, end) = (band * block_side, min((band + 1) * block_side, rows))
    drops[band] = @measure_band(
      columns,
      first,
      end,
      edit floors.chunk(band, across),
      edit ceilings.chunk(band, across),
    )
  })

  var lows = take @lows
  lows.grow_by(2, 0)

  Terrain(
    columns,
    rows,
    lows,
    Blocks { columns: across, rows: down, heights: floors },
    Blocks { columns: across, rows: down, heights: ceilings },
    drops,
    @heights,
  )
}

// Finds the lowest and the highest cell of each block in one row of blocks, which has the rows from
// first to end. Returns its drops.
simd fn Packed.measure_band(
  self,
  columns: Side,
  first: Size,
  end: Size,
  edit floors: [Height],
  edit ceilings: [Height],
) -> List<u8> {
  require first < end <= first + block_side, end * columns <= @size()
  require floors.size == columns.ceil_div(block_side), ceilings.size == floors.size
  claim every column in 0..columns {
    every row in first..end {
      is_in_block(
        @heights[row * columns + column],
        floors[column / block_side],
        ceilings[column / block_side],
        drop_at(result, (row - first) * columns + column),
      )
    }
  }

  simd512.enable()

  band = Band {
    columns,
    rows: end - first,
    lows: @lows[2 * first * columns..2 * end * columns],
    uppers: @uppers(first * columns, end * columns),
  }

  prove every column in 0..columns {
    every row in first..end {
      band.at(column, row - first) == @heights[row * columns + column]
    }
  }

  is_steep = band.find_limits(edit floors, edit ceilings)
  if is_steep { band.drops(ceilings) } else { [] }
}

// The cells in one row of blocks.
data Band { columns: Side, rows: Size, lows: [u8], uppers: List<i8> }
  where rows <= block_side, uppers.size == rows * columns, lows.size == 2 * uppers.size

spec fn Band.joined(self, at: Int) -> Int {
  if 0 <= at < @uppers.size { @uppers[at] * span + @lows.load_le16(2 * at) } else { 0 }
}

spec fn Band.at(self, column: Int, row: Int) -> Int {
  opaque
  @joined(row * @columns + column)
}

// Returns whether any block has a span or more of relief.
inline fn Band.find_limits(self, edit floors: [Height], edit ceilings: [Height]) -> Bool {
  require floors.size == ceilings.size
  claim every column in 0..@columns {
    column / block_side < floors.size
      and (result or ceilings[column / block_side] - floors[column / block_side] < span)
      and every row in 0..@rows {
        floors[column / block_side] <= @at(column, row) <= ceilings[column / block_side]
      }
  }

  var is_steep = false
  for group in 0..@columns.ceil_div(lanes * block_side) {
    invariant every column in 0..min(group * lanes * block_side, @columns) {
      column / block_side < floors.size
        and (is_steep or ceilings[column / block_side] - floors[column / block_side] < span)
        and every row in 0..@rows {
          floors[column / block_side] <= @at(column, row) <= ceilings[column / block_side]
        }
    }

    left = group * lanes * block_side
    width = min(lanes * block_side, @columns - left)
    (floor, ceiling) = @limits(left, width)
    for k in 0..width.ceil_div(block_side) {
      floors[group * lanes + k] = floor[k]
      ceilings[group * lanes + k] = ceiling[k]
      is_steep |= ceiling[k] - floor[k] >= span
    }
  }

  is_steep
}

// Returns the lowest and the highest cell of up to 16 blocks, the first of which begins at left.
inline fn Band.limits(self, left: Size, width: Size) -> ([i32; lanes], [i32; lanes]) {
  require width <= lanes * block_side, left + width <= @columns
  claim every column in left..left + width {
    every row in 0..@rows {
      result.0[(column - left) / block_side] <= @at(column, row)
        and @at(column, row) <= result.1[(column - left) / block_side]
    }
  }

  var lowest = [i32(hole); lanes * block_side], highest = [i32(-max_height); lanes * block_side]
  for row in 0..@rows {
    invariant every k in 0..width {
      every done in 0..row { lowest[k] <= @at(left + k, done) <= highest[k] }
    }

    at = row * @columns + left
    (row_lows, row_uppers) = (@lows[2 * at..][..2 * width], @uppers[at..][..width])
    for k in 0..width {
      height = joined(row_lows, row_uppers, k)
      lowest[k] = min(lowest[k], height)
      highest[k] = max(highest[k], height)
    }
  }

  var floor = [i32(hole); lanes], ceiling = [i32(-max_height); lanes]
  for k in 0..lanes {
    invariant every j in 0..k * block_side {
      floor[j / block_side] <= lowest[j] and highest[j] <= ceiling[j / block_side]
    }

    for cell in 0..block_side {
      floor[k] = min(floor[k], lowest[block_side * k + cell])
      ceiling[k] = max(ceiling[k], highest[block_side * k + cell])
    }
  }

  (floor, ceiling)
}

inline fn Band.drops(self, ceilings: [Height]) -> List<u8> {
  require ceilings.size == @columns.ceil_div(block_side)
  claim every column in 0..@columns {
    every row in 0..@rows {
      drop_at(result, row * @columns + column)
        == (ceilings[column / block_side] - @at(column, row)) / span
    }
  }

  // The last blocks may reach past the grid.
  var drops = List.filled(block_side * @columns, u8(0))
  for row in 0..@rows {
    edit line = drops.chunk(row, @columns)
    for column in 0..@columns {
      height = joined(@lows, @uppers, row * @columns + column)
      line[column] = u8((ceilings[column / block_side] - height) / span)
    }
  }

  drops
}
