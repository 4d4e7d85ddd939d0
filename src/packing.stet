// Collects heights in about two bytes each, before it's known which row any of them is in, and then
// makes a Terrain of them.
import masks
import parallel
import cpu/simd512
import ./terrain { Blocks, Height, Side, Terrain, block_side, hole, max_height, span }

const lanes = 16

// Each height is split at bit 16. The upper part changes only once in 655 m of climbing, so it's
// kept for a whole run of heights.
pub type Packed { lows: List<u8> = [], runs: List<Run> = [] }

data Run { start: u32, upper: i8 }

pub fn Packed.with_room(heights: Size) -> Packed {
  var packed = Packed {}
  packed.lows.reserve(2 * heights + 2)
  packed
}

pub fn Packed.size(self) -> Size { @lows.size / 2 }

pub simd fn Packed.add(edit self, heights: [Height]) {
  simd512.enable()

  if heights.is_empty() { return }
  start = @size()
  @lows.grow_by(2 * heights.size, 0)
  edit lows = @lows[2 * start..][..2 * heights.size]
  for at, height in heights { lows.store_le16(2 * at, u16.wrap(height)) }

  @note_run(start, heights[0])
  var at: Size = 1
  while at + 2 * lanes <= heights.size {
    group = heights[at - 1..at + 2 * lanes]
    var changes = u64(masks.bitmask_x32(k => u32.wrap(group[k] ^ group[k + 1]) >= span))
    while changes != 0 {
      k = changes.trailing_zeros()
      @note_run(start + at + k, heights[at + k])
      changes = masks.clear_first_set_bit(changes)
    }

    at += 2 * lanes
  }

  for rest in at..heights.size { @note_run(start + rest, heights[rest]) }
}

inline fn Packed.note_run(edit self, at: Size, height: Height) {
  upper = i8(height >> 16)
  if @runs.last()?.upper != upper { @runs.push(Run { start: u32(at), upper }) }
}

pub fn Packed.append(edit self, later: Packed) {
  for run in later.runs { @runs.push(Run { ..run, start: u32(@size() + run.start) }) }
  @lows.extend(later.lows)
}

// Returns the upper part of each height from start to end.
fn Packed.uppers(self, start: Size, end: Size) -> List<i8> {
  var uppers = List<i8>()
  uppers.reserve(end - start)
  var next = @runs.partition_point(run => run.start <= start)
  while uppers.size < end - start {
    run_end = if @runs.get(next) is some(run) { min(Int(run.start), end) } else { end }
    uppers.grow_to(run_end - start, @runs[next - 1].upper)
    next += 1
  }

  uppers
}

inline fn joined(lows: [u8], uppers: [i8], at: Size) -> i32 {
  i32(uppers[at]) * span + i32(lows.load_le16(2 * at))
}

pub fn Packed.into_terrain(take self, columns: Side, rows: Side) -> Terrain {
  require @size() == columns * rows

  (across, down) = (columns.ceil_div(block_side), rows.ceil_div(block_side))
  var floors = List<Height>.filled(across * down, 0)
  var ceilings = List<Height>.filled(across * down, 0)
  var drops = List.filled(down, List<u8>())
  parallel.each_index(down, row => {
    (start, end) = (row * block_side * columns, min((row + 1) * block_side, rows) * columns)
    drops[row] = measure_blocks(
      @lows[2 * start..2 * end],
      @uppers(start, end),
      columns,
      edit floors.chunk(row, across),
      edit ceilings.chunk(row, across),
    )
  })

  var lows = take @lows
  lows.grow_by(2, 0)

  // allow(slow-guard): it runs once, and looks at one size for each row of blocks.
  Terrain {
    columns,
    rows,
    lows,
    floors: Blocks { columns: across, rows: down, heights: floors },
    ceilings: Blocks { columns: across, rows: down, heights: ceilings },
    drops,
  }
}

// Finds the lowest and the highest cell of each block in one row of blocks, and returns its drops.
simd fn measure_blocks(
  lows: [u8],
  uppers: [i8],
  columns: Side,
  edit floors: [Height],
  edit ceilings: [Height],
) -> List<u8> {
  require lows.size == 2 * uppers.size, floors.size == ceilings.size

  simd512.enable()

  var is_steep = false
  for left in 0..columns by lanes * block_side {
    width = min(lanes * block_side, columns - left)
    var lowest = [i32(hole); lanes * block_side], highest = [i32(-max_height); lanes * block_side]
    for at in left..uppers.size by columns {
      (row_lows, row_uppers) = (lows[2 * at..][..2 * width], uppers[at..][..width])
      for k in 0..width {
        height = joined(row_lows, row_uppers, k)
        lowest[k] = min(lowest[k], height)
        highest[k] = max(highest[k], height)
      }
    }

    var floor = [i32(hole); lanes], ceiling = [i32(-max_height); lanes]
    for k in 0..lanes {
      for cell in 0..block_side {
        floor[k] = min(floor[k], lowest[block_side * k + cell])
        ceiling[k] = max(ceiling[k], highest[block_side * k + cell])
      }
    }

    for k in 0..width.ceil_div(block_side) {
      floors[left / block_side + k] = floor[k]
      ceilings[left / block_side + k] = ceiling[k]
      is_steep |= ceiling[k] - floor[k] >= span
    }
  }

  if not is_steep { return [] }
  var drops = List<u8>()
  for row_start in 0..uppers.size by columns {
    for column in 0..columns {
      drops.push(
        u8((ceilings[column / block_side] - joined(lows, uppers, row_start + column)) / span)
      )
    }
  }

  drops.grow_to(block_side * columns, 0)  // The last blocks may reach past the grid.
  drops
}
