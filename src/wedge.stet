// The step of each pixel in 128 neighboring columns, where 0 means sky.
//
// The rows go from the bottom up, as far as the last that has any ground. Along a row the step
// changes slowly, so a row is a series of runs. A run's byte has its length less one in the low
// four bits, and how its step differs from the last run's in the high four. If the difference
// doesn't fit, the step itself follows in three bytes.
import masks
import cpu/simd512
import ./ray { Step32 }

pub const wedge_width = 128

const max_run = 16
const max_change = 7
const no_fit = 15

// Runs are written and read as whole words, so a wedge ends with spare bytes.
const spare = 3

pub type Step24 = u32 where it < 1 << 24

pub type Wedge { bytes: List<u8> = [0, 0, 0], row_starts: List<u32> = [] }

pub fn Wedge.new() -> Wedge { Wedge {} }

pub fn Wedge.rows(self) -> Size { @row_starts.size }

pub fn Wedge.runs(self) -> [u8] { @bytes[..@bytes.size - spare] }

pub inline fn Wedge.add_row(edit self, steps: [Step24]) {
  require steps.size == wedge_width

  var before = [u32(0); wedge_width + 1]
  for x in 0..wedge_width { before[x + 1] = steps[x] }

  var row = [u8(0); 4 * wedge_width + 4], size: Size = 0
  for first in 0..wedge_width by 64 {
    var words = [u32(0); 64], sizes = [u8(0); 64], starts = u64(0)
    for group in 0..64 by max_run {
      for k in 0..max_run {
        x = first + group + k
        change = min(steps[x] -% before[x] +% max_change, no_fit)
        words[group + k] = (steps[x] << 8) | (change << 4)
        sizes[group + k] = if change == no_fit { 4 } else { 1 }
      }

      starts |= u64(
        masks.bitmask_x16(k => steps[first + group + k] != before[first + group + k]) | 1
      ) << group
    }

    while starts != 0 {
      k = starts.trailing_zeros()
      starts = masks.clear_first_set_bit(starts)
      row.store_le32(size, words[k] | u32(starts.trailing_zeros() - k - 1))
      size += sizes[k]
    }
  }

  @bytes.truncate(@bytes.size - spare)
  @row_starts.push(u32(@bytes.size))
  @bytes.extend(row[..size + spare])
}

// A run is always written at its longest, so a row that's being read has extra room.
pub type Row = [Step32; wedge_width + max_run]
pub const empty_row: Row = [0; wedge_width + max_run]

// Asks for the runs of some rows to be brought into the cache.
pub fn Wedge.prefetch(self, first: Int, end: Int) {
  if first >= @rows() { return }
  for at in Int(@row_starts[first])..Int(@row_starts.get(end) else u32(@bytes.size)) by 64 {
    @bytes.prefetch(at)
  }
}

pub simd fn Wedge.read_row(self, row: Size, edit steps: Row) {
  simd512.enable()

  if row >= @rows() { return steps.fill(0) }
  var at = Int(@row_starts[row]), x: Size = 0, step = i32(0)
  while x < wedge_width {
    run = @bytes[at]
    if run >> 4 == no_fit {
      step = i32(@bytes.load_le32(at) >> 8)
      at += 4
    } else {
      step += i32(run >> 4) - max_change
      at += 1
    }

    steps[x..x + max_run].fill(step)
    x += Int(run & 15) + 1
  }
}

// Returns the step of each ground pixel in one column of a wedge's runs, from the bottom up. They
// may come from a file, so it's none if they aren't valid.
pub fn read_column(runs: [u8], column: Size) -> List<u32>? {
  var steps = List<u32>(), at: Size = 0, x: Size = 0, step = 0
  while at < runs.size {
    (change, length) = (Int(runs[at] >> 4), Int(runs[at] & 15) + 1)
    step = if change == no_fit { Int((try runs.le32(at)) >> 8) } else { step + change - max_change }
    at += if change == no_fit { 4 } else { 1 }
    if x <= column < x + length {
      if step == 0 { break }
      steps.push(try u32.of(step))
    }

    x += length
    if x >= wedge_width { (x, step) = (0, 0) }
  }

  steps
}
