// The step of each pixel in 128 neighboring columns, where 0 means sky.
//
// The rows go from the bottom up, as far as the last that has any ground. Along a row the step
// changes slowly, so a row is a series of runs. A run's byte has its length less one in the low
// four bits, and how its step differs from the last run's in the high four. If the difference
// doesn't fit, the step itself follows in three bytes.
import hint
import masks
import cpu/simd512
import ./ray { Step32 }

pub const wedge_width = 128

const max_run = 16
const max_change = 7
const no_fit = 15

// Runs are written and read as whole words, so a wedge ends with spare bytes.
const spare = 3

pub type Wedge { bytes: List<u8> = [0, 0, 0], row_starts: List<u32> = [] }

pub fn Wedge.new() -> Wedge { Wedge {} }

pub fn Wedge.rows(self) -> Size { @row_starts.size }

pub fn Wedge.runs(self) -> [u8] { @bytes[..@bytes.size - spare] }

pub inline fn Wedge.add_row(edit self, steps: [u32; wedge_width]) {
  var before = [u32(0); wedge_width], words = [u32(0); wedge_width]
  before[1..].copy_from(steps[..wedge_width - 1])
  for k in 0..wedge_width {
    words[k] = (steps[k] <<% 8) | (min(steps[k] -% before[k] +% max_change, no_fit) << 4)
  }

  var row = [u8(0); 4 * wedge_width + 4], size: Size = 0
  for first in 0..wedge_width by 64 {
    var starts =
      masks.bitmask_x64(k => steps[first + k] != before[first + k]) | 0x0001_0001_0001_0001
    var k = 0
    while starts != 0 {
      word = words[first + k]
      starts = masks.clear_first_set_bit(starts)
      next = starts.trailing_zeros()
      row.store_le32(size, word | u32.wrap(next - k - 1))
      size += 1 + 3 * Int((word >> 4) & 15 == no_fit)
      k = next
    }
  }

  @bytes.truncate(@bytes.size - spare)
  @row_starts.push(u32(@bytes.size))
  @bytes.extend(row[..size + spare])
}

// A run is always written at its longest, so a row that's being read has extra room.
pub type Row = [Step32; wedge_width + max_run]
pub const empty_row: Row = [0; wedge_width + max_run]

pub simd fn Wedge.read_row(self, row: Size, edit steps: Row) {
  simd512.enable()

  if row >= @rows() { return steps.fill(0) }
  var at = Int(@row_starts[row]), x: Size = 0, step = i32(0)
  while x < wedge_width {
    word = @bytes.load_le32(at)
    change = (word >> 4) & 15
    step += i32(change) - max_change
    at += 1
    if change == no_fit {
      hint.cold_path()
      step = i32(word >> 8)
      at += 3
    }

    steps[x..x + max_run].fill(step)
    x += Int(word & 15) + 1
  }
}

// Returns the step of each ground pixel in one column of a wedge's runs, from the bottom up. They
// may come from a file, so it's none if they aren't valid.
pub fn read_column(runs: [u8], column: Size) -> List<u32>? {
  var steps = List<u32>(), at: Size = 0, x: Size = 0, step = 0
  while at < runs.size {
    (change, length) = (Int(runs[at] >> 4), Int(runs[at] & 15) + 1)
    step = if change == no_fit { Int((try runs.le32(at)) >> 8) } else { step + change - max_change }
    at += if change == no_fit { 4 } else { 1 }
    if x <= column < x + length {
      if step == 0 { break }
      steps.push(try u32.of(step))
    }

    x += length
    if x >= wedge_width { (x, step) = (0, 0) }
  }

  steps
}
