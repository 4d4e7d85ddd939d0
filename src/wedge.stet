// The step of each pixel in 128 neighboring columns, where 0 means sky.
//
// The rows go from the bottom up, as far as the last that has any ground. Along a row the step
// changes slowly, so a row is a series of runs. A run's byte has its length less one in the low
// four bits, and how its step differs from the last run's in the high four. If the difference
// doesn't fit, the step itself follows in three bytes.
part proofs/wedge

import masks
import cpu/simd512
import ./ray { Step32 }

pub const wedge_width = 128

const max_run = 16
const max_change = 7
const no_fit = 15

// Runs are written and read as whole words, so a wedge ends with spare bytes.
const spare = 3

pub type Step24 = u32 where it < 1 << 24

// steps has the pixels that were packed, row by row.
pub type Wedge {
  bytes: List<u8> = [0, 0, 0],
  row_starts: List<u32> = [],
  pub readonly steps: ProofOnly<List<Step24>> = proof_only([]),
}
  claim @bytes.size >= spare and @steps.size == @row_starts.size * wedge_width
  claim spells(@bytes[..@bytes.size - spare], 0, @steps, 0)
  claim every row, start in @row_starts {
    spells(@bytes[..@bytes.size - spare], start, @steps, row * wedge_width)
  }

pub fn Wedge.new() -> Wedge {
  claim result.steps.size == 0

  Wedge {}
}

pub fn Wedge.rows(self) -> Size {
  claim result * wedge_width == @steps.size

  @row_starts.size
}

pub fn Wedge.runs(self) -> [u8] { @bytes[..@bytes.size - spare] }

// One of some rows of steps, for claims. All above those rows is sky.
pub spec fn step_in(steps: [Step24], column: Int, row: Int) -> Int {
  steps.get(row * wedge_width + column) else 0
}

// A whole column of them, from the bottom up.
pub spec fn column_in(steps: [Step24], column: Int, rows: Size) -> [Int] {
  opaque

  claim result.size == rows and every row in 0..rows { result[row] == step_in(steps, column, row) }

  range_list(0, rows).map(row => step_in(steps, column, row))
}

// Whether found has a column's steps, from the bottom up to its first sky pixel.
pub spec fn is_column_of(steps: [Step24], column: Int, found: [u32]) -> Bool {
  step_in(steps, column, found.size) == 0
    and every row, step in found { step != 0 and step == step_in(steps, column, row) }
}

// This is the format: the runs from offset at to their end have the steps from pixel x to theirs.
spec fn spells(runs: [u8], at: Int, steps: [Step24], x: Int) -> Bool {
  decreases max(steps.size - x, 0)

  if x >= steps.size { return x == steps.size and at == runs.size }
  is_run(runs, at, steps, x)
    and spells(runs, at + run_size(runs[at]), steps, x + run_length(runs[at]))
}

spec fn is_run(runs: [u8], at: Int, steps: [Step24], x: Int) -> Bool {
  0 <= at < runs.size
    and at + run_size(runs[at]) <= runs.size
    and 0 <= x
    and x + run_length(runs[at]) <= steps.size
    and x % wedge_width + run_length(runs[at]) <= wedge_width
    and every pixel in x..x + run_length(runs[at]) {
      steps[pixel] == run_step(runs, at, step_before(steps, x))
    }
}

spec fn run_size(byte: u8) -> Int {
  if byte / 16 == no_fit { 4 } else { 1 }
}

spec fn run_length(byte: u8) -> Int { byte % 16 + 1 }

spec fn run_step(runs: [u8], at: Int, before: Int) -> Int {
  require 0 <= at < runs.size, at + run_size(runs[at]) <= runs.size

  if runs[at] / 16 != no_fit { return before + runs[at] / 16 - max_change }
  runs[at + 1] + 256 * runs[at + 2] + 65_536 * runs[at + 3]
}

spec fn step_before(steps: [Step24], x: Int) -> Int {
  if x % wedge_width == 0 { 0 } else { steps.get(x - 1) else 0 }
}

pub inline fn Wedge.add_row(edit self, steps: [Step24]) {
  require steps.size == wedge_width
  claim @steps == old @steps + steps

  var row = [u8(0); 4 * wedge_width + 4]
  size = pack_row(steps, edit row)
  spec earlier = @runs()
  proof row_follows(earlier, @steps, row[..size], steps, 0, 0)
  prove every start: Int, x: Int {
    if spells(earlier, start, @steps, x) { spells(earlier + row[..size], start, @steps + steps, x) }
  } by {
    runs_go_on(earlier, @steps, earlier + row[..size], @steps + steps, start, x)
  }

  @bytes.truncate(@bytes.size - spare)
  @row_starts.push(u32(@bytes.size))
  @bytes.extend(row[..size + spare])
  @steps = proof_only(@steps + steps)
}

// Returns the size of the runs.
inline fn pack_row(steps: [Step24], edit row: [u8; 4 * wedge_width + 4]) -> Size {
  require steps.size == wedge_width
  claim result <= row.size and spells(row[..result], 0, steps, 0)

  var before = [u32(0); wedge_width + 1]
  for x in 0..wedge_width { before[x + 1] = steps[x] }

  var size: Size = 0
  for half in 0..wedge_width / 64 {
    invariant size <= row.size and spells(row[..size], 0, steps[..64 * half], 0)

    first = 64 * half
    var words = [u32(0); 64], sizes = [u8(0); 64], starts = u64(0)
    for group in 0..64 / max_run {
      invariant every k in 0..group * max_run {
        is_word(words[k], sizes[k], steps[first + k], before[first + k])
      }

      invariant every k in 0..64 {
        has_bit(starts, k) == (k < group * max_run and starts_run(steps, first + k))
      }

      left = group * max_run
      for k in left..left + max_run {
        (words[k], sizes[k]) = to_word(steps[first + k], before[first + k])
      }

      changes = masks.bitmask_x16(k => steps[first + left + k] != before[first + left + k])
      starts = with_group(starts, changes, group)
    }

    spec var from = 0
    while starts != 0 {
      invariant 0 <= from <= 64 and (from == 64 or has_bit(starts, from))
      invariant every k in 0..64 {
        has_bit(starts, k) == (k >= from and starts_run(steps, first + k))
      }

      invariant size <= row.size and spells(row[..size], 0, steps[..first + from], 0)

      k = starts.trailing_zeros()
      starts = masks.clear_first_set_bit(starts)
      end = starts.trailing_zeros()
      prove k == from
      prove k >= 48 or has_bit(starts, k + max_run - k % max_run)
      prove k < end <= k + max_run - k % max_run
      prove every x in first + k + 1..first + end {
        not has_bit(starts, x - first) and steps[x] == steps[x - 1]
      }

      write_run(
        edit row,
        edit size,
        words[k],
        sizes[k],
        end - k,
        proof_only(steps),
        proof_only(first + k),
      )
      spec from = end
    }
  }

  size
}

// Returns a run of one pixel, and how many of its bytes count.
inline fn to_word(step: Step24, before: u32) -> (u32, u8) {
  claim if before < 1 << 24 { is_word(result.0, result.1, step, before) }

  change = min(step -% before +% max_change, no_fit)
  ((step << 8) | (change << 4), if change == no_fit { 4 } else { 1 })
}

// Adds the starts of runs in one group of pixels. The first always starts one, so none is too long.
inline fn with_group(starts: u64, changes: u16, group: Int) -> u64 {
  require 0 <= group < 64 / max_run
  claim every k in 0..64 {
    has_bit(result, k)
      == (has_bit(starts, k)
        or k / max_run == group and (k % max_run == 0 or has_bit(changes, k % max_run)))
  }

  starts | (u64(changes | 1) << (group * max_run))
}

spec fn starts_run(steps: [Step24], x: Int) -> Bool {
  x % max_run == 0 or (steps.get(x) else 0) != step_before(steps, x)
}

// Whether word is a run of one pixel, and size is how many of its bytes count.
spec fn is_word(word: u32, size: Int, step: Int, before: Int) -> Bool {
  opaque
  word / 256 == step
    and word % 16 == 0
    and if word % 256 / 16 == no_fit {
      size == 4
    } else {
      size == 1 and step == before + word % 256 / 16 - max_change
    }
}

inline fn write_run(
  edit row: [u8; 4 * wedge_width + 4],
  edit at: Size,
  word: u32,
  size: u8,
  length: Int,
  steps: ProofOnly<List<Step24>>,
  x: ProofOnly<Int>,
) {
  proved require 0 <= x
    and 1 <= length <= max_run
    and x + length <= steps.size
    and steps.size == wedge_width
  proved require is_word(word, size, steps[x], step_before(steps, x))
  proved require every pixel in x..x + length { steps[pixel] == steps[x] }
  proved require at <= row.size and spells(row[..at], 0, steps[..x], 0)
  claim at <= row.size and spells(row[..at], 0, steps[..x + length], 0)

  spec earlier = row[..at]
  row.store_le32(at, word | u32(length - 1))
  proof runs_go_on(earlier, steps[..x], row[..at + size], steps[..x + length], 0, 0)
  at += size
}

// A run is always written at its longest, so a row that's being read has extra room.
pub type Row = [Step32; wedge_width + max_run]
pub const empty_row: Row = [0; wedge_width + max_run]

// Asks for the runs of some rows to be brought into the cache.
pub fn Wedge.prefetch(self, first: Int, end: Int) {
  if first >= @rows() { return }
  for at in Int(@row_starts[first])..Int(@row_starts.get(end) else u32(@bytes.size)) by 64 {
    @bytes.prefetch(at)
  }
}

pub simd fn Wedge.read_row(self, row: Size, edit steps: Row) {
  claim every column in 0..wedge_width { steps[column] == step_in(@steps, column, row) }

  simd512.enable()

  if row >= @rows() { return steps.fill(0) }
  var at = Int(@row_starts[row]), x: Size = 0, step = i32(0)
  while x < wedge_width {
    invariant x <= wedge_width and spells(@runs(), at, @steps, row * wedge_width + x)
    invariant x == wedge_width or step == step_before(@steps, row * wedge_width + x)

    run = @bytes[at]
    if run >> 4 == no_fit {
      step = i32(@bytes.load_le32(at) >> 8)
      at += 4
    } else {
      step += i32(run >> 4) - max_change
      at += 1
    }

    steps[x..x + max_run].fill(step)
    x += Int(run & 15) + 1
  }
}

// Returns the step of each ground pixel in one column of a wedge's runs, from the bottom up. They
// may come from a file, so it's none if they aren't valid.
pub fn read_column(runs: [u8], column: Size) -> List<u32>? {
  claim never panics
  claim terminates
  claim every wedge: Wedge {
    if runs == wedge.runs() and column < wedge_width {
      result is some(found) and is_column_of(wedge.steps, column, found)
    }
  }

  var steps = List<u32>(), at: Size = 0, x: Size = 0, step = 0
  spec var row = 0
  while at < runs.size {
    invariant row >= 0 and x < wedge_width
    invariant steps.size <= at and step.abs() <= (1 << 24) + max_change * x
    invariant column >= wedge_width or steps.size == row + Int(column < x)
    invariant every wedge: Wedge {
      if runs == wedge.runs() and column < wedge_width {
        spells(runs, at, wedge.steps, row * wedge_width + x)
          and step == step_before(wedge.steps, row * wedge_width + x)
          and every lower, found in steps {
            found != 0 and found == step_in(wedge.steps, column, lower)
          }
      }
    }

    (change, length) = (Int(runs[at] >> 4), Int(runs[at] & 15) + 1)
    step = if change == no_fit { Int((try runs.le32(at)) >> 8) } else { step + change - max_change }
    at += if change == no_fit { 4 } else { 1 }
    if x <= column < x + length {
      if step == 0 { break }
      steps.push(try u32.of(step))
    }

    x += length
    if x >= wedge_width {
      (x, step) = (0, 0)
      spec row += 1
    }
  }

  steps
}
