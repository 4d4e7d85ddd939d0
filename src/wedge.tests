import random

test "rows and columns both read back" (seed: u64) {
  var rng = random.new(seed), wedge = Wedge(), rows = List<[Step24; wedge_width]>()
  for _ in 0..rng.below(5) {
    var steps: [Step24; wedge_width] = [0; wedge_width], step = 1 + rng.below(20)
    rarity = [1, 3, 40][rng.below(3)]
    for edit pixel in steps {
      if rng.below(rarity) == 0 {
        step = [max(step + rng.below(19) - 9, 0), step + 1, 0, 200_000][rng.below(4)]
      }

      pixel = u32(step)
    }

    wedge.add_row(steps)
    rows.push(steps)
  }

  var found: Row = [9; wedge_width + max_run]
  for row, steps in rows + [[0; wedge_width]] {
    wedge.read_row(row, edit found)
    expect found[..wedge_width].map(step => u32(step)) == steps[..]
  }

  for x in 0..wedge_width {
    column = rows.map(steps => steps[x])
    expect read_column(wedge.runs(), x)
      == column.first_items(column.find(0) else column.size).list()
  }
}

test "any bytes can be given to read_column" (runs: List<u8>, column: u8) {
  expect (read_column(runs, column % 128)?.size else 0) <= runs.size
}

expect read_column([0xf0, 1, 0], 0) is none and read_column([0x00], 0) is none
