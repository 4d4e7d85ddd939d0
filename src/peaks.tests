import random
import ./landscapes { random_terrain }

test "each block has the highest of its cells" (seed: u64) {
  var rng = random.new(seed)
  peaks = Peaks(random_terrain(edit rng, 70))
  for level, blocks in peaks.levels {
    size = block_size(level)
    var expected = List.filled(blocks.heights.size, i32.min_value())
    for at, height in peaks.terrain.heights {
      (column, row) = (at % peaks.terrain.columns, at / peaks.terrain.columns)
      edit highest = expected[row / size * blocks.columns + column / size]
      highest = max(highest, height)
    }

    expect blocks.heights == expected
  }
}
