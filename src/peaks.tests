import random
import ./landscapes { all_heights, random_terrain }

test "each block has the highest of its cells" (seed: u64) {
  var rng = random.new(seed)
  peaks = Peaks(random_terrain(edit rng, 70))
  for level in 0..level_count {
    (blocks, size) = (peaks.blocks(level), block_size(level))
    var expected = List.filled(blocks.heights.size, i32.min_value())
    for at, height in all_heights(peaks.terrain) {
      (column, row) = (at % peaks.terrain.columns, at / peaks.terrain.columns)
      edit highest = expected[row / size * blocks.columns + column / size]
      highest = max(highest, height)
    }

    expect blocks.heights == expected
  }
}
