test "a long tick is under the column that has its bearing" {
  var strip = Picture(3600, 0, compass_height)
  draw_compass(edit strip, 0)
  ticks = List.filled_by(3600, x => x).filter(x => strip.get(x, long_tick - 1) == ink)
  expect ticks == List.filled_by(24, k => 150 * k)
  expect strip.get(10, 0) == ink and strip.get(11, 0) == paper
}
