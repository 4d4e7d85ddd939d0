import ./decoding { plain_paeth }

test "the predictor is the standard's" (left: u8, up: u8) {
  for corner in 0..256 {
    expect predict(left, up, u8(corner)) == plain_paeth(left, up, u8(corner))
  }
}

test "the widest and brightest row doesn't overflow its checksum" {
  var row = Residuals.new(36_000)
  for edit residuals in row.channels { residuals[..36_000].fill(255) }
  row.marks.fill(u64.max_value())
  expect row.checksum() == Adler.of_sums(108_000, 255 * 108_000, 255 * 108_000 * 108_001 / 2)
}
