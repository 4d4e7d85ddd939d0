import ./landscapes { terrain_of }

test "slopes that face south or west are the brighter ones" {
  (x, y) = each((1, 0), (0, -1))
  middle = Point { x: 2 * one_cell, y: 2 * one_cell }
  toward = terrain_of(4, 4, (column, row) => 500 * (x * column + y * row))
  away = terrain_of(4, 4, (column, row) => -500 * (x * column + y * row))
  expect sunlight(away, 10.0, middle) < 1.0 < sunlight(toward, 10.0, middle)
}
