import ./landscapes { terrain_of }

fn sunlight(terrain: Terrain, cell_size: F64, point: Point) -> F64 {
  (east, south) = (rise(terrain, point, one_cell / 2, 0), rise(terrain, point, 0, one_cell / 2))
  light_of(cell_size, east, south, 1, 1)
}

test "slopes that face south or west are the brighter ones" {
  (x, y) = each((1, 0), (0, -1))
  middle = Point { x: 2 * one_cell, y: 2 * one_cell }
  toward = terrain_of(4, 4, (column, row) => 500 * (x * column + y * row))
  away = terrain_of(4, 4, (column, row) => -500 * (x * column + y * row))
  expect sunlight(away, 10.0, middle) < 1.0 < sunlight(toward, 10.0, middle)
}
