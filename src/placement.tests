import ./terrain { Cell }

const placed = Placement { columns: 4, rows: 2, west: 1000.0, south: 5000.0, cell_size: 10.0 }

fn cell_at(east: F64, north: F64) -> Cell? {
  placed.point(Position { east, north }).map(point => point.cell())
}

test cell_at {
  1000.0, 5020.0   => Cell { column: 0, row: 0 }
  1039.9, 5000.1   => Cell { column: 3, row: 1 }
  999.999, 5010.0  => none
  1040.0, 5010.0   => none
  1010.0, 5020.001 => none
  1010.0, 5000.0   => none
  1e300, 5010.0    => none
}

test "a position comes back from its point" {
  position = Position { east: 1012.5, north: 5002.5 }
  expect placed.point(position).map(point => placed.position(point)) == position
}
