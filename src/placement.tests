import random
import ./terrain { Cell }

const placed = Placement { columns: 4, rows: 2, west: 1000.0, south: 5000.0, cell_size: 10.0 }

fn cell_at(east: F64, north: F64) -> Cell? {
  placed.point(Position { east, north }).map(point => point.cell())
}

test cell_at {
  1000.0, 5020.0   => Cell { column: 0, row: 0 }
  1039.9, 5000.1   => Cell { column: 3, row: 1 }
  999.999, 5010.0  => none
  1040.0, 5010.0   => Cell { column: 3, row: 1 }
  1040.001, 5010.0 => none
  1010.0, 5020.001 => none
  1010.0, 5000.0   => Cell { column: 1, row: 1 }
  1010.0, 4999.999 => none
  1e300, 5010.0    => none
}

test "a position comes back from its point" {
  position = Position { east: 1012.5, north: 5002.5 }
  expect placed.point(position).map(point => placed.position(point)) == position
}

// The float that a user gets by typing this in meters.
fn typed(millimeters: Int) -> F64 { F64(millimeters) / 1000.0 }

test "each edge and corner is on the grid as it's typed, and a millimeter more is off" (seed: u64) {
  var rng = random.new(seed)
  reach = [1000, 10_000_000_000, 900_000_000_000][rng.below(3)]
  (west, south) = (rng.below(2 * reach) - reach, rng.below(2 * reach) - reach)
  cell = 100 + rng.below([1, 1000, 999_901][rng.below(3)])
  side = [3, 32_768][rng.below(2)]
  (columns, rows) = (1 + rng.below(side), 1 + rng.below(side))
  placement = Placement {
    columns,
    rows,
    west: typed(west),
    south: typed(south),
    cell_size: typed(cell),
  }

  (across, up) = (columns * cell, rows * cell)
  for east in [-1, 0, across / 2, across, across + 1] {
    for north in [-1, 0, up / 2, up, up + 1] {
      point = placement.point(Position { east: typed(west + east), north: typed(south + north) })
      expect (point is not none) == (0 <= east <= across and 0 <= north <= up)
      expect if point is some(on) { on.cell().column < columns and on.cell().row < rows }
    }
  }
}
