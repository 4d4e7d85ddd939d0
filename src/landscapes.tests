// Terrain for the tests to look at.
import random
import ./terrain { Height, Point, Terrain, hole, one_cell }

pub fn terrain_of(columns: Int, rows: Int, centimeters: fn(Int, Int) -> Int) -> Terrain {
  heights =
    List<Height>.filled_by(columns * rows, at => i32(centimeters(at % columns, at / columns)))
  Terrain { columns, rows, heights }
}

// Rolling hills, with a few lone spikes and fewer holes, which a careless march would miss. The
// north-west cells are never holes.
pub fn random_terrain(edit rng: random.Rng, max_side: Int) -> Terrain {
  (columns, rows) = (1 + rng.below(max_side), 1 + rng.below(max_side))
  (across, down) = (rng.float() / 2.0, rng.float() / 2.0)
  relief = F64(rng.below(3) * rng.below(3000))
  has_holes = rng.below(4) == 0
  terrain_of(columns, rows, (column, row) => {
    hills = (F64(column) * across).sin() * (F64(row) * down).cos() * relief
    match rng.below(400) {
      0 if has_holes and column + row > 2 => hole
      1 | 2 => rng.below(20_000)
      else => hills.to_int() else panic("hills are finite")
    }
  })
}

// Half of the coordinates are on a cell's edge or its center, where rounding is likeliest to slip.
pub fn random_point(edit rng: random.Rng, terrain: Terrain) -> Point {
  Point {
    x: random_coordinate(edit rng, terrain.columns),
    y: random_coordinate(edit rng, terrain.rows),
  }
}

fn random_coordinate(edit rng: random.Rng, side: Int) -> Int {
  if rng.below(2) == 0 { rng.below(2 * side) * one_cell / 2 } else { rng.below(side * one_cell) }
}
