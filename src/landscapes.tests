// Terrain for the tests to look at.
import random
import ./packing { Packed }
import ./panorama { Frame, Sightings }
import ./placement { Placement }
import ./terrain { Height, Point, Terrain, hole, one_cell }
import ./view { View }
import ./wedge { read_column, wedge_width }

pub fn terrain_of(columns: Int, rows: Int, centimeters: fn(Int, Int) -> Int) -> Terrain {
  heights =
    List<Height>.filled_by(columns * rows, at => i32(centimeters(at % columns, at / columns)))
  var packed = Packed.with_room(heights.size)
  packed.add(heights)
  packed.into_terrain(columns, rows)
}

// Row by row, from the north.
pub fn all_heights(terrain: Terrain) -> List<Height> {
  columns = terrain.columns
  List<Height>.filled_by(columns * terrain.rows, at => terrain.height(at % columns, at / columns))
}

// Rolling hills, with a few lone spikes and fewer holes, which a careless march would miss. The
// north-west cells are never holes.
pub fn random_terrain(edit rng: random.Rng, max_side: Int) -> Terrain {
  (columns, rows) = (1 + rng.below(max_side), 1 + rng.below(max_side))
  (across, down) = (rng.float() / 2.0, rng.float() / 2.0)
  relief = F64(rng.below(3) * rng.below(3000))
  has_holes = rng.below(4) == 0
  terrain_of(columns, rows, (column, row) => {
    hills = (F64(column) * across).sin() * (F64(row) * down).cos() * relief
    match rng.below(400) {
      0 if has_holes and column + row > 2 => hole
      1 | 2 => rng.below(20_000)
      else => hills.to_int() else panic("hills are finite")
    }
  })
}

// Half of the coordinates are on a cell's edge or its center, where rounding is likeliest to slip.
pub fn random_point(edit rng: random.Rng, terrain: Terrain) -> Point {
  Point {
    x: random_coordinate(edit rng, terrain.columns),
    y: random_coordinate(edit rng, terrain.rows),
  }
}

fn random_coordinate(edit rng: random.Rng, side: Int) -> Int {
  if rng.below(2) == 0 { rng.below(2 * side) * one_cell / 2 } else { rng.below(side * one_cell) }
}

pub fn ppm_of(columns: Int, rows: Int, color_at: fn(Int, Int) -> [u8; 3]) -> List<u8> {
  var file = concat(["P6 {columns} {rows} 255\n"])
  for at in 0..columns * rows { file.extend(color_at(at % columns, at / columns)) }
  file
}

pub fn frame_of(view: View) -> Frame {
  Frame {
    placement: view.placement,
    width: view.width,
    height: view.height,
    top: 0,
    rows_up: u32(view.rows_up),
  }
}

// Reads a column of a view as locate does.
pub fn column_of(view: View, x: Size) -> Sightings {
  steps = read_column(view.wedges[x / wedge_width].runs(), x % wedge_width) else panic("it's valid")
  Sightings { ray: view.rays[x], steps }
}

// Puts the grid's south-west corner at (1000, 2000).
pub fn placement_of(terrain: Terrain, cell_size: F64) -> Placement {
  Placement { columns: terrain.columns, rows: terrain.rows, west: 1000.0, south: 2000.0, cell_size }
}

// The ground in meters, worked out in floats and in the map's own terms. It's none off the map, or
// beside a hole.
pub fn model_ground(terrain: Terrain, placement: Placement, east: F64, north: F64) -> F64? {
  x = (east - placement.west) / placement.cell_size
  y = F64(terrain.rows) - (north - placement.south) / placement.cell_size
  if not (0.0 <= x < F64(terrain.columns) and 0.0 <= y < F64(terrain.rows)) { return none }

  (left, top) = (try (x - 0.5).floor().to_int(), try (y - 0.5).floor().to_int())
  var meters = 0.0
  for row in top..=top + 1 {
    for column in left..=left + 1 {
      height = terrain.height(column.clamp(0, terrain.columns - 1), row.clamp(0, terrain.rows - 1))
      if height == hole { return none }
      share = (1.0 - (x - 0.5 - F64(column)).abs()) * (1.0 - (y - 0.5 - F64(row)).abs())
      meters += share * F64(height) / 100.0
    }
  }

  meters
}

// How far the Earth falls away over a distance, allowing for refraction.
pub fn model_drop(meters: F64) -> F64 { 0.87 * meters * meters / (2.0 * 6_371_000.0) }
