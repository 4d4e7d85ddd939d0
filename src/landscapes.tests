// Terrain for the tests to look at, ways to look at it, and its geometry in floats.
import random
import ./camera { Camera }
import ./landmarks { Landmark }
import ./locating { Frame }
import ./packing { Packed }
import ./peaks { Peaks }
import ./placement { Placement, Position }
import ./station { Station }
import ./terrain { Height, Point, Terrain, hole, one_cell }
import ./view { PixelColumn, View }
import ./wedge { read_column, wedge_width }

pub fn terrain_of(columns: Int, rows: Int, centimeters: fn(Int, Int) -> Int) -> Terrain {
  heights =
    List<Height>.filled_by(columns * rows, at => i32(centimeters(at % columns, at / columns)))
  var packed = Packed.with_room(heights.size)
  packed.add(heights)
  packed.into_terrain(columns, rows)
}

// Row by row, from the north.
pub fn all_heights(terrain: Terrain) -> List<Height> {
  columns = terrain.columns
  List<Height>.filled_by(columns * terrain.rows, at => terrain.height(at % columns, at / columns))
}

// Rolling hills, with a few lone spikes and fewer holes, which a careless march would miss. The
// north-west cells are never holes.
pub fn random_terrain(edit rng: random.Rng, max_side: Int) -> Terrain {
  (columns, rows) = (1 + rng.below(max_side), 1 + rng.below(max_side))
  (across, down) = (rng.float() / 2.0, rng.float() / 2.0)
  relief = F64(rng.below(3) * rng.below(3000))
  has_holes = rng.below(4) == 0
  terrain_of(columns, rows, (column, row) => {
    hills = (F64(column) * across).sin() * (F64(row) * down).cos() * relief
    match rng.below(400) {
      0 if has_holes and column + row > 2 => hole
      1 | 2 => rng.below(20_000)
      else => hills.to_int() else panic("hills are finite")
    }
  })
}

// Half of the coordinates are on a cell's edge or its center, where rounding is likeliest to slip.
pub fn random_point(edit rng: random.Rng, terrain: Terrain) -> Point {
  Point {
    x: random_coordinate(edit rng, terrain.columns),
    y: random_coordinate(edit rng, terrain.rows),
  }
}

fn random_coordinate(edit rng: random.Rng, side: Int) -> Int {
  if rng.below(2) == 0 { rng.below(2 * side) * one_cell / 2 } else { rng.below(side * one_cell) }
}

pub fn ppm_of(columns: Int, rows: Int, color_at: fn(Int, Int) -> [u8; 3]) -> List<u8> {
  var file = concat(["P6 {columns} {rows} 255\n"])
  for at in 0..columns * rows { file.extend(color_at(at % columns, at / columns)) }
  file
}

// Puts the grid's south-west corner at (1000, 2000).
pub fn placement_of(terrain: Terrain, cell_size: F64) -> Placement {
  Placement { columns: terrain.columns, rows: terrain.rows, west: 1000.0, south: 2000.0, cell_size }
}

// A landmark that has no height.
pub fn mark(name: Str, east: F64, north: F64) -> Landmark {
  Landmark { name, east, north, height: none }
}

// How a test's lookout sees. A pixel is a degree, unless it says otherwise.
pub data Look { eye: F64 = 10.0, width: Int = 360, up: F64 = 20.0, down: F64 = 20.0 }

pub fn camera_of(
  terrain: Terrain,
  placement: Placement,
  position: Position,
  look: Look = Look {},
) -> Camera {
  Camera(Station(terrain, placement, position, look.eye), look.width, look.up, look.down)
}

pub fn view_of(terrain: Terrain, cell_size: F64, position: Position, look: Look) -> View {
  placement = placement_of(terrain, cell_size)
  View.survey(Peaks(terrain), placement, camera_of(terrain, placement, position, look))
}

pub fn frame_of(view: View) -> Frame {
  Frame {
    placement: view.placement,
    width: view.width,
    height: view.height,
    top: 0,
    rows_up: u32(view.rows_up),
  }
}

// Reads a column of a view as locate does.
pub fn column_of(view: View, x: Size) -> PixelColumn {
  steps = read_column(view.wedges[x / wedge_width].runs(), x % wedge_width) else panic("it's valid")
  PixelColumn { ray: view.rays[x], steps }
}

// The meters by which the program may differ from the floats below, on random_terrain. Blending
// rounds a position to 1/4096 of a cell each way, and cells differ by up to 260 m. That can move
// the ground, and the eye, by 0.13 m each.
pub const blend_slack = 0.26

// The ground in meters, worked out in floats and in the map's own terms. It's none off the map, or
// beside a hole.
pub fn model_ground(terrain: Terrain, placement: Placement, east: F64, north: F64) -> F64? {
  x = (east - placement.west) / placement.cell_size
  y = F64(terrain.rows) - (north - placement.south) / placement.cell_size
  if not (0.0 <= x < F64(terrain.columns) and 0.0 <= y < F64(terrain.rows)) { return none }

  (left, top) = (try (x - 0.5).floor().to_int(), try (y - 0.5).floor().to_int())
  var meters = 0.0
  for row in top..=top + 1 {
    for column in left..=left + 1 {
      height = terrain.height(column.clamp(0, terrain.columns - 1), row.clamp(0, terrain.rows - 1))
      if height == hole { return none }
      share = (1.0 - (x - 0.5 - F64(column)).abs()) * (1.0 - (y - 0.5 - F64(row)).abs())
      meters += share * F64(height) / 100.0
    }
  }

  meters
}

// How far the Earth falls away over a distance, allowing for refraction.
pub fn model_drop(meters: F64) -> F64 { 0.87 * meters * meters / (2.0 * 6_371_000.0) }

// A line of sight in floats. For each meter along it, it goes east, north and rise meters. eye is
// the altitude that it starts from.
pub data ModelLine { from: Position, east: F64, north: F64, eye: F64, rise: F64 }

// Returns the most that ground stands above the line from first to last meters along it, and how
// many of those meters are over unknown ground.
pub fn ModelLine.passage(
  self,
  terrain: Terrain,
  placement: Placement,
  first: F64,
  last: F64,
) -> (F64, F64) {
  var worst = -F64.infinity(), unknown = 0.0
  bends = center_lines(placement.cell_size, terrain.columns, @from.east - placement.west, @east)
    + center_lines(placement.cell_size, terrain.rows, @from.north - placement.south, @north)
  ends = (bends + [first, last]).filter(along => first <= along <= last).sorted_by(along => along)
  for k in 1..ends.size {
    highest = top_of_parabola(ends[k - 1], ends[k], along => {
      (east, north) = (@from.east + along * @east, @from.north + along * @north)
      ground = try model_ground(terrain, placement, east, north)
      ground - model_drop(along) - (@eye + @rise * along)
    })

    if highest is some(above) {
      worst = max(worst, above)
    } else {
      unknown += ends[k] - ends[k - 1]
    }
  }

  (worst, unknown)
}

// Returns how far along a line it crosses each row, or each column, of the cells' centers.
fn center_lines(cell_size: F64, count: Size, start: F64, heading: F64) -> List<F64> {
  List.filled_by(count, k => (cell_size * (F64(k) + 0.5) - start) / heading)
}

// Between two such crossings, the ground is a parabola. So three points give its highest, and no
// crest can fall between them.
fn top_of_parabola(from: F64, to: F64, at: fn(F64) -> F64?) -> F64? {
  (center, quarter) = ((from + to) / 2.0, (to - from) / 4.0)
  (before, middle, after) = (try at(center - quarter), try at(center), try at(center + quarter))
  (slope, curve) = ((after - before) / 2.0, (after + before) / 2.0 - middle)
  top = if curve < 0.0 {
    (slope / -curve / 2.0).clamp(-2.0, 2.0)
  } else if slope < 0.0 {
    -2.0
  } else {
    2.0
  }

  middle + slope * top + curve * top * top
}
