// The color of one pixel. scenery.stet gives the same colors faster, and comes here when it's in
// doubt.
import ./picture { Color }
import ./placement { CellSize }
import ./ray { Ray, Step, distance_at }
import ./terrain { Coordinate, Point, Terrain, centimeter, one_cell }
import ./tiles { Colors }

pub const low_sky = Color { red: 204, green: 220, blue: 235 }
const high_sky = Color { red: 126, green: 170, blue: 222 }
pub const haze = Color { red: 176, green: 196, blue: 222 }

// Haze reaches half its strength at this many meters. It's never total, so far ridges still show.
pub const haze_distance = 14_000.0
pub const max_haze = 0.85

// The direction of the sun, which is in the south-west.
pub const sun_up = 0.62
pub const sun_west = 0.66
pub const sun_south = 0.42

pub const ambient_light = 0.45
pub const direct_light = 0.9
pub const crest_light = 0.6

pub fn sky(y: Size, height: Size) -> Color {
  high_sky.mixed(low_sky, min(2.5 * F64(y) / F64(height), 1.0))
}

// Adds sunlight, haze and an outline along each crest, which tell one ridge from the next. above is
// the step of the pixel above, which is 0 for sky, and the pixel's own in the top row.
pub fn shaded(
  cell_size: CellSize,
  colors: Colors,
  terrain: Terrain,
  ray: Ray,
  step: Step,
  above: Step,
) -> Color {
  require terrain.has(ray.point(step))
  claim result
    == shade_of(colors.at(ray.point(step).cell()), terrain, cell_size, ray.point(step), step, above)

  point = ray.point(step)
  (east, south) = (rise(terrain, point, one_cell / 2, 0), rise(terrain, point, 0, one_cell / 2))
  tinted(colors.get(point.cell()), cell_size, east, south, step, above)
}

// What that makes of the color of the cell at a point, for claims.
pub spec fn shade_of(
  color: Color,
  terrain: Terrain,
  cell_size: CellSize,
  point: Point,
  step: Step,
  above: Step,
) -> Color {
  (east, south) =
    (rise_at(terrain, point, one_cell / 2, 0), rise_at(terrain, point, 0, one_cell / 2))
  tinted(color, cell_size, east, south, step, above)
}

// How much the ground's altitude rises across the width of a cell.
pub type Rise = Int where -1 << 46 <= it <= 1 << 46

pub fn tinted(
  color: Color,
  cell_size: CellSize,
  east: Rise,
  south: Rise,
  step: Step,
  above: Step,
) -> Color {
  color.scaled(light_of(cell_size, east, south, step, above))
    .mixed(haze, haze_of(distance_at(cell_size, step)))
}

// Returns about 1 for level ground, and more for a slope that faces the sun.
pub fn light_of(cell_size: CellSize, east: Rise, south: Rise, step: Step, above: Step) -> F64 {
  facing = facing_of(slope_of(east, cell_size), slope_of(south, cell_size))
  (ambient_light + direct_light * facing)
    * if is_crest(cell_size, step, above) { crest_light } else { 1.0 }
}

pub fn slope_of(altitude: Rise, cell_size: CellSize) -> F64 {
  F64(altitude) / F64(100 * centimeter) / cell_size
}

pub fn facing_of(east: F64, south: F64) -> F64 {
  max(
    (sun_up + sun_west * east - sun_south * south) / (1.0 + east * east + south * south).sqrt(),
    0.0,
  )
}

pub fn is_crest(cell_size: CellSize, step: Step, above: Step) -> Bool {
  above == 0 or distance_at(cell_size, above) > 1.1 * distance_at(cell_size, step) + 2.0 * cell_size
}

pub fn haze_of(distance: F64) -> F64 { max_haze * distance / (distance + haze_distance) }

// The rise from one side of a point to the other. Next to a hole or the map's edge that's unknown,
// and it's lit as if it were level.
pub spec fn rise_at(terrain: Terrain, point: Point, x: Int, y: Int) -> Int {
  claim result.abs() <= 1 << 46

  before = terrain.surface(point.x - x, point.y - y) else return 0
  after = terrain.surface(point.x + x, point.y + y) else return 0
  after - before
}

inline fn rise(terrain: Terrain, point: Point, x: Int, y: Int) -> Rise {
  claim result == rise_at(terrain, point, x, y)

  before = ground_near(terrain, point, -x, -y) else return 0
  after = ground_near(terrain, point, x, y) else return 0
  after - before
}

inline fn ground_near(terrain: Terrain, point: Point, x: Int, y: Int) -> Int? {
  near = Point { x: try Coordinate.of(point.x + x), y: try Coordinate.of(point.y + y) }
  if terrain.has(near) { try terrain.ground(near) } else { none }
}
