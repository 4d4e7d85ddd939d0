// The color of one pixel. paint.stet gives the same colors faster, and comes here when it's in
// doubt.
import ./panorama { Spot }
import ./picture { Color }
import ./placement { Placement }
import ./ray { Ray, Step }
import ./terrain { Coordinate, Point, Terrain, centimeter, one_cell }
import ./tiles { Colors }

pub const low_sky = Color { red: 204, green: 220, blue: 235 }
const high_sky = Color { red: 126, green: 170, blue: 222 }
pub const haze = Color { red: 176, green: 196, blue: 222 }

// Haze reaches half its strength at this many meters. It's never total, so far ridges still show.
pub const haze_distance = 14_000.0
pub const max_haze = 0.85

// The direction of the sun, which is in the south-west.
pub const sun_up = 0.62
pub const sun_west = 0.66
pub const sun_south = 0.42

pub const ambient_light = 0.45
pub const direct_light = 0.9
pub const crest_light = 0.6

pub fn sky(y: Size, height: Size) -> Color {
  high_sky.mixed(low_sky, min(2.5 * F64(y) / F64(height), 1.0))
}

// Adds sunlight, haze and an outline along each crest, which tell one ridge from the next. above is
// the step of the pixel above, which is 0 for sky, and the pixel's own in the top row.
pub fn shaded(
  placement: Placement,
  colors: Colors,
  terrain: Terrain,
  ray: Ray,
  step: Step,
  above: Step,
) -> Color {
  spot = Spot(placement, ray, step)
  light = sunlight(terrain, placement.cell_size, spot.point)
  is_crest = above == 0
    or Spot(placement, ray, above).distance > 1.1 * spot.distance + 2.0 * placement.cell_size
  colors.get(spot.point.cell())
    .scaled(light * if is_crest { crest_light } else { 1.0 })
    .mixed(haze, max_haze * spot.distance / (spot.distance + haze_distance))
}

// Returns about 1 for level ground, and more for a slope that faces the sun.
fn sunlight(terrain: Terrain, cell_size: F64, point: Point) -> F64 {
  eastward = rise(terrain, point, one_cell / 2, 0) / cell_size
  southward = rise(terrain, point, 0, one_cell / 2) / cell_size
  facing = (sun_up + sun_west * eastward - sun_south * southward)
    / (1.0 + eastward * eastward + southward * southward).sqrt()
  ambient_light + direct_light * max(facing, 0.0)
}

// Returns the meters that the ground rises from one side of a point to the other. Next to a hole or
// the map's edge that's unknown, and it's lit as if it were level.
inline fn rise(terrain: Terrain, point: Point, x: Int, y: Int) -> F64 {
  before = ground_near(terrain, point, -x, -y) else return 0.0
  after = ground_near(terrain, point, x, y) else return 0.0
  F64(after - before) / F64(100 * centimeter)
}

inline fn ground_near(terrain: Terrain, point: Point, x: Int, y: Int) -> Int? {
  near = Point { x: try Coordinate.of(point.x + x), y: try Coordinate.of(point.y + y) }
  if terrain.has(near) { try terrain.ground(near) } else { none }
}
