// Turns a view into colors.
import ./picture { Color, Picture }
import ./ppm { Colors }
import ./terrain { Coordinate, Point, Terrain, centimeter, one_cell }
import ./view { Spot, View }

const low_sky = Color { red: 204, green: 220, blue: 235 }
const high_sky = Color { red: 126, green: 170, blue: 222 }
const haze = Color { red: 176, green: 196, blue: 222 }

// Haze reaches half its strength at this many meters. It's never total, so far ridges still show.
const haze_distance = 14_000.0
const max_haze = 0.85

// Paints the rows of the view that are in the picture. The view begins at the picture's row top.
// Flat painting gives each ground pixel exactly its cell's color.
pub fn paint(
  edit picture: Picture,
  top: Size,
  view: View,
  colors: Colors,
  terrain: Terrain,
  is_flat: Bool,
) {
  for y in max(picture.top - top, 0)..min(picture.bottom() - top, view.height) {
    for x in 0..view.width() {
      color = if is_flat { flat(view, colors, x, y) } else { shaded(view, colors, terrain, x, y) }
      picture.set(x, top + y, color)
    }
  }
}

fn flat(view: View, colors: Colors, x: Size, y: Size) -> Color {
  cell_color(colors, view.spot(x, y) else return low_sky)
}

// Adds sunlight, haze and an outline along each crest, which tell one ridge from the next.
fn shaded(view: View, colors: Colors, terrain: Terrain, x: Size, y: Size) -> Color {
  spot =
    view.spot(x, y) else return high_sky.mixed(low_sky, min(2.5 * F64(y) / F64(view.height), 1.0))
  light = sunlight(terrain, view.placement.cell_size, spot.point)
  outline = if is_crest(view, x, y, spot) { 0.6 } else { 1.0 }
  cell_color(colors, spot)
    .scaled(light * outline)
    .mixed(haze, max_haze * spot.distance / (spot.distance + haze_distance))
}

fn cell_color(colors: Colors, spot: Spot) -> Color {
  cell = spot.point.cell()
  colors.get(cell.column, cell.row)
}

// Whether the pixel above shows sky, or ground that's well behind this spot.
fn is_crest(view: View, x: Size, y: Size, spot: Spot) -> Bool {
  if y == 0 { return false }
  above = view.spot(x, y - 1) else return true
  above.distance > 1.1 * spot.distance + 2.0 * view.placement.cell_size
}

// Returns about 1 for level ground, and more for a slope that faces the sun, in the south-west.
fn sunlight(terrain: Terrain, cell_size: F64, point: Point) -> F64 {
  eastward = rise(terrain, point, one_cell / 2, 0) / cell_size
  southward = rise(terrain, point, 0, one_cell / 2) / cell_size
  facing = (0.62 + 0.66 * eastward - 0.42 * southward)
    / (1.0 + eastward * eastward + southward * southward).sqrt()
  0.45 + 0.9 * max(facing, 0.0)
}

// Returns the meters that the ground rises from one side of a point to the other. Next to a hole or
// the map's edge that's unknown, and it's lit as if it were level.
inline fn rise(terrain: Terrain, point: Point, x: Int, y: Int) -> F64 {
  before = ground_near(terrain, point, -x, -y) else return 0.0
  after = ground_near(terrain, point, x, y) else return 0.0
  F64(after - before) / F64(100 * centimeter)
}

inline fn ground_near(terrain: Terrain, point: Point, x: Int, y: Int) -> Int? {
  near = Point { x: try Coordinate.of(point.x + x), y: try Coordinate.of(point.y + y) }
  if terrain.has(near) { try terrain.ground(near) } else { none }
}
