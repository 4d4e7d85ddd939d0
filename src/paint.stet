// Turns a view into colors.
import ./panorama { Spot }
import ./picture { Color, Picture }
import ./placement { Placement }
import ./ray { Ray, Step }
import ./terrain { Coordinate, Point, Terrain, centimeter, one_cell }
import ./tiles { Colors }
import ./view { View }
import ./wedge { Row, wedge_width }

const low_sky = Color { red: 204, green: 220, blue: 235 }
const high_sky = Color { red: 126, green: 170, blue: 222 }
const haze = Color { red: 176, green: 196, blue: 222 }

// Haze reaches half its strength at this many meters. It's never total, so far ridges still show.
const haze_distance = 14_000.0
const max_haze = 0.85

// Paints the rows of the view that are in the picture. The view begins at the picture's row top.
// Flat painting gives each ground pixel exactly its cell's color.
pub fn paint(
  edit picture: Picture,
  top: Size,
  view: View,
  colors: Colors,
  terrain: Terrain,
  is_flat: Bool,
) {
  (first, end) = (max(picture.top - top, 0), min(picture.bottom() - top, view.height))
  for y in first..end {
    picture.fill(0, top + y, view.width, 1, if is_flat { low_sky } else { sky(y, view.height) })
  }

  var steps: Row = [0; wedge_width + 16], above: Row = [0; wedge_width + 16]
  for index, wedge in view.wedges {
    left = index * wedge_width
    rays = List.filled_by(min(wedge_width, view.width - left), k => view.ray(left + k))
    for y in max(first, view.height - wedge.rows())..end {
      wedge.read_row(view.height - 1 - y, edit steps)
      wedge.read_row(view.height - max(y, 1), edit above)
      for k, ray in rays {
        if steps[k] == 0 { continue }
        spot = Spot(view.placement, ray, steps[k])
        color = if is_flat {
          colors.get(spot.point.cell())
        } else {
          shaded(view.placement, colors, terrain, ray, steps[k], above[k])
        }

        picture.set(left + k, top + y, color)
      }
    }
  }
}

fn sky(y: Size, height: Size) -> Color {
  high_sky.mixed(low_sky, min(2.5 * F64(y) / F64(height), 1.0))
}

// Adds sunlight, haze and an outline along each crest, which tell one ridge from the next. above is
// the step of the pixel above, which is 0 for sky, and the pixel's own in the top row.
fn shaded(
  placement: Placement,
  colors: Colors,
  terrain: Terrain,
  ray: Ray,
  step: Step,
  above: Step,
) -> Color {
  spot = Spot(placement, ray, step)
  light = sunlight(terrain, placement.cell_size, spot.point)
  is_crest = above == 0
    or Spot(placement, ray, above).distance > 1.1 * spot.distance + 2.0 * placement.cell_size
  colors.get(spot.point.cell())
    .scaled(light * if is_crest { 0.6 } else { 1.0 })
    .mixed(haze, max_haze * spot.distance / (spot.distance + haze_distance))
}

// Returns about 1 for level ground, and more for a slope that faces the sun, in the south-west.
fn sunlight(terrain: Terrain, cell_size: F64, point: Point) -> F64 {
  eastward = rise(terrain, point, one_cell / 2, 0) / cell_size
  southward = rise(terrain, point, 0, one_cell / 2) / cell_size
  facing = (0.62 + 0.66 * eastward - 0.42 * southward)
    / (1.0 + eastward * eastward + southward * southward).sqrt()
  0.45 + 0.9 * max(facing, 0.0)
}

// Returns the meters that the ground rises from one side of a point to the other. Next to a hole or
// the map's edge that's unknown, and it's lit as if it were level.
inline fn rise(terrain: Terrain, point: Point, x: Int, y: Int) -> F64 {
  before = ground_near(terrain, point, -x, -y) else return 0.0
  after = ground_near(terrain, point, x, y) else return 0.0
  F64(after - before) / F64(100 * centimeter)
}

inline fn ground_near(terrain: Terrain, point: Point, x: Int, y: Int) -> Int? {
  near = Point { x: try Coordinate.of(point.x + x), y: try Coordinate.of(point.y + y) }
  if terrain.has(near) { try terrain.ground(near) } else { none }
}
