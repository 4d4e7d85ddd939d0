// Gives each pixel its line of sight. The picture is a cylinder around the lookout, unrolled from
// north, with square pixels. This is where meters and degrees become the march's fixed point.
import math { tau }
import ./placement { Placement, Position }
import ./ray { Bend, Eye, Ray, Sight, Step, are_rising, max_slope, step_length, steps_per_cell }
import ./terrain { Point, Terrain, centimeter }

const earth_radius = 6_371_000.0

// Air bends light downward, which undoes this share of the Earth's curve. It's the usual figure in
// surveying.
const refraction = 0.13

const meter = 100 * centimeter

pub type Width = Int where 360 <= it <= 36_000, "has to be from 360 to 36000"
pub type Tilt = F64 where 1.0 <= it <= 45.0, "has to be from 1 to 45 degrees"
pub type Clearance = F64 where 0.0 <= it <= 12_000.0, "has to be from 0 to 12000 meters"

// eye is the height above the ground. up and down are how far the picture reaches from level.
pub data Setup { position: Position, eye: Clearance, width: Width, up: Tilt, down: Tilt }

// This is more than the 5,730 rows that 45 degrees take in the widest picture.
pub const max_rows_each_way = 1 << 13
type Rows = Int where 0 <= it <= max_rows_each_way

// This allows for the narrowest picture of the largest cells.
type HalfPitch = Int where 1 <= it <= 1 << 32

pub type Misplaced = off_map | on_hole

// half_pitch is the slope that half a pixel makes.
pub type Camera {
  pub readonly origin: Point,
  pub readonly width: Width,
  pub readonly rows_up: Rows,
  pub readonly rows_down: Rows,
  step_meters: F64,
  pub readonly eye: Eye,
  pub readonly bend: Bend,
  pub readonly half_pitch: HalfPitch,
} where (2 * max(rows_up, rows_down) + 1) * half_pitch <= max_slope

pub fn Camera.new(terrain: Terrain, placement: Placement, setup: Setup) -> Camera fails Misplaced {
  origin = placement.point(setup.position) else fail :off_map
  ground = terrain.ground(origin) else fail :on_hole
  step_meters = placement.cell_size / F64(steps_per_cell)
  radius = F64(setup.width) / tau

  Camera {
    origin,
    width: setup.width,
    rows_up: nearest(radius * setup.up.to_radians().tan()),
    rows_down: nearest(radius * setup.down.to_radians().tan()),
    step_meters,
    eye: ground + to_altitude(setup.eye),
    bend: to_altitude(step_meters * step_meters * (1.0 - refraction) / (2.0 * earth_radius)),
    half_pitch: to_altitude(step_meters / radius / 2.0),
  }
}

pub fn Camera.rows(self) -> Size { @rows_up + @rows_down }

// Returns the line of sight through the middle of a row. Rows count from the bottom.
pub fn Camera.sight(self, row: Int) -> Sight {
  Sight { eye: @eye, slope: (2 * (row - @rows_down) + 1) * @half_pitch, bend: @bend }
}

// The altitude of a row's line of sight, for claims.
pub spec fn Camera.altitude(self, row: Int, step: Int) -> Int {
  @eye + (2 * (row - @rows_down) + 1) * @half_pitch * step + @bend * (step * step)
}

pub fn Camera.sights(self) -> List<Sight> {
  claim result.size == @rows() and are_rising(result)
  claim every row, sight in result { sight == @sight(row) }

  List.filled_by(@rows(), row => @sight(row))
}

// The line of sight to a target, and the pixel that the target is in. The steps before nearest_step
// are those that are at least half a step nearer than the target. distance is in meters.
pub data Aim { ray: Ray, sight: Sight, nearest_step: Step, x: Size, y: Size, distance: F64 }

// Returns none for a target that's above or below the picture, as one at the lookout itself is.
pub fn Camera.aim(self, target: Point, altitude: Int) -> Aim? {
  (east, south) = (F64(target.x - @origin.x), F64(target.y - @origin.y))
  steps = (east * east + south * south).sqrt() / F64(step_length)
  if steps < 0.5 { return none }

  slope = nearest((F64(altitude - @eye) / steps - F64(@bend) * steps).floor())
  row = @rows_down + slope.floor_div(2 * @half_pitch)
  if not (0 <= row < @rows()) { return none }

  // The strides are rounded toward zero, so the ray can't pass the target and leave the grid.
  (x, y) = (nearest((east / steps).trunc()), nearest((south / steps).trunc()))
  Aim {
    ray: Ray { origin: @origin, x, y },
    sight: Sight { eye: @eye, slope, bend: @bend },
    nearest_step: nearest(steps),
    x: nearest(east.atan2(-south) / tau * F64(@width)).floor_mod(@width),
    y: @rows() - 1 - row,
    distance: steps * @step_meters,
  }
}

pub fn to_altitude(meters: F64) -> Int { nearest(meters * F64(meter)) }

fn nearest(number: F64) -> Int { number.round().to_int() else panic("the setup has limits") }
