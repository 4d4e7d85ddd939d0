// Gives each pixel its line of sight. The picture is a cylinder around the lookout, unrolled from
// north, with square pixels. This is where meters and degrees become the march's fixed point.
import math { tau }
import ./placement { Placement, Position, micrometer }
import ./ray { Bend, Eye, Ray, Sight, are_rising, max_slope, step_length, steps_per_cell }
import ./terrain { Point, Terrain, centimeter, one_cell }
import ./ticks { Tick, ticks_per_step }

const earth_radius = 6_371_000.0

// Air bends light downward, which undoes this share of the Earth's curve. It's the usual figure in
// surveying.
const refraction = 0.13

const meter = 100 * centimeter

pub type Width = Int where 360 <= it <= 36_000, "has to be from 360 to 36000"
pub type Tilt = F64 where 1.0 <= it <= 45.0, "has to be from 1 to 45 degrees"
pub type Clearance = F64 where 0.0 <= it <= 12_000.0, "has to be from 0 to 12000 meters"

// eye is the height above the ground. up and down are how far the picture reaches from level.
pub data Setup { position: Position, eye: Clearance, width: Width, up: Tilt, down: Tilt }

// This is more than the 5,730 rows that 45 degrees take in the widest picture.
pub const max_rows_each_way = 1 << 13
type Rows = Int where 0 <= it <= max_rows_each_way

// This allows for the narrowest picture of the largest cells.
type HalfPitch = Int where 1 <= it <= 1 << 32

// A step is at most a quarter of the largest cell, so a centimeter is always more than min_steps.
type StepMeters = F64 where 0.0 < it <= 250.0
const min_steps = 3.9e-5

pub type Misplaced = off_map | on_hole

// Where the lookout stands, and what all of its lines of sight have in common.
pub data Station { origin: Point, step_meters: F64, eye: Eye, bend: Bend }

pub fn Station.new(
  terrain: Terrain,
  placement: Placement,
  position: Position,
  eye: Clearance,
) -> Station fails Misplaced {
  origin = placement.point(position) else fail :off_map
  ground = terrain.ground(origin) else fail :on_hole
  step_meters = placement.cell_size / F64(steps_per_cell)
  Station {
    origin,
    step_meters,
    eye: ground + to_altitude(eye),
    bend: to_altitude(step_meters * step_meters * (1.0 - refraction) / (2.0 * earth_radius)),
  }
}

// Returns the line of sight that's this far above level.
pub fn Station.sight(self, degrees: F64) -> Sight {
  Sight { eye: @eye, slope: to_altitude(@step_meters * degrees.to_radians().tan()), bend: @bend }
}

// half_pitch is the slope that half a pixel makes.
pub type Camera {
  pub readonly origin: Point,
  pub readonly width: Width,
  pub readonly rows_up: Rows,
  pub readonly rows_down: Rows,
  step_meters: StepMeters,
  pub readonly eye: Eye,
  pub readonly bend: Bend,
  pub readonly half_pitch: HalfPitch,
} where (2 * max(rows_up, rows_down) + 1) * half_pitch <= max_slope

pub fn Camera.new(terrain: Terrain, placement: Placement, setup: Setup) -> Camera fails Misplaced {
  claim if succeeds {
    placement.point(setup.position) == result.origin
      and terrain.surface(result.origin.x, result.origin.y) is some(ground)
      and result.eye == ground + to_altitude(setup.eye)
  }

  Station { origin, step_meters, eye, bend } =
    Station(terrain, placement, setup.position, setup.eye)
  radius = F64(setup.width) / tau

  Camera {
    origin,
    width: setup.width,
    rows_up: nearest(radius * setup.up.to_radians().tan()),
    rows_down: nearest(radius * setup.down.to_radians().tan()),
    step_meters,
    eye,
    bend,
    half_pitch: to_altitude(step_meters / radius / 2.0),
  }
}

pub fn Camera.rows(self) -> Size { @rows_up + @rows_down }

// Returns the line of sight through the middle of a row. Rows count from the bottom.
pub fn Camera.sight(self, row: Int) -> Sight {
  Sight { eye: @eye, slope: (2 * (row - @rows_down) + 1) * @half_pitch, bend: @bend }
}

// The altitude of a row's line of sight, for claims.
pub spec fn Camera.altitude(self, row: Int, step: Int) -> Int {
  @eye + (2 * (row - @rows_down) + 1) * @half_pitch * step + @bend * (step * step)
}

pub fn Camera.sights(self) -> List<Sight> {
  claim result.size == @rows() and are_rising(result)
  claim every row, sight in result { sight == @sight(row) }

  List.filled_by(@rows(), row => @sight(row))
}

// The line of sight to a target, and the pixel that the target is in. steps is how far away it is,
// ticks is that to the nearest tick, and distance is that in meters.
pub data Aim { ray: Ray, sight: Sight, steps: F64, ticks: Tick, x: Size, y: Size, distance: F64 }

// Returns the degrees clockwise from north of the target itself, and not of its pixel.
pub fn Aim.bearing(self) -> F64 {
  degrees = F64(@ray.x).atan2(F64(-@ray.y)).to_degrees()
  if degrees < 0.0 { degrees + 360.0 } else { degrees }
}

// Returns the degrees above level at which the line leaves the eye.
pub fn Aim.angle(self) -> F64 {
  (F64(@sight.slope) / F64(meter) * @steps).atan2(@distance).to_degrees()
}

// Whether the line leaves the eye as a pixel's does, takes steps of the usual length, and ends at
// the target. It misses by less than a ten-thousandth of a cell each way, and a millimeter in
// height.
pub spec fn Aim.is_at(self, camera: Camera, target: Point, altitude: Int) -> Bool {
  (east, south) = (F64(target.x - camera.origin.x), F64(target.y - camera.origin.y))
  rise = F64(@sight.slope) * @steps + F64(@sight.bend) * @steps * @steps
  @ray.origin == camera.origin
    and @sight.eye == camera.eye
    and @sight.bend == camera.bend
    and identical(@steps, (east * east + south * south).sqrt() / F64(step_length))
    and (F64(@ticks) - @steps * F64(ticks_per_step)).abs() <= 1.0
    and (F64(@ray.x) * @steps - east).abs() <= F64(one_cell) / 10_000.0
    and (F64(@ray.y) * @steps - south).abs() <= F64(one_cell) / 10_000.0
    and (rise - F64(altitude - camera.eye)).abs() <= F64(centimeter) / 10.0
}

// Whether a target is within a centimeter across the map, or else is outside the lines of sight
// along the picture's top and bottom edges, give or take a millimeter.
spec fn Camera.may_leave_out(self, target: Point, altitude: Int) -> Bool {
  (east, south) = (F64(target.x - @origin.x), F64(target.y - @origin.y))
  steps = (east * east + south * south).sqrt() / F64(step_length)
  (top, bottom) = (2 * @rows_up * @half_pitch, -2 * @rows_down * @half_pitch)
  steps * @step_meters <= 0.01 + micrometer
    or above_line(altitude - @eye, top, @bend, steps) >= -F64(centimeter) / 10.0
    or above_line(altitude - @eye, bottom, @bend, steps) <= F64(centimeter) / 10.0
}

// How far a target that rises so much from the eye is above a line of sight.
spec fn above_line(rise: Int, slope: Int, bend: Int, steps: F64) -> F64 {
  opaque
  F64(rise) - (F64(slope) * steps + F64(bend) * steps * steps)
}

// Returns none for a target that's above or below the picture, as one within a centimeter of the
// lookout is taken to be.
pub fn Camera.aim(self, target: Point, altitude: Int) -> Aim? {
  require -3 << 44 <= altitude <= 3 << 44
  claim if result is some(aim) { aim.is_at(self, target, altitude) }

  // Its row is the one whose line of sight is nearest.
  claim if result is some(aim) {
    aim.y < @rows() and (aim.sight.slope - @sight(@rows() - 1 - aim.y).slope).abs() <= @half_pitch
  }

  // A target is only left out if it's at the lookout, or really is above or below the picture.
  claim if result is none { @may_leave_out(target, altitude) }

  (east, south) = (F64(target.x - @origin.x), F64(target.y - @origin.y))
  steps = (east * east + south * south).sqrt() / F64(step_length)
  distance = steps * @step_meters
  if distance <= 0.01 + micrometer { return none }

  prove min_steps <= steps <= 190_000.0
  slope = slope_to(altitude - @eye, @bend, steps)
  row = @rows_down + slope.floor_div(2 * @half_pitch)
  if not (0 <= row < @rows()) { return none }

  Aim {
    ray: Ray { origin: @origin, x: stride_to(east, steps), y: stride_to(south, steps) },
    sight: Sight { eye: @eye, slope, bend: @bend },
    steps,
    ticks: truncated(steps * F64(ticks_per_step) + 0.5),
    x: nearest(east.atan2(-south) / tau * F64(@width)).floor_mod(@width),
    y: @rows() - 1 - row,
    distance,
  }
}

// It's rounded toward zero, so the ray can't pass the target and leave the grid.
fn stride_to(offset: F64, steps: F64) -> Int {
  proved require offset.abs() <= 1.5e14 and min_steps <= steps <= 190_000.0
  claim (F64(result) * steps - offset).abs() <= F64(one_cell) / 10_000.0

  truncated(offset / steps)
}

// It's rounded down, so the line can't pass over ground that hides the target.
fn slope_to(rise: Int, bend: Bend, steps: F64) -> Int {
  proved require rise.abs() <= 1 << 47 and min_steps <= steps <= 190_000.0
  claim (F64(result) * steps + F64(bend) * steps * steps - F64(rise)).abs()
    <= F64(centimeter) / 10.0

  // So the target is on the same side of any other line as this slope is.
  claim every other in -max_slope..=min(result, max_slope) {
    above_line(rise, other, bend, steps) >= -F64(centimeter) / 10.0
  }

  claim every other in max(result, -max_slope)..=max_slope {
    above_line(rise, other, bend, steps) <= F64(centimeter) / 10.0
  }

  truncated((F64(rise) / steps - F64(bend) * steps).floor())
}

pub fn to_altitude(meters: F64) -> Int {
  claim if meters.abs() <= 12_000.0 {
    (F64(result) - meters * 100.0 * F64(centimeter)).abs() <= 2.0
  }

  nearest(meters * F64(meter))
}

fn nearest(number: F64) -> Int { truncated(number.round()) }

fn truncated(number: F64) -> Int { number.to_int() else panic("the setup has limits") }
