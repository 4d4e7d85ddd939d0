// Gives each pixel its line of sight. The picture is a cylinder around the lookout, unrolled from
// north, with square pixels.
import math { tau }
import ./placement { micrometer }
import ./ray { Bend, Ray, Sight, are_rising, max_slope, step_length }
import ./rounding { rounded, truncated }
import ./station { Station, meter, to_altitude }
import ./terrain { Point, centimeter, one_cell }
import ./ticks { Tick, ticks_per_step }

pub type Width = Int where 360 <= it <= 36_000, "has to be from 360 to 36000"
pub type Tilt = F64 where 1.0 <= it <= 45.0, "has to be from 1 to 45 degrees"

// This is more than the 5,730 rows that 45 degrees take in the widest picture.
pub const max_rows_each_way = 1 << 13
type Rows = Int where 0 <= it <= max_rows_each_way

// This allows for the narrowest picture of the largest cells.
type HalfPitch = Int where 1 <= it <= 1 << 32

// half_pitch is the slope that half a pixel makes.
pub type Camera {
  pub readonly station: Station,
  pub readonly width: Width,
  pub readonly rows_up: Rows,
  pub readonly rows_down: Rows,
  pub readonly half_pitch: HalfPitch,
} where (2 * max(rows_up, rows_down) + 1) * half_pitch <= max_slope

// up and down are how far the picture reaches from level.
pub fn Camera.new(station: Station, width: Width, up: Tilt, down: Tilt) -> Camera {
  claim identical(result.station, station)

  radius = F64(width) / tau
  Camera {
    station,
    width,
    rows_up: rounded(radius * up.to_radians().tan()),
    rows_down: rounded(radius * down.to_radians().tan()),
    half_pitch: to_altitude(station.step_meters / radius / 2.0),
  }
}

pub fn Camera.rows(self) -> Size { @rows_up + @rows_down }

// Returns the line of sight through the middle of a row. Rows count from the bottom.
pub fn Camera.sight(self, row: Int) -> Sight {
  Sight {
    eye: @station.eye,
    slope: (2 * (row - @rows_down) + 1) * @half_pitch,
    bend: @station.bend,
  }
}

// The altitude of a row's line of sight, for claims.
pub spec fn Camera.altitude(self, row: Int, step: Int) -> Int {
  @station.eye + (2 * (row - @rows_down) + 1) * @half_pitch * step + @station.bend * (step * step)
}

pub fn Camera.sights(self) -> List<Sight> {
  claim result.size == @rows() and are_rising(result)
  claim every row, sight in result { sight == @sight(row) }

  List.filled_by(@rows(), row => @sight(row))
}

const min_steps = 3.9e-5

// The line of sight to a target, and the pixel that the target is in. steps is how far away it is,
// ticks is that to the nearest tick, and distance is that in meters.
pub data Aim { ray: Ray, sight: Sight, steps: F64, ticks: Tick, x: Size, y: Size, distance: F64 }

// Returns the degrees clockwise from north of the target itself, and not of its pixel.
pub fn Aim.bearing(self) -> F64 {
  degrees = F64(@ray.x).atan2(F64(-@ray.y)).to_degrees()
  if degrees < 0.0 { degrees + 360.0 } else { degrees }
}

// Returns the degrees above level at which the line leaves the eye.
pub fn Aim.angle(self) -> F64 {
  (F64(@sight.slope) / F64(meter) * @steps).atan2(@distance).to_degrees()
}

// Whether the line leaves the eye as a pixel's does, takes steps of the usual length, and ends at
// the target. It misses by less than a ten-thousandth of a cell each way, and a millimeter in
// height.
pub spec fn Aim.is_at(self, camera: Camera, target: Point, altitude: Int) -> Bool {
  (east, south) = (F64(target.x - camera.station.origin.x), F64(target.y - camera.station.origin.y))
  rise = F64(@sight.slope) * @steps + F64(@sight.bend) * @steps * @steps
  @ray.origin == camera.station.origin
    and @sight.eye == camera.station.eye
    and @sight.bend == camera.station.bend
    and identical(@steps, (east * east + south * south).sqrt() / F64(step_length))
    and (F64(@ticks) - @steps * F64(ticks_per_step)).abs() <= 1.0
    and (F64(@ray.x) * @steps - east).abs() <= F64(one_cell) / 10_000.0
    and (F64(@ray.y) * @steps - south).abs() <= F64(one_cell) / 10_000.0
    and (rise - F64(altitude - camera.station.eye)).abs() <= F64(centimeter) / 10.0
}

// Whether a target is within a centimeter across the map, or else is outside the lines of sight
// along the picture's top and bottom edges, give or take a millimeter.
spec fn Camera.may_leave_out(self, target: Point, altitude: Int) -> Bool {
  (east, south) = (F64(target.x - @station.origin.x), F64(target.y - @station.origin.y))
  steps = (east * east + south * south).sqrt() / F64(step_length)
  (top, bottom) = (2 * @rows_up * @half_pitch, -2 * @rows_down * @half_pitch)
  steps * @station.step_meters <= 0.01 + micrometer
    or above_line(altitude - @station.eye, top, @station.bend, steps) >= -F64(centimeter) / 10.0
    or above_line(altitude - @station.eye, bottom, @station.bend, steps) <= F64(centimeter) / 10.0
}

// How far a target that rises so much from the eye is above a line of sight.
spec fn above_line(rise: Int, slope: Int, bend: Int, steps: F64) -> F64 {
  opaque
  F64(rise) - (F64(slope) * steps + F64(bend) * steps * steps)
}

// Returns none for a target that's above or below the picture, as one within a centimeter of the
// lookout is taken to be.
pub fn Camera.aim(self, target: Point, altitude: Int) -> Aim? {
  require -3 << 44 <= altitude <= 3 << 44
  claim if result is some(aim) { aim.is_at(self, target, altitude) }

  // Its row is the one whose line of sight is nearest.
  claim if result is some(aim) {
    aim.y < @rows() and (aim.sight.slope - @sight(@rows() - 1 - aim.y).slope).abs() <= @half_pitch
  }

  // A target is only left out if it's at the lookout, or really is above or below the picture.
  claim if result is none { @may_leave_out(target, altitude) }

  (east, south) = (F64(target.x - @station.origin.x), F64(target.y - @station.origin.y))
  steps = (east * east + south * south).sqrt() / F64(step_length)
  distance = steps * @station.step_meters
  if distance <= 0.01 + micrometer { return none }

  prove min_steps <= steps <= 190_000.0
  slope = slope_to(altitude - @station.eye, @station.bend, steps)
  row = @rows_down + slope.floor_div(2 * @half_pitch)
  if not (0 <= row < @rows()) { return none }

  Aim {
    ray: Ray { origin: @station.origin, x: stride_to(east, steps), y: stride_to(south, steps) },
    sight: Sight { eye: @station.eye, slope, bend: @station.bend },
    steps,
    ticks: truncated(steps * F64(ticks_per_step) + 0.5),
    x: rounded(east.atan2(-south) / tau * F64(@width)).floor_mod(@width),
    y: @rows() - 1 - row,
    distance,
  }
}

// It's rounded toward zero, so the ray can't pass the target and leave the grid.
fn stride_to(offset: F64, steps: F64) -> Int {
  proved require offset.abs() <= 1.5e14 and min_steps <= steps <= 190_000.0
  claim (F64(result) * steps - offset).abs() <= F64(one_cell) / 10_000.0

  truncated(offset / steps)
}

// It's rounded down, so the line can't pass over ground that hides the target.
fn slope_to(rise: Int, bend: Bend, steps: F64) -> Int {
  proved require rise.abs() <= 1 << 47 and min_steps <= steps <= 190_000.0
  claim (F64(result) * steps + F64(bend) * steps * steps - F64(rise)).abs()
    <= F64(centimeter) / 10.0

  // So the target is on the same side of any other line as this slope is.
  claim every other in -max_slope..=min(result, max_slope) {
    above_line(rise, other, bend, steps) >= -F64(centimeter) / 10.0
  }

  claim every other in max(result, -max_slope)..=max_slope {
    above_line(rise, other, bend, steps) <= F64(centimeter) / 10.0
  }

  truncated((F64(rise) / steps - F64(bend) * steps).floor())
}
