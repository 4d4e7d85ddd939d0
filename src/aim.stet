// Aims a line of sight at a landmark's top, and finds the pixel that it's in.
import math { tau }
import ./camera { Camera }
import ./placement { micrometer }
import ./ray { Bend, Ray, Sight, max_slope, step_length }
import ./rounding { rounded, truncated }
import ./station { meter }
import ./terrain { Point, centimeter, one_cell }
import ./ticks { Tick, ticks_per_step }

// A target that's within this many meters, across the map, is at the lookout and has no bearing.
const lookout_radius = 0.01

// The prover needs these limits to bound the floats' rounding, and no input reaches them. The
// lookout's radius is 4e-5 of the longest step, and the largest grid's diagonal is 185,364 steps.
const min_target_steps = 3.9e-5
const max_target_steps = 190_000.0

// The side of the largest grid is 1.41e14 in a Point's units.
const max_offset = 1.5e14

// This is about 31 km, and the tallest landmark on the highest ground reaches 24.
const max_altitude = 3 << 44

// This is about 84 km, which is more than from any eye to any such altitude.
const max_rise = 1 << 47

// The line of sight to a target, and the pixel that the target is in. steps is how far away it is,
// ticks is that to the nearest tick, and distance is that in meters.
pub data Aim { ray: Ray, sight: Sight, steps: F64, ticks: Tick, x: Size, y: Size, distance: F64 }

// Returns the degrees clockwise from north of the target itself, and not of its pixel.
pub fn Aim.bearing(self) -> F64 {
  degrees = F64(@ray.x).atan2(F64(-@ray.y)).to_degrees()
  if degrees < 0.0 { degrees + 360.0 } else { degrees }
}

// Returns the degrees above level at which the line leaves the eye.
pub fn Aim.angle(self) -> F64 {
  (F64(@sight.slope) / F64(meter) * @steps).atan2(@distance).to_degrees()
}

// Whether the line leaves the eye as a pixel's does, takes steps of the usual length, and ends at
// the target. It misses by less than a ten-thousandth of a cell each way, and a millimeter in
// height.
pub spec fn Aim.is_at(self, camera: Camera, target: Point, altitude: Int) -> Bool {
  station = camera.station
  (east, south) = (F64(target.x - station.origin.x), F64(target.y - station.origin.y))
  rise = F64(@sight.slope) * @steps + F64(@sight.bend) * @steps * @steps
  @ray.origin == station.origin
    and @sight.eye == station.eye
    and @sight.bend == station.bend
    and identical(@steps, (east * east + south * south).sqrt() / F64(step_length))
    and (F64(@ticks) - @steps * F64(ticks_per_step)).abs() <= 1.0
    and (F64(@ray.x) * @steps - east).abs() <= F64(one_cell) / 10_000.0
    and (F64(@ray.y) * @steps - south).abs() <= F64(one_cell) / 10_000.0
    and (rise - F64(altitude - station.eye)).abs() <= F64(centimeter) / 10.0
}

// Whether a target is within a centimeter across the map, or else is outside the lines of sight
// along the picture's top and bottom edges, give or take a millimeter.
spec fn may_leave_out(camera: Camera, target: Point, altitude: Int) -> Bool {
  station = camera.station
  (east, south) = (F64(target.x - station.origin.x), F64(target.y - station.origin.y))
  steps = (east * east + south * south).sqrt() / F64(step_length)
  (top, bottom) =
    (2 * camera.rows_up * camera.half_pitch, -2 * camera.rows_down * camera.half_pitch)

  // This isn't lookout_radius, so that a slip there can't change the claim too.
  centimeter_in_meters = 0.01
  steps * station.step_meters <= centimeter_in_meters + micrometer
    or above_line(altitude - station.eye, top, station.bend, steps) >= -F64(centimeter) / 10.0
    or above_line(altitude - station.eye, bottom, station.bend, steps) <= F64(centimeter) / 10.0
}

// How far a target that rises so much from the eye is above a line of sight.
spec fn above_line(rise: Int, slope: Int, bend: Int, steps: F64) -> F64 {
  opaque
  F64(rise) - (F64(slope) * steps + F64(bend) * steps * steps)
}

// Returns none for a target that's above or below the picture, as one within a centimeter of the
// lookout is taken to be.
pub fn Aim.toward(camera: Camera, target: Point, altitude: Int) -> Aim? {
  require -max_altitude <= altitude <= max_altitude
  claim if result is some(aim) { aim.is_at(camera, target, altitude) }

  // Its row is the one whose line of sight is nearest.
  claim if result is some(aim) {
    aim.y < camera.rows()
      and (aim.sight.slope - camera.sight(camera.rows() - 1 - aim.y).slope).abs()
        <= camera.half_pitch
  }

  // A target is only left out if it's at the lookout, or really is above or below the picture.
  claim if result is none { may_leave_out(camera, target, altitude) }

  station = camera.station
  (east, south) = (F64(target.x - station.origin.x), F64(target.y - station.origin.y))
  steps = (east * east + south * south).sqrt() / F64(step_length)
  distance = steps * station.step_meters
  if distance <= lookout_radius + micrometer { return none }

  prove min_target_steps <= steps <= max_target_steps
  slope = slope_to(altitude - station.eye, station.bend, steps)
  row = camera.rows_down + slope.floor_div(2 * camera.half_pitch)
  if not (0 <= row < camera.rows()) { return none }

  Aim {
    ray: Ray { origin: station.origin, x: stride_to(east, steps), y: stride_to(south, steps) },
    sight: Sight { eye: station.eye, slope, bend: station.bend },
    steps,
    ticks: truncated(steps * F64(ticks_per_step) + 0.5),
    x: rounded(east.atan2(-south) / tau * F64(camera.width)).floor_mod(camera.width),
    y: camera.rows() - 1 - row,
    distance,
  }
}

// It's rounded toward zero, so the ray can't pass the target and leave the grid.
fn stride_to(offset: F64, steps: F64) -> Int {
  proved require offset.abs() <= max_offset and min_target_steps <= steps <= max_target_steps
  claim (F64(result) * steps - offset).abs() <= F64(one_cell) / 10_000.0

  truncated(offset / steps)
}

// It's rounded down, so the line can't pass over ground that hides the target.
fn slope_to(rise: Int, bend: Bend, steps: F64) -> Int {
  proved require rise.abs() <= max_rise and min_target_steps <= steps <= max_target_steps
  claim (F64(result) * steps + F64(bend) * steps * steps - F64(rise)).abs()
    <= F64(centimeter) / 10.0

  // So the target is on the same side of any other line as this slope is.
  claim every other in -max_slope..=min(result, max_slope) {
    above_line(rise, other, bend, steps) >= -F64(centimeter) / 10.0
  }

  claim every other in max(result, -max_slope)..=max_slope {
    above_line(rise, other, bend, steps) <= F64(centimeter) / 10.0
  }

  truncated((F64(rise) / steps - F64(bend) * steps).floor())
}
