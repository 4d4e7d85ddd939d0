// Gives each pixel its line of sight. The picture is a cylinder around the lookout, unrolled from
// north, with square pixels.
import math { tau }
import ./ray { Sight, are_rising, max_slope }
import ./rounding { rounded }
import ./station { Station, to_altitude }

pub type Width = Int where 360 <= it <= 36_000, "has to be from 360 to 36000"
pub type Tilt = F64 where 1.0 <= it <= 45.0, "has to be from 1 to 45 degrees"

// This is more than the 5,730 rows that 45 degrees take in the widest picture.
pub const max_rows_each_way = 1 << 13
type Rows = Int where 0 <= it <= max_rows_each_way

// This allows for the narrowest picture of the largest cells.
type HalfPitch = Int where 1 <= it <= 1 << 32

// half_pitch is the slope that half a pixel makes.
pub type Camera {
  pub readonly station: Station,
  pub readonly width: Width,
  pub readonly rows_up: Rows,
  pub readonly rows_down: Rows,
  pub readonly half_pitch: HalfPitch,
} where (2 * max(rows_up, rows_down) + 1) * half_pitch <= max_slope

// up and down are how far the picture reaches from level.
pub fn Camera.new(station: Station, width: Width, up: Tilt, down: Tilt) -> Camera {
  claim identical(result.station, station)

  radius = F64(width) / tau
  Camera {
    station,
    width,
    rows_up: rounded(radius * up.to_radians().tan()),
    rows_down: rounded(radius * down.to_radians().tan()),
    half_pitch: to_altitude(station.step_meters / radius / 2.0),
  }
}

pub fn Camera.rows(self) -> Size { @rows_up + @rows_down }

// Returns the line of sight through the middle of a row. Rows count from the bottom.
pub fn Camera.sight(self, row: Int) -> Sight {
  Sight {
    eye: @station.eye,
    slope: (2 * (row - @rows_down) + 1) * @half_pitch,
    bend: @station.bend,
  }
}

// The altitude of a row's line of sight, for claims.
pub spec fn Camera.altitude(self, row: Int, step: Int) -> Int {
  @station.eye + (2 * (row - @rows_down) + 1) * @half_pitch * step + @station.bend * (step * step)
}

pub fn Camera.sights(self) -> List<Sight> {
  claim result.size == @rows() and are_rising(result)
  claim every row, sight in result { sight == @sight(row) }

  List.filled_by(@rows(), row => @sight(row))
}
