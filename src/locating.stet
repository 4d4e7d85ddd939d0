// Gives locate's answer: which ground a pixel of the picture shows.
import math { tau }
import ./placement { Placement }
import ./ray { Ray, Step, distance_at }
import ./rounding { to_decimal }
import ./smoke { default_error }
import ./terrain { Point }
import ./view { PixelColumn }

// The view's size in pixels. top is the picture's row at which it begins, below the labels.
// rows_up is how many of its rows are above level, which older pictures don't say.
pub data Frame { placement: Placement, width: Size, height: Size, top: u32, rows_up: u32? }

// A piece of ground, and how many meters it is from the lookout on the map.
pub data Spot { point: Point, distance: F64 }

pub fn Spot.new(placement: Placement, ray: Ray, step: Step) -> Spot {
  claim result.point == ray.point(step)

  Spot { point: ray.point(step), distance: distance_at(placement.cell_size, step) }
}

// Returns the ground that a pixel shows, or none for sky. y counts down from the top of the view.
pub fn Frame.spot(self, column: PixelColumn, y: Size) -> Spot? {
  require y < @height
  claim (result is none) == (y < @height - column.steps.size)
  claim if result is some(spot) {
    spot.point == column.ray.point(column.steps[@height - 1 - y])
  }

  Spot(@placement, column.ray, try column.steps.get(@height - 1 - y))
}

// Returns the top ground pixel of a column, or none if it's all sky.
pub fn Frame.skyline(self, column: PixelColumn) -> Size? {
  if column.steps.is_empty() { none } else { @height - column.steps.size }
}

// Returns the degrees above level of the middle of a row. y counts down from the top of the view.
pub fn Frame.angle(self, y: Size) -> F64? {
  pixels_up = F64(try @rows_up) - F64(y) - 0.5
  (pixels_up * tau / F64(@width)).atan().to_degrees()
}

// Returns the error to give smoke with a pixel's angle, which is a pixel's height in degrees,
// rounded up to a hundredth. It's none if smoke's default is enough.
fn Frame.error(self) -> F64? {
  degrees = F64(36_000.ceil_div(@width)) / 100.0
  if degrees > default_error { degrees } else { none }
}

// Says which pixels can be located, for a message.
pub fn Frame.extent(self) -> Text {
  "the view, where x is 0 to {@width - 1} and y is {@top} to {@top + @height - 1}"
}

// Says what a pixel of column x shows, in lines of a name and a value. Returns none if it's above
// or below the view.
pub fn Frame.describe(self, column: PixelColumn, x: Size, y: Int) -> Text? {
  if not (@top <= y < @top + @height) { return none }
  bearing = "bearing   {(360.0 * F64(x) / F64(@width)).to_fixed(2)} degrees\n"
  angle = @angle(y - @top).map(degrees => @describe_angle(degrees)) else ""
  spot = @spot(column, y - @top) else {
    // Smoke against the sky is rising behind the skyline, so that's the pixel to ask about next.
    skyline = @skyline(column).map(row => "skyline   pixel {x} {@top + row}\n") else ""
    return "cell      none (sky)\n{bearing}{angle}{skyline}"
  }

  cell = spot.point.cell()
  position = @placement.position(spot.point)
  "cell      column {cell.column}, row {cell.row}\n"
    + bearing
    + angle
    + "distance  {spot.distance.to_fixed(1)} m\n"
    + "position  {position.east.to_fixed(1)} east, {position.north.to_fixed(1)} north\n"
}

fn Frame.describe_angle(self, degrees: F64) -> Text {
  "angle     {to_decimal(degrees, 2)} degrees\n"
    + (@error().map(error => "error     {error.to_fixed(2)} degrees\n") else "")
}
