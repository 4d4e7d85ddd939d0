// Says which ground a pixel of the picture shows.
import ./placement { CellSize, Placement }
import ./ray { Ray, Step, steps_per_cell }
import ./terrain { Point }

// The view's size in pixels. top is the picture's row at which it begins, below the labels.
pub data Frame { placement: Placement, width: Size, height: Size, top: u32 }

// What one column shows. steps has the step of each ground pixel, from the bottom up.
pub data Sightings { ray: Ray, steps: List<u32> }

// A piece of ground, and how many meters it is from the lookout on the map.
pub data Spot { point: Point, distance: F64 }

pub fn Spot.new(placement: Placement, ray: Ray, step: Step) -> Spot {
  claim result.point == ray.point(step)

  Spot { point: ray.point(step), distance: distance_at(placement.cell_size, step) }
}

pub fn distance_at(cell_size: CellSize, step: Step) -> F64 {
  F64(step) * cell_size / F64(steps_per_cell)
}

// Returns the ground that a pixel shows, or none for sky. y counts down from the top of the view.
pub fn Frame.spot(self, column: Sightings, y: Size) -> Spot? {
  require y < @height
  claim (result is none) == (y < @height - column.steps.size)
  claim if result is some(spot) {
    spot.point == column.ray.point(column.steps[@height - 1 - y])
  }

  Spot(@placement, column.ray, try column.steps.get(@height - 1 - y))
}

// Returns the top ground pixel of a column, or none if it's all sky.
pub fn Frame.skyline(self, column: Sightings) -> Size? {
  if column.steps.is_empty() { none } else { @height - column.steps.size }
}

// Says which pixels can be located, for a message.
pub fn Frame.extent(self) -> Text {
  "the view, where x is 0 to {@width - 1} and y is {@top} to {@top + @height - 1}"
}

// Says what a pixel of column x shows, in lines of a name and a value. Returns none if it's above
// or below the view.
pub fn Frame.describe(self, column: Sightings, x: Size, y: Int) -> Text? {
  if not (@top <= y < @top + @height) { return none }
  bearing = "bearing   {(360.0 * F64(x) / F64(@width)).to_fixed(2)} degrees\n"
  spot = @spot(column, y - @top) else {
    // Smoke against the sky is rising behind the skyline, so that's the pixel to ask about next.
    skyline = @skyline(column).map(row => "skyline   pixel {x} {@top + row}\n") else ""
    return "cell      none (sky)\n{bearing}{skyline}"
  }

  cell = spot.point.cell()
  position = @placement.position(spot.point)
  "cell      column {cell.column}, row {cell.row}\n"
    + bearing
    + "distance  {spot.distance.to_fixed(1)} m\n"
    + "position  {position.east.to_fixed(1)} east, {position.north.to_fixed(1)} north\n"
}
