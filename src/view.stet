// The whole circle, as a record of which ground each pixel shows.
import parallel
import ./camera { Camera }
import ./march { Column, is_true_column, march }
import ./peaks { Peaks }
import ./placement { Placement }
import ./ray { steps_per_cell }
import ./terrain { Point }

// A view is also read from files, so this checks that it only names ground that's on the map.
pub data View { placement: Placement, height: Size, columns: List<Column> }
  where columns.all(column => fits(column, placement, height))

fn fits(column: Column, placement: Placement, height: Size) -> Bool {
  exit = column.ray.exit(placement.columns, placement.rows)
  column.steps.size <= height and column.steps.all(step => step < exit)
}

// A piece of ground, and how many meters it is from the lookout on the map.
pub data Spot { point: Point, distance: F64 }

pub fn View.survey(peaks: Peaks, placement: Placement, camera: Camera) -> View {
  claim result.columns.size == camera.width and result.height == camera.rows()
  claim every x, column in result.columns {
    column.ray == camera.ray(x) and is_true_column(column, peaks.terrain, camera.sights())
  }

  sights = camera.sights()
  columns = parallel.filled_by(camera.width, x => march(peaks, camera.ray(x), sights))
  View { placement, height: camera.rows(), columns }
}

pub fn View.width(self) -> Size { @columns.size }

// Returns the ground that a pixel shows, or none for sky. Painting and locating both ask this, so
// they can't disagree. y counts down from the top.
pub fn View.spot(self, x: Size, y: Size) -> Spot? {
  require x < @width(), y < @height
  claim (result is none) == (y < @height - @columns[x].steps.size)
  claim if result is some(spot) {
    spot.point == @columns[x].ray.point(@columns[x].steps[@height - 1 - y])
  }

  column = @columns[x]
  step = try column.steps.get(@height - 1 - y)
  distance = F64(step) * @placement.cell_size / F64(steps_per_cell)
  Spot { point: column.ray.point(step), distance }
}

// Returns the top ground pixel of a column, or none if it's all sky.
pub fn View.skyline(self, x: Size) -> Size? {
  require x < @width()

  ground_pixels = @columns[x].steps.size
  if ground_pixels == 0 { none } else { @height - ground_pixels }
}

// In degrees, clockwise from the grid's north.
pub fn View.bearing(self, x: Size) -> F64 { 360.0 * F64(x) / F64(@width()) }
