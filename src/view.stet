// The whole circle, as a record of which ground each pixel shows.
import parallel
import ./camera { Camera, Width }
import ./march { march }
import ./peaks { Peaks }
import ./placement { Placement }
import ./ray { Ray }
import ./terrain { Point }
import ./wedge { Wedge, wedge_width }

// cut_short counts the columns in which the view ends at a hole.
pub data View {
  placement: Placement,
  origin: Point,
  width: Width,
  height: Size,
  wedges: List<Wedge>,
  cut_short: Size,
}

pub fn View.survey(peaks: Peaks, placement: Placement, camera: Camera) -> View {
  claim result.width == camera.width and result.height == camera.rows()

  sights = camera.sights()
  var wedges = List<Wedge>(), cut_short = 0
  for first in 0..camera.width by wedge_width {
    count = min(wedge_width, camera.width - first)
    columns = parallel.filled_by(count, k => march(peaks, camera.ray(first + k), sights))
    cut_short += columns.count(column => column.ends_at_hole)
    var wedge = Wedge(), steps = [u32(0); wedge_width]
    for row in 0..(columns.map(column => column.steps.size).max() else 0) {
      for k, column in columns { steps[k] = column.steps.get(row) else 0 }
      wedge.add_row(steps)
    }

    wedges.push(wedge)
  }

  View {
    placement,
    origin: camera.origin,
    width: camera.width,
    height: camera.rows(),
    wedges,
    cut_short,
  }
}

pub fn View.ray(self, x: Size) -> Ray { Ray.of_column(@origin, x, @width) }
