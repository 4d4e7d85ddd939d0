// Puts the picture together: the labels, the view and the compass.
import parallel
import ./ascii_grid { Grid }
import ./camera { Camera }
import ./compass { compass_height, draw_compass }
import ./labels { Flags, Label }
import ./landmarks { Landmark }
import ./paint { paint }
import ./peaks { Peaks }
import ./picture { Picture }
import ./ppm { Raster }
import ./tiles { Colors }
import ./view { View }

// All that's needed to paint any rows. report has a line for each landmark.
pub type Drawing {
  pub readonly view: View,
  pub readonly report: Text,
  peaks: Peaks,
  colors: Colors,
  flags: Flags,
  is_flat: Bool,
}

pub fn Drawing.new(
  take grid: Grid,
  raster: Raster,
  camera: Camera,
  marks: [Landmark],
  is_flat: Bool,
) -> Drawing {
  peaks = Peaks(take grid.terrain)
  view = View.survey(peaks, grid.placement, camera)
  colors = Colors.read(raster, view.tiles_in_view)
  verdicts = parallel.map(marks, mark => landmarks.judge(peaks, grid.placement, camera, mark))

  var labels = List<Label>()
  for index, verdict in verdicts {
    if verdict is :seen(aim) { labels.push(Label(marks[index].name, aim)) }
  }

  flags = Flags(labels, view.width)
  top = flags.band_height
  var report = ""
  for index, mark in marks { report.add(landmarks.describe(mark, verdicts[index], top)) }
  Drawing { view, report, peaks, colors, flags, is_flat }
}

// The picture's row at which the view begins, below the labels.
pub fn Drawing.view_top(self) -> Size { @flags.band_height }

pub fn Drawing.height(self) -> Size { @view_top() + @view.height + compass_height }

pub fn Drawing.rows(self, top: Size, count: Size) -> Picture {
  var picture = Picture(@view.width, top, count)
  paint(edit picture, @view_top(), @view, @colors, @peaks.terrain, @is_flat)
  @flags.draw(edit picture)
  draw_compass(edit picture, @height() - compass_height)
  picture
}
