// Puts the picture together: the labels, the view and the compass.
import parallel
import ./camera { Camera }
import ./compass { compass_height, draw_compass }
import ./labels { Flags, Label }
import ./landmarks { Landmark }
import ./paint { Painter }
import ./peaks { Peaks }
import ./picture { Picture }
import ./placement { Placement }
import ./ppm { Raster }
import ./tiles { Colors }
import ./view { View }

// All that's needed to paint any rows. report has a line for each landmark.
pub type Drawing { pub readonly report: Text, painter: Painter, flags: Flags }

pub fn Drawing.new(
  peaks: Peaks,
  placement: Placement,
  raster: Raster,
  camera: Camera,
  marks: [Landmark],
  is_flat: Bool,
) -> Drawing {
  require raster.width == placement.columns, raster.height == placement.rows

  view = View.survey(peaks, placement, camera)
  colors = Colors.read(raster, view.tiles_in_view)
  verdicts = parallel.map(marks, mark => landmarks.judge(peaks, placement, camera, mark))

  var labels = List<Label>()
  for index, verdict in verdicts {
    if verdict is :seen(aim) { labels.push(Label(marks[index].name, aim)) }
  }

  flags = Flags(labels, view.width)
  var report = ""
  for index, mark in marks {
    report.add(landmarks.describe(mark, verdicts[index], flags.band_height))
  }

  Drawing { report, painter: Painter(view, peaks.terrain, colors, is_flat), flags }
}

pub fn Drawing.view(self) -> read View { @painter.view }

// The picture's row at which the view begins, below the labels.
pub fn Drawing.view_top(self) -> Size { @flags.band_height }

pub fn Drawing.height(self) -> Size { @view_top() + @view().height + compass_height }

pub fn Drawing.rows(self, top: Size, count: Size) -> Picture {
  var picture = Picture(@view().width, top, count)
  @painter.paint(edit picture, @view_top())
  @flags.draw(edit picture)
  draw_compass(edit picture, @height() - compass_height)
  picture
}
