// Puts the picture together: the labels, the view and the compass.
import ./ascii_grid { Grid }
import ./camera { Camera }
import ./compass { compass }
import ./labels { Label, add_labels }
import ./landmarks { Landmark }
import ./paint { paint_flat, paint_shaded }
import ./panorama { Panorama }
import ./peaks { Peaks }
import ./picture { Picture }
import ./view { View }

// report has a line for each landmark.
pub data Drawing { picture: Picture, panorama: Panorama, report: Text }

pub fn Drawing.new(
  take grid: Grid,
  colors: Picture,
  camera: Camera,
  marks: [Landmark],
  is_flat: Bool,
) -> Drawing {
  peaks = Peaks(take grid.terrain)
  view = View.survey(peaks, grid.placement, camera)
  verdicts = marks.map(mark => landmarks.judge(peaks, grid.placement, camera, mark))

  var labels = List<Label>()
  for index, verdict in verdicts {
    if verdict is :seen(aim) { labels.push(Label(marks[index].name, aim)) }
  }

  painted = if is_flat {
    paint_flat(view, colors)
  } else {
    paint_shaded(view, colors, peaks.terrain)
  }

  var picture = add_labels(painted, labels)
  top = picture.height - view.height
  picture.add_below(compass(view.width()))

  var report = ""
  for index, mark in marks { report.add(landmarks.describe(mark, verdicts[index], top)) }
  Drawing { picture, panorama: Panorama { view, top: u32(top) }, report }
}
