// Puts the picture together: the labels, the view and the compass.
import parallel
import ./aim { Aim }
import ./camera { Camera }
import ./compass { compass_height, draw_compass }
import ./labels { Flags, Label }
import ./landmarks { Landmark, Seen, Verdict, is_in_sight, judge }
import ./paint { Painter }
import ./peaks { Peaks }
import ./picture { Picture }
import ./placement { Placement }
import ./ppm { Raster }
import ./tiles { Colors }
import ./track { Track }
import ./view { View }

// All that's needed to paint any rows. report has a line for each landmark, and seen has those
// that are labeled, in the list's order.
pub type Drawing {
  pub readonly report: Text,
  pub readonly seen: List<Seen>,
  painter: Painter,
  flags: Flags,
}
  claim is_permutation(@flags.labels(), @seen.map(one => Label(one.mark.name, one.aim)))

pub fn Drawing.new(
  peaks: Peaks,
  placement: Placement,
  raster: Raster,
  camera: Camera,
  marks: [Landmark],
  is_flat: Bool,
) -> Drawing {
  require raster.width == placement.columns, raster.height == placement.rows

  // Only a landmark that clears the nearer terrain is labeled, and each that's judged to be seen
  // is.
  claim if succeeds {
    every label in result.flags.labels() {
      any mark in marks {
        any aim: Aim {
          label.is_for(mark.name, aim) and is_in_sight(peaks.terrain, placement, camera, mark, aim)
        }
      }
    }
  }

  claim if succeeds {
    every mark in marks {
      if judge(peaks, placement, camera, mark) returns :seen(aim) {
        any label in result.flags.labels() { label.is_for(mark.name, aim) }
      }
    }
  }

  // The card is made from seen, so that holds only landmarks of the list that are in sight.
  claim if succeeds {
    every one in result.seen {
      (any mark in marks { identical(mark, one.mark) })
        and is_in_sight(peaks.terrain, placement, camera, one.mark, one.aim)
    }
  }

  // The view that's painted is the one that was surveyed.
  claim if succeeds {
    every x, ray in result.view().rays {
      Track { terrain: peaks.terrain, camera, ray }.is_shown_by(result.view().column(x))
    }
  }

  view = View.survey(peaks, placement, camera)
  colors = Colors.read(raster, view.tiles_in_view)
  verdicts = parallel.map(marks, mark => judge(peaks, placement, camera, mark))
  prove every k, verdict in verdicts {
    if verdict is :seen(aim) { is_in_sight(peaks.terrain, placement, camera, marks[k], aim) }
  }

  seen = keep_seen(marks, verdicts)
  flags = Flags(seen.map(one => Label(one.mark.name, one.aim)), view.width)
  var report = ""
  for index, mark in marks {
    report.add(landmarks.describe(mark, verdicts[index], flags.band_height))
  }

  Drawing { report, seen, painter: Painter(view, peaks.terrain, colors, is_flat), flags }
}

fn keep_seen(marks: [Landmark], verdicts: [Verdict]) -> List<Seen> {
  require marks.size == verdicts.size
  claim every one in result {
    any k in 0..marks.size { is_of(one, marks[k], verdicts[k]) }
  }

  claim every k in 0..marks.size {
    if verdicts[k] is :seen(_) {
      any one in result { is_of(one, marks[k], verdicts[k]) }
    }
  }

  var seen = List<Seen>()
  for index, verdict in verdicts {
    if verdict is :seen(aim) { seen.push(Seen { mark: marks[index], aim }) }
  }

  seen
}

spec fn is_of(seen: Seen, mark: Landmark, verdict: Verdict) -> Bool {
  verdict is :seen(aim) and identical(seen, Seen { mark, aim })
}

pub fn Drawing.view(self) -> read View { @painter.view }

// The picture's row at which the view begins, below the labels.
pub fn Drawing.view_top(self) -> Size { @flags.band_height }

pub fn Drawing.height(self) -> Size { @view_top() + @view().height + compass_height }

pub fn Drawing.rows(self, top: Size, count: Size) -> Picture {
  // Only a label's pole ever covers what was painted in the view.
  claim result.width == @view().width and result.top == top and result.height == count
  claim every x in 0..@view().width {
    every y in max(top - @view_top(), 0)..min(top + count - @view_top(), @view().height) {
      @painter.shows(result.at(x, @view_top() + y), x, y) or @flags.covers(x, y)
    }
  }

  var picture = Picture(@view().width, top, count)
  @painter.paint(edit picture, @view_top())
  @flags.draw(edit picture)
  draw_compass(edit picture, @height() - compass_height)
  picture
}
