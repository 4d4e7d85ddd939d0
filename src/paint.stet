// Turns a view into colors, a row of a wedge at a time.
import cpu/simd512
import ./area { lanes }
import ./picture { Color, Picture, Strip }
import ./ray { Stride32 }
import ./scenery { Group, Passes, Scenery, group_count }
import ./shading { low_sky, sky }
import ./terrain { Terrain }
import ./tiles { Colors }
import ./view { View }
import ./wedge { Row, empty_row, wedge_width }

// east and south have the strides of each column's ray.
pub type Painter {
  pub readonly view: View,
  pub readonly scenery: Scenery,
  east: List<Stride32>,
  south: List<Stride32>,
}

pub fn Painter.new(
  take view: View,
  terrain: Terrain,
  take colors: Colors,
  is_flat: Bool,
) -> Painter {
  scenery = Scenery(terrain, colors, view.origin, view.placement.cell_size, is_flat)

  // The last wedge has room for more columns than the view has.
  var east = view.rays.map<Stride32>(ray => i32(ray.x))
  var south = view.rays.map<Stride32>(ray => i32(ray.y))
  east.grow_to(view.wedges.size * wedge_width, 0)
  south.grow_to(view.wedges.size * wedge_width, 0)
  Painter { view, scenery, east, south }
}

// Paints the rows of the view that are in the picture. The view begins at the picture's row top.
pub simd fn Painter.paint(self, edit picture: Picture, top: Size) {
  simd512.enable()

  (first, end) = (max(picture.top - top, 0), min(picture.bottom() - top, @view.height))
  if first >= end { return }
  skies = List.filled_by(end - first, k => if @scenery.is_flat {
    low_sky
  } else {
    sky(first + k, @view.height)
  })

  var steps = empty_row
  var groups = List.filled(group_count, Group {})
  var passes = Passes()
  var strip = Strip {}
  for index, wedge in @view.wedges {
    if @view.wedges.get(index + 1) is some(next) {
      next.prefetch(@view.height - end, @view.height - first + 1)
    }

    start = max(first, @view.height - wedge.rows())
    left = index * wedge_width
    for y in first..min(start, end) { picture.put(left, top + y, Strip.filled(skies[y - first])) }
    if start >= end { continue }

    // The top row has nothing above it, and so is compared with itself.
    wedge.read_row(@view.height - max(start, 1), edit steps)
    for k, edit group in groups {
      group.steps.copy_from(steps.chunk(k, lanes))
      group.fan.east.copy_from(@east.chunk(left / lanes + k, lanes))
      group.fan.south.copy_from(@south.chunk(left / lanes + k, lanes))
    }

    for y in start..end {
      wedge.read_row(@view.height - 1 - y, edit steps)
      for k, edit group in groups {
        group.above = group.steps
        group.steps.copy_from(steps.chunk(k, lanes))
      }

      @scenery.paint(groups, skies[y - first], edit passes, edit strip)
      picture.put(left, top + y, strip)
    }
  }
}
