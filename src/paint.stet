// Turns a view into colors, a row of a wedge at a time.
import masks
import cpu/simd512
import ./lanes { lanes }
import ./locating { Frame }
import ./picture { Color, Picture, Strip }
import ./ray { Ray, Stride32, max_steps }
import ./scenery { Group, Passes, Scenery, group_count }
import ./shading { low_sky, sky }
import ./terrain { Terrain }
import ./tiles { Colors, tiles_across }
import ./view { PixelColumn, View }
import ./wedge { Row, empty_row, step_in, wedge_width }

// east and south have the strides of each column's ray.
pub type Painter {
  pub readonly view: View,
  pub readonly scenery: Scenery,
  east: List<Stride32>,
  south: List<Stride32>,
}
  claim @east.size == @view.wedges.size * wedge_width and @south.size == @east.size
  claim every x, ray in @view.rays {
    ray == Ray { origin: @scenery.origin, x: @east[x], y: @south[x] }
  }
  claim has_colors(@scenery, @view)

// Whether every ground pixel's cell has had its color read.
spec fn has_colors(scenery: Scenery, view: View) -> Bool {
  every x, ray in view.rays {
    every row in 0..view.height {
      step = view.step(x, row)
      step == 0 or 0 < step < max_steps and scenery.has(ray, step)
    }
  }
}

// Whether a pixel has this color. y counts down from the top of the view.
pub spec fn Painter.shows(self, color: Color, x: Int, y: Int) -> Bool {
  opaque
  if not (0 <= x < @view.width and 0 <= y < @view.height) { return false }

  // The top row has nothing above it, and so is compared with itself.
  (step, above) = (@view.step(x, @view.height - 1 - y), @view.step(x, @view.height - max(y, 1)))
  if step == 0 { return color == @sky_color(y) }
  0 <= step <= max_steps
    and 0 <= above <= max_steps
    and @scenery.is_color(color, @view.rays[x], step, above)
}

// Every ground pixel names the cell that painted it, and sky pixels name none. Here column is what
// locate reads back, and color is what was painted.
pub proof fn Painter.paints_what_is_located(
  self,
  color: Color,
  frame: Frame,
  column: PixelColumn,
  x: Size,
  y: Size,
) {
  require y < @view.height, frame.height == @view.height
  require @shows(color, x, y), @view.has_column(x, column)
  claim if frame.spot(column, y) returns found {
    match found {
      none => color == @sky_color(y)
      some(spot) => @scenery.is_from(
        color,
        @scenery.colors.at(spot.point.cell()),
        spot.point,
        column.steps[@view.height - 1 - y],
        column.steps.get(@view.height - max(y, 1)) else 0,
      )
    }
  }
}

pub fn Painter.sky_color(self, y: Size) -> Color {
  if @scenery.is_flat { low_sky } else { sky(y, @view.height) }
}

pub fn Painter.new(
  take view: View,
  terrain: Terrain,
  take colors: Colors,
  is_flat: Bool,
) -> Painter {
  require view.placement.columns == terrain.columns, view.placement.rows == terrain.rows
  proved require colors.across == tiles_across(terrain.columns)
    and colors.has_tiles(view.tiles_in_view)
  claim identical(result.view, view) and result.scenery.is_flat == is_flat
  claim result.scenery.terrain == terrain and result.scenery.colors == colors
  claim identical(result.scenery.cell_size, view.placement.cell_size)

  scenery = Scenery(terrain, colors, view.origin, view.placement.cell_size, is_flat)

  // The last wedge has room for more columns than the view has.
  var east = view.rays.map<Stride32>(ray => i32(ray.x))
  var south = view.rays.map<Stride32>(ray => i32(ray.y))
  east.grow_to(view.wedges.size * wedge_width, 0)
  south.grow_to(view.wedges.size * wedge_width, 0)
  Painter { view, scenery, east, south }
}

// Paints the rows of the view that are in the picture. The view begins at the picture's row top.
pub simd fn Painter.paint(self, edit picture: Picture, top: Size) {
  require picture.width == @view.width
  claim every x in 0..@view.width {
    every y in max(picture.top - top, 0)..min(picture.bottom() - top, @view.height) {
      @shows(picture.at(x, top + y), x, y)
    }
  }

  simd512.enable()

  (first, end) = (max(picture.top - top, 0), min(picture.bottom() - top, @view.height))
  if first >= end { return }
  skies = List.filled_by(end - first, k => @sky_color(first + k))
  var steps = empty_row
  var groups = List.filled(group_count, Group {})
  var passes = Passes()
  var strip = Strip {}
  for index, wedge in @view.wedges {
    invariant groups.size == group_count

    if @view.wedges.get(index + 1) is some(next) {
      next.prefetch(@view.height - end, @view.height - first + 1)
    }

    start = (@view.height - wedge.rows()).clamp(first, end)
    left = index * wedge_width
    for y in first..start {
      invariant @has_painted(picture, top, left, first, y, end)

      sky_strip = Strip.filled(skies[y - first])

      picture.put(left, top + y, sky_strip)
    }

    if start == end { continue }
    wedge.read_row(@view.height - max(start, 1), edit steps)
    take_steps(edit groups, steps)
    @aim(edit groups, index)
    for y in start..end {
      invariant @has_painted(picture, top, left, first, y, end)
      invariant @are_aimed(groups, index)
      invariant every x in 0..wedge_width {
        groups[x / lanes].steps[x % lanes] == step_in(wedge.steps, x, @view.height - max(y, 1))
      }

      wedge.read_row(@view.height - 1 - y, edit steps)
      take_steps(edit groups, steps)
      @scenery.paint(groups, skies[y - first], edit passes, edit strip)
      prove every x in left..min(left + wedge_width, @view.width) {
        @shows(strip.at(x - left), x, y)
      } by {
        @pixel_is_shown(strip.at(x - left), groups[(x - left) / lanes], (x - left) % lanes, x, y)
      }

      picture.put(left, top + y, strip)
    }
  }
}

// Whether the rows from first to end are done as far as column left, and those before next are done
// for a wedge more.
spec fn Painter.has_painted(
  self,
  picture: Picture,
  top: Int,
  left: Int,
  first: Int,
  next: Int,
  end: Int,
) -> Bool {
  every x in 0..min(left + wedge_width, @view.width) {
    every y in first..if x < left { end } else { next } { @shows(picture.at(x, top + y), x, y) }
  }
}

proof fn Painter.pixel_is_shown(
  self,
  color: Color,
  group: Group,
  k: masks.Lane16,
  x: Size,
  y: Size,
) {
  require x < @view.width, y < @view.height, @scenery.is_pixel(color, group, k, @sky_color(y))
  require group.fan.east[k] == @east[x], group.fan.south[k] == @south[x]
  require group.steps[k] == @view.step(x, @view.height - 1 - y)
  require group.above[k] == @view.step(x, @view.height - max(y, 1))
  claim @shows(color, x, y)
}

spec fn Painter.are_aimed(self, groups: [Group], wedge: Int) -> Bool {
  groups.size == group_count and every x in 0..wedge_width {
    @east.get(wedge * wedge_width + x) == groups[x / lanes].fan.east[x % lanes]
      and @south.get(wedge * wedge_width + x) == groups[x / lanes].fan.south[x % lanes]
  }
}

inline fn Painter.aim(self, edit groups: [Group], wedge: Size) {
  require groups.size == group_count
  claim @are_aimed(groups, wedge)
    and every g, group in groups { group.steps == (old groups)[g].steps }

  for g, edit group in groups {
    group.fan.east.copy_from(@east.chunk(wedge * group_count + g, lanes))
    group.fan.south.copy_from(@south.chunk(wedge * group_count + g, lanes))
  }
}

// The steps that the groups had become those of the row above.
inline fn take_steps(edit groups: [Group], steps: Row) {
  require groups.size == group_count
  claim every g, group in groups {
    group.fan == (old groups)[g].fan and group.above == (old groups)[g].steps
  }

  claim every x in 0..wedge_width { groups[x / lanes].steps[x % lanes] == steps[x] }

  for g, edit group in groups {
    group.above = group.steps
    group.steps.copy_from(steps.chunk(g, lanes))
  }
}
