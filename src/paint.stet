// Turns a view into colors, a row of a wedge at a time.
//
// Shading is estimated in 32-bit floats, with a bound on the error. Where that could round a
// channel the wrong way, the pixel is done again by shading.stet, so every color is exactly what
// that gives.
import masks
import cpu/simd
import cpu/simd512
import ./lighting { Incline, Scale, behind_by, estimate, facing_of, haze_of, haze_trust, trust_of }
import ./picture { Color, Picture }
import ./ray { Ray, Step32, Stride32, steps_per_cell }
import ./shading { low_sky, shaded, sky }
import ./slopes { Fine, Offsets, Pairs, is_smooth }
import ./terrain { Point, Side, Terrain, block_bits, cell_bits, hole, weight_bits }
import ./tiles { Colors, Place, tile_bits, tile_side }
import ./view { View }
import ./wedge { Row, empty_row, wedge_width }

// places has the start of each tile's colors, plus rough if it isn't smooth. east and south have
// the strides of each column's ray.
pub type Painter {
  pub readonly view: View,
  terrain: read Terrain,
  colors: Colors,
  is_flat: Bool,
  places: List<Place>,
  east: List<Stride32>,
  south: List<Stride32>,
}

// Flat painting gives each ground pixel exactly its cell's color.
pub fn Painter.new(
  take view: View,
  terrain: Terrain,
  take colors: Colors,
  is_flat: Bool,
) -> Painter {
  var places = copy colors.starts
  places.parallel_each((tile, edit place) => {
    if place == 0 or not is_smooth(terrain, tile % colors.across, tile / colors.across) {
      place += rough
    }
  })

  // The last wedge has room for more columns than the view has.
  var east = view.rays.map<Stride32>(ray => i32(ray.x))
  var south = view.rays.map<Stride32>(ray => i32(ray.y))
  east.grow_to(view.wedges.size * wedge_width, 0)
  south.grow_to(view.wedges.size * wedge_width, 0)
  Painter { view, terrain, colors, is_flat, places, east, south }
}

const rough = u32(1)

// Paints the rows of the view that are in the picture. The view begins at the picture's row top.
pub simd fn Painter.paint(self, edit picture: Picture, top: Size) {
  simd512.enable()

  (first, end) = (max(picture.top - top, 0), min(picture.bottom() - top, @view.height))
  if first >= end { return }
  skies =
    List.filled_by(end - first, k => if @is_flat { low_sky } else { sky(first + k, @view.height) })
  var steps = empty_row, groups = List.filled(wedge_width / lanes, Group {})
  for index, wedge in @view.wedges {
    if @view.wedges.get(index + 1) is some(next) {
      next.prefetch(@view.height - end, @view.height - first + 1)
    }

    start = max(first, @view.height - wedge.rows())
    left = index * wedge_width
    for y in first..min(start, end) { fill_with_sky(edit picture, left, top + y, skies[y - first]) }
    if start >= end { continue }

    // The top row has nothing above it, and so is compared with itself.
    wedge.read_row(@view.height - max(start, 1), edit steps)
    for k, edit group in groups {
      group.steps.copy_from(steps.chunk(k, lanes))
      group.east.copy_from(@east.chunk(left / lanes + k, lanes))
      group.south.copy_from(@south.chunk(left / lanes + k, lanes))
    }

    for y in start..end {
      wedge.read_row(@view.height - 1 - y, edit steps)
      @paint_row(steps, edit groups, edit picture, left, top + y, skies[y - first])
    }
  }
}

inline fn fill_with_sky(edit picture: Picture, left: Size, y: Size, color: Color) {
  picture.edit_row(y, (edit reds, edit greens, edit blues) => {
    reds[left..][..wedge_width].copy_from([color.red; wedge_width])
    greens[left..][..wedge_width].copy_from([color.green; wedge_width])
    blues[left..][..wedge_width].copy_from([color.blue; wedge_width])
  })
}

const lanes = 16
type Words = [u32; lanes]
type Floats = [F32; lanes]

// What's known about 16 neighboring pixels. Each pass over a row fills in some of it. The passes
// are separate loops, so that the processor can work on several groups at once.
data Group {
  east: [Stride32; lanes] = [0; lanes],
  south: [Stride32; lanes] = [0; lanes],
  steps: [Step32; lanes] = [0; lanes],
  above: [Step32; lanes] = [0; lanes],
  x: [Fine; lanes] = [0; lanes],
  y: [Fine; lanes] = [0; lanes],
  place: [Place; lanes] = [0; lanes],
  rgb: Words = [0; lanes],

  // The pairs of cells around each pixel's ground, which slopes.stet describes.
  northern: Words = [0; lanes],
  southern: Words = [0; lanes],
  beside_northern: Words = [0; lanes],
  beside_southern: Words = [0; lanes],
  beyond: Words = [0; lanes],

  // How steeply the ground rises, and how far a lit channel can be rounded without any doubt.
  to_east: Floats = [0.0; lanes],
  to_south: Floats = [0.0; lanes],
  trust: Floats = [0.0; lanes],

  // How squarely it faces the sun, and how much of its color is haze.
  facing: Floats = [0.0; lanes],
  haze_share: Floats = [0.0; lanes],

  // A bit for each ground pixel that has to be done again.
  doubts: u16 = 0,
}

// The groups still have the steps of the row above.
simd fn Painter.paint_row(
  self,
  steps: Row,
  edit groups: [Group],
  edit picture: Picture,
  left: Size,
  y: Size,
  sky_color: Color,
) {
  simd512.enable()
  simd.enable_gathers()

  for index, edit group in groups {
    group.above = group.steps
    group.steps.copy_from(steps.chunk(index, lanes))
    group.locate(@view.origin)
    group.find_places(@places, @colors.across)
  }

  if @is_flat {
    for edit group in groups { group.read_colors(@colors.rgb) }
  } else {
    if min(@terrain.columns, @terrain.rows) > tile_side {
      for edit group in groups { group.read_heights(@terrain) }
    }

    scale = Scale(@view.placement.cell_size)
    for edit group in groups { group.measure_slopes(scale) }

    // One of these waits for memory, and the other for the divider.
    for edit group in groups {
      group.read_colors(@colors.rgb)
      group.find_light(scale)
    }

    for edit group in groups { group.shade() }
  }

  picture.edit_row(y, (edit reds, edit greens, edit blues) => {
    for index, group in groups {
      at = left + lanes * index
      group.write(0, sky_color.red, edit reds[at..][..lanes])
      group.write(8, sky_color.green, edit greens[at..][..lanes])
      group.write(16, sky_color.blue, edit blues[at..][..lanes])
    }
  })

  for index, group in groups {
    if group.doubts != 0 { @repaint(group, edit picture, left + lanes * index, y) }
  }
}

fn Painter.repaint(self, group: Group, edit picture: Picture, left: Size, y: Size) {
  var rest = u64(group.doubts)
  while rest != 0 {
    k = rest.trailing_zeros()
    rest = masks.clear_first_set_bit(rest)
    ray = Ray { origin: @view.origin, x: group.east[k], y: group.south[k] }
    color = shaded(@view.placement, @colors, @terrain, ray, group.steps[k], group.above[k])
    picture.set(left + k, y, color)
  }
}

// A sky pixel is carried along as if it showed the ground at the lookout.
inline fn Group.locate(edit self, origin: Point) {
  for k in 0..lanes {
    @x[k] = i32((origin.x + Int(@east[k]) * Int(@steps[k])) >> (cell_bits - weight_bits))
    @y[k] = i32((origin.y + Int(@south[k]) * Int(@steps[k])) >> (cell_bits - weight_bits))
  }
}

inline fn Group.find_places(edit self, places: [Place], across: Side) {
  for k in 0..lanes {
    (column, row) = (@x[k] >> (weight_bits + tile_bits), @y[k] >> (weight_bits + tile_bits))
    @place[k] = places[row * i32(across) + column]
  }
}

inline fn Group.read_colors(edit self, rgb: [u8]) {
  var offsets: Words = [0; lanes]
  for k in 0..lanes {
    column = u32((@x[k] >> weight_bits) & (tile_side - 1))
    row = u32((@y[k] >> weight_bits) & (tile_side - 1))
    offsets[k] = (@place[k] & ~rough) + 3 * (row * tile_side + column)
  }

  for k in 0..lanes { @rgb[k] = rgb.load_le32(offsets[k]) }
}

inline fn Group.read_heights(edit self, terrain: Terrain) {
  require terrain.columns > tile_side, terrain.rows > tile_side

  var north: Words = [0; lanes], beside: Words = [0; lanes], beyond: Words = [0; lanes]
  for k in 0..lanes {
    offsets = Offsets(terrain.columns, terrain.rows, @x[k], @y[k])
    (north[k], beside[k], beyond[k]) = (offsets.northern, offsets.beside_northern, offsets.beyond)
  }

  (lows, next_lows) = (terrain.lows[..], terrain.lows[2 * terrain.columns..])
  for k in 0..lanes {
    @northern[k] = lows.load_le32(north[k])
    @southern[k] = next_lows.load_le32(north[k])
    @beside_northern[k] = lows.load_le32(beside[k])
    @beside_southern[k] = next_lows.load_le32(beside[k])
    @beyond[k] = lows.load_le32(beyond[k])
  }
}

inline fn Group.measure_slopes(edit self, scale: Scale) {
  for k in 0..lanes {
    pairs = Pairs {
      northern: @northern[k],
      southern: @southern[k],
      beside_northern: @beside_northern[k],
      beside_southern: @beside_southern[k],
      beyond: @beyond[k],
    }

    (east, south) = pairs.inclines(@x[k], @y[k])
    (@to_east[k], @to_south[k]) = (east.slope(scale), south.slope(scale))
    @trust[k] = trust_of(east, south, scale)
  }
}

inline fn Group.find_light(edit self, scale: Scale) {
  for k in 0..lanes {
    @facing[k] = facing_of(@to_east[k], @to_south[k])
    @haze_share[k] = haze_of(@steps[k], scale)
  }
}

// Turns each cell's color into its pixel's.
inline fn Group.shade(edit self) {
  var lit_doubt: Floats = [0.0; lanes], hazy_doubt: Floats = [0.0; lanes], behind = [i32(0); lanes]
  for k in 0..lanes {
    behind[k] = behind_by(@steps[k], @above[k])
    found = estimate(@rgb[k], @facing[k], behind[k], @haze_share[k])
    (@rgb[k], lit_doubt[k], hazy_doubt[k]) = (found.rgb, found.lit_doubt, found.hazy_doubt)
  }

  ground = masks.bitmask_x16(k => @steps[k] != 0)
  @doubts = ground
    & (masks.bitmask_x16(k => @place[k] & rough != 0)
      | masks.bitmask_x16(k => behind[k] == 0)
      | masks.bitmask_x16(k => lit_doubt[k] > @trust[k])
      | masks.bitmask_x16(k => hazy_doubt[k] > haze_trust))
}

inline fn Group.write(self, shift: Int, sky_value: u8, edit line: [u8]) {
  require line.size == lanes

  var values = [u8(0); lanes]
  for k in 0..lanes {
    values[k] = u8.wrap(if @steps[k] == 0 { u32(sky_value) } else { @rgb[k] >> shift })
  }

  line.copy_from(values)
}
