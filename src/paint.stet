// Turns a view into colors, a row of a wedge at a time.
//
// Shading is estimated in 32-bit floats, with a bound on the error. Where that could round a
// channel the wrong way, the pixel is done again by shading.stet, so every color is exactly what
// that gives.
import masks
import parallel
import cpu/simd
import cpu/simd512
import ./picture { Color, Picture, margin }
import ./ray { Ray, Stride32, steps_per_cell }
import ./shading {
  ambient_light, crest_light, direct_light, haze, haze_distance, low_sky, max_haze, shaded, sky,
  sun_south, sun_up, sun_west,
}
import ./terrain { Terrain, block_bits, cell_bits, hole, weight_bits }
import ./tiles { Colors, tile_bits, tile_side }
import ./view { View }
import ./wedge { Row, empty_row, wedge_width }

// places has the start of each tile's colors, plus one if the tile is rough. east and south have
// the strides of each column's ray.
pub type Painter {
  pub readonly view: View,
  terrain: read Terrain,
  colors: Colors,
  is_flat: Bool,
  places: List<u32>,
  east: List<Stride32>,
  south: List<Stride32>,
}

// Flat painting gives each ground pixel exactly its cell's color.
pub fn Painter.new(
  take view: View,
  terrain: Terrain,
  take colors: Colors,
  is_flat: Bool,
) -> Painter {
  var places = copy colors.starts
  places.parallel_each((tile, edit place) => {
    if place == 0 or not is_smooth(terrain, tile % colors.across, tile / colors.across) {
      place += 1
    }
  })

  rays = parallel.filled_by(view.wedges.size * wedge_width, x => view.ray(x))
  (east, south) = (rays.map<Stride32>(ray => i32(ray.x)), rays.map<Stride32>(ray => i32(ray.y)))
  Painter { view, terrain, colors, is_flat, places, east, south }
}

const max_difference = Int(i16.max_value())

// Whether a tile has cells all around it, none of them all is a hole, and each is so near to its
// neighbors in height that their low bits give the difference.
fn is_smooth(terrain: Terrain, across: Size, down: Size) -> Bool {
  (west, north) = (across * tile_side - 1, down * tile_side - 1)
  (east, south) = (west + tile_side + 1, north + tile_side + 1)
  if west < 0 or north < 0 or east >= terrain.columns or south >= terrain.rows { return false }

  var floor = hole, ceiling = -hole
  for row in (north >> block_bits)..=(south >> block_bits) {
    for column in (west >> block_bits)..=(east >> block_bits) {
      floor = min(floor, terrain.floors.height(column, row))
      ceiling = max(ceiling, terrain.ceilings.height(column, row))
    }
  }

  if ceiling == hole { return false }
  if ceiling - floor <= max_difference { return true }
  for row in north..=south {
    for column in west..=east {
      height = terrain.height(column, row)
      if (height - terrain.height(min(column + 1, east), row)).abs() > max_difference {
        return false
      }

      if (height - terrain.height(column, min(row + 1, south))).abs() > max_difference {
        return false
      }
    }
  }

  true
}

// Paints the rows of the view that are in the picture. The view begins at the picture's row top.
pub fn Painter.paint(self, edit picture: Picture, top: Size) {
  (first, end) = (max(picture.top - top, 0), min(picture.bottom() - top, @view.height))
  if first >= end { return }
  skies =
    List.filled_by(end - first, k => if @is_flat { low_sky } else { sky(first + k, @view.height) })
  for k, color in skies { picture.fill(0, top + first + k, @view.width, 1, color) }

  var pixels = Pixels {}
  for index, wedge in @view.wedges {
    start = max(first, @view.height - wedge.rows())
    if start >= end { continue }

    // The top row has nothing above it, and so is compared with itself.
    wedge.read_row(@view.height - max(start, 1), edit pixels.steps)
    for y in start..end {
      pixels.above = pixels.steps
      wedge.read_row(@view.height - 1 - y, edit pixels.steps)
      @paint_row(edit pixels, edit picture, index * wedge_width, top + y, skies[y - first])
    }
  }
}

// What's known about each pixel of a wedge's row. Each pass fills in some of it. The passes are
// separate loops, so that the processor can work on many pixels at once.
type Pixels {
  steps: Row = empty_row,
  above: Row = empty_row,

  // Where it is, in cells and the bits of a weight.
  x: Words = [0; wedge_width],
  y: Words = [0; wedge_width],
  place: Words = [0; wedge_width],
  rgb: Words = [0; wedge_width],

  // The light on it, and how near to a half a channel's rounding can be trusted to come.
  light: Floats = [0.0; wedge_width],
  trust: Floats = [0.0; wedge_width],

  // The pairs of cells around it. See measure_light.
  north: Words = [0; wedge_width],
  south: Words = [0; wedge_width],
  north_beside: Words = [0; wedge_width],
  south_beside: Words = [0; wedge_width],
  beyond: Words = [0; wedge_width],
}

type Words = [u32; wedge_width]
type Floats = [F32; wedge_width]

const lanes = 16

simd fn Painter.paint_row(
  self,
  edit pixels: Pixels,
  edit picture: Picture,
  left: Size,
  y: Size,
  sky_color: Color,
) {
  simd512.enable()
  simd.enable_gathers()

  @find_colors(edit pixels, left)
  var doubts = [u16(0); wedge_width / lanes]
  if not @is_flat {
    if pixels.place.any(place => place % 2 == 0) { @read_heights(edit pixels) }
    pixels.measure_light(@view.placement.cell_size)
    doubts = pixels.shade(@view.placement.cell_size)
  }

  for channel, behind in sky_color.channels() {
    edit line = picture.line(y - picture.top, channel)[margin + left..][..wedge_width]
    for k in 0..wedge_width {
      line[k] = if pixels.steps[k] == 0 { behind } else { u8.wrap(pixels.rgb[k] >> (8 * channel)) }
    }
  }

  for group, mask in doubts {
    var rest = u64(mask)
    while rest != 0 {
      k = lanes * group + rest.trailing_zeros()
      rest = masks.clear_first_set_bit(rest)
      ray = Ray { origin: @view.origin, x: @east[left + k], y: @south[left + k] }
      picture.set(
        left + k,
        y,
        shaded(@view.placement, @colors, @terrain, ray, pixels.steps[k], pixels.above[k]),
      )
    }
  }
}

// A sky pixel is treated as if it showed the ground at the lookout.
inline fn Painter.find_colors(self, edit pixels: Pixels, left: Size) {
  (east, south) = (@east[left..][..wedge_width], @south[left..][..wedge_width])
  for first in 0..wedge_width by lanes {
    for k in first..first + lanes {
      step = Int(pixels.steps[k])
      pixels.x[k] = u32((@view.origin.x + Int(east[k]) * step) >> (cell_bits - weight_bits))
      pixels.y[k] = u32((@view.origin.y + Int(south[k]) * step) >> (cell_bits - weight_bits))
    }
  }

  for first in 0..wedge_width by lanes {
    for k in first..first + lanes {
      (column, row) = (pixels.x[k] >> weight_bits, pixels.y[k] >> weight_bits)
      pixels.place[k] = @places[(row >> tile_bits) * u32(@colors.across) + (column >> tile_bits)]
    }
  }

  var offsets: Words = [0; wedge_width]
  for k in 0..wedge_width {
    (column, row) = (pixels.x[k] >> weight_bits, pixels.y[k] >> weight_bits)
    offsets[k] = (pixels.place[k] & ~1) + 3 * (row % tile_side * tile_side + column % tile_side)
  }

  for first in 0..wedge_width by lanes {
    for k in first..first + lanes { pixels.rgb[k] = @colors.rgb.load_le32(offsets[k]) }
  }
}

const full_weight = 1 << weight_bits
const half_cell = full_weight / 2

// Whether a coordinate is in the first half of its cell.
inline fn is_early(coordinate: u32) -> Bool { coordinate & half_cell == 0 }

// Pixels in rough tiles are all treated as if they were at one spot, well inside the map.
inline fn Painter.read_heights(self, edit pixels: Pixels) {
  (lows, columns) = (@terrain.lows[..], u32(@terrain.columns))
  var offsets = [[u32(0); wedge_width]; 5]
  for k in 0..wedge_width {
    (x, y) = if pixels.place[k] % 2 == 0 {
      (pixels.x[k], pixels.y[k])
    } else {
      (2 * full_weight, 2 * full_weight)
    }

    north = 2 * (((y - half_cell) >> weight_bits) * columns + ((x - half_cell) >> weight_bits))
    south = north + 2 * columns
    offsets[0][k] = north
    offsets[1][k] = south
    offsets[2][k] = if is_early(x) { north + 2 } else { north - 2 }
    offsets[3][k] = offsets[2][k] + 2 * columns
    offsets[4][k] = if is_early(y) { south + 2 * columns } else { north - 2 * columns }
  }

  for first in 0..wedge_width by lanes {
    for k in first..first + lanes {
      pixels.north[k] = lows.load_le32(offsets[0][k])
      pixels.south[k] = lows.load_le32(offsets[1][k])
      pixels.north_beside[k] = lows.load_le32(offsets[2][k])
      pixels.south_beside[k] = lows.load_le32(offsets[3][k])
      pixels.beyond[k] = lows.load_le32(offsets[4][k])
    }
  }
}

// How much higher the eastern cell of a pair is.
inline fn eastward(pair: u32) -> F32 { F32(i32.wrap(pair -% (pair <<% 16)) >> 16) }

// How much higher the western cell of one pair is than that of another.
inline fn rise(from: u32, to: u32) -> F32 { F32(i32.wrap((to -% from) <<% 16) >> 16) }

inline fn blend(from: F32, to: F32, share: F32) -> F32 { (to - from).mul_add(share, from) }

// Counting each rounding of a 32-bit float at its worst, a lit channel is off by less than 0.00035,
// and by 0.000041 more for each unit of an outer slope. Adding haze is off by less than 0.00008.
const light_error = F32(0.0004)
const slope_error = F32(0.00005)
const haze_error = F32(0.0001)

// A point is among four cells' centers, in a northern and a southern pair. The rise across a cell's
// width there is a blend of the rise inside that square and the rise in the next one, on the side
// that the point is nearer. Eastward, the pairs beside give the outer rise. Southward, the pair
// beyond does.
inline fn Pixels.measure_light(edit self, cell_size: F64) {
  slope = F32(0.01 / cell_size)
  for k in 0..wedge_width {
    across = F32(i32((@x[k] ^ half_cell) % full_weight)) / F32(full_weight)
    down = F32(i32((@y[k] ^ half_cell) % full_weight)) / F32(full_weight)
    (northern, southern) = (eastward(@north[k]), eastward(@south[k]))
    inner_east = blend(northern, southern, down)
    outer_east = blend(eastward(@north_beside[k]), eastward(@south_beside[k]), down)
    inner_south = (southern - northern).mul_add(across, rise(@north[k], @south[k]))
    upper = if is_early(@y[k]) { @south[k] } else { @beyond[k] }
    lower = if is_early(@y[k]) { @beyond[k] } else { @north[k] }
    outer_south = (eastward(lower) - eastward(upper)).mul_add(across, rise(upper, lower))

    to_east = blend(inner_east, outer_east, (across - 0.5).abs()) * slope
    to_south = blend(inner_south, outer_south, (down - 0.5).abs()) * slope
    toward_sun = to_east.mul_add(F32(sun_west), to_south.mul_add(-F32(sun_south), F32(sun_up)))
    @light[k] =
      max(toward_sun, 0.0) / to_east.mul_add(to_east, to_south.mul_add(to_south, 1.0)).sqrt()
    @trust[k] =
      (outer_east.abs() + outer_south.abs()).mul_add(-slope * slope_error, 0.5 - light_error)
  }
}

// Turns each cell's color into its pixel's. Returns a bit for each ground pixel that's in doubt.
inline fn Pixels.shade(edit self, cell_size: F64) -> [u16; wedge_width / lanes] {
  haze_steps = F32(haze_distance * F64(steps_per_cell) / cell_size)
  var doubts = [u16(0); wedge_width / lanes]
  for group, edit doubt in doubts {
    var lit_doubt = [F32(0); lanes], hazy_doubt = [F32(0); lanes], behind = [F32(0); lanes]
    for lane in 0..lanes {
      k = lanes * group + lane

      // This is ten times the steps by which the pixel above is too far to be on the same slope.
      step = F32(i32(@steps[k]))
      behind[lane] = if @above[k] == 0 {
        1.0
      } else {
        F32(i32(@above[k])).mul_add(10.0, step.mul_add(-11.0, -80.0))
      }

      outline = if behind[lane] > 0.0 { F32(crest_light) } else { 1.0 }
      light = @light[k].mul_add(F32(direct_light), F32(ambient_light)) * outline
      share = F32(max_haze) * step / (step + haze_steps)
      red = shade_channel(
        @rgb[k] & 0xff,
        light,
        haze.red,
        share,
        edit lit_doubt[lane],
        edit hazy_doubt[lane],
      )
      green = shade_channel(
        (@rgb[k] >> 8) & 0xff,
        light,
        haze.green,
        share,
        edit lit_doubt[lane],
        edit hazy_doubt[lane],
      )
      blue = shade_channel(
        (@rgb[k] >> 16) & 0xff,
        light,
        haze.blue,
        share,
        edit lit_doubt[lane],
        edit hazy_doubt[lane],
      )
      @rgb[k] = red | (green << 8) | (blue << 16)
    }

    first = lanes * group
    doubt = masks.bitmask_x16(k => @steps[first + k] != 0)
      & (masks.bitmask_x16(k => @place[first + k] % 2 != 0)
        | masks.bitmask_x16(k => behind[k] == 0.0)
        | masks.bitmask_x16(k => lit_doubt[k] > @trust[first + k])
        | masks.bitmask_x16(k => hazy_doubt[k] > 0.5 - haze_error))
  }

  doubts
}

// Raises each doubt to how far that rounding went.
inline fn shade_channel(
  value: u32,
  light: F32,
  haze_value: u8,
  share: F32,
  edit lit_doubt: F32,
  edit hazy_doubt: F32,
) -> u32 {
  lit = min(F32(i32(value)) * light, 255.0)
  hazy = blend(lit.round_half_even(), F32(haze_value), share)
  lit_doubt = max(lit_doubt, (lit - lit.round_half_even()).abs())
  hazy_doubt = max(hazy_doubt, (hazy - hazy.round_half_even()).abs())
  u32(hazy.round_half_even().to_int_clamped(0, 255))
}
