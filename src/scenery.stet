// Colors one row of a wedge, 16 pixels at a time.
//
// Shading is estimated by lighting.stet. Where that's in doubt, the pixel is done again by
// shading.stet, so every color is exactly what that gives.
part proofs/scenery

import masks
import cpu/simd
import cpu/simd512
import ./lanes { Fan, Words, both, either, lanes }
import ./lighting {
  Scale, behind_by, color_of, estimate, estimate_is_exact, facing_of, haze_of, haze_trust, trust_of,
}
import ./picture { Color, Strip }
import ./placement { CellSize }
import ./ray { Ray, Step, Step32, max_steps }
import ./shading { shade_of, shaded }
import ./slopes { Fine, Neighbors, fine_bits, inclines_are_rises, is_gentle_tile, is_known_gentle }
import ./terrain { Point, Terrain, weight_bits }
import ./tiles { Colors, TileOffset, tile_bits, tile_side }
import ./wedge { wedge_width }

const rough = u32(1)

// tile_offsets has the start of each tile's colors, plus rough unless it's known to be gentle.
pub type Scenery {
  pub readonly terrain: read Terrain,
  pub readonly colors: Colors,
  pub readonly origin: Point,
  pub readonly cell_size: CellSize,
  pub readonly is_flat: Bool,
  tile_offsets: List<TileOffset>,
}
  claim @tile_offsets.size == @colors.starts.size
  claim every tile, offset in @tile_offsets { is_tile_offset(offset, @terrain, @colors, tile) }

spec fn is_tile_offset(offset: Int, terrain: Terrain, colors: Colors, tile: Int) -> Bool {
  opaque
  start = colors.starts.get(tile) else return false
  offset == start + rough
    or offset == start and is_gentle_tile(terrain, tile % colors.across, tile / colors.across)
}

// Flat painting gives each ground pixel exactly its cell's color.
pub fn Scenery.new(
  terrain: Terrain,
  take colors: Colors,
  origin: Point,
  cell_size: CellSize,
  is_flat: Bool,
) -> Scenery {
  claim result.terrain == terrain and result.colors == colors and result.origin == origin
  claim identical(result.cell_size, cell_size) and result.is_flat == is_flat

  var tile_offsets = List<TileOffset>.filled(colors.starts.size, 0)
  tile_offsets.parallel_each((tile, edit offset) => {
    start = colors.starts[tile]
    is_rough =
      start == 0 or not is_known_gentle(terrain, tile % colors.across, tile / colors.across)
    offset = if is_rough { start + rough } else { start }
  })

  Scenery { terrain, colors, origin, cell_size, is_flat, tile_offsets }
}

// Whether a ground pixel has this color: that of the cell that its step is in, shaded or not.
// above is the step of the pixel above.
pub spec fn Scenery.is_color(self, color: Color, ray: Ray, step: Step, above: Step) -> Bool {
  opaque
  if not @terrain.covers(ray.x_at(step), ray.y_at(step)) { return false }
  point = ray.point(step)
  @is_from(color, @colors.at(point.cell()), point, step, above)
}

// Whether color is what's made of cell_color, at this point.
pub spec fn Scenery.is_from(
  self,
  color: Color,
  cell_color: Color,
  point: Point,
  step: Int,
  above: Int,
) -> Bool {
  if @is_flat { return color == cell_color }
  0 <= step <= max_steps
    and 0 <= above <= max_steps
    and color == shade_of(cell_color, @terrain, @cell_size, point, step, above)
}

// Whether a step is on the map, and its cell's color was read.
pub spec fn Scenery.has(self, ray: Ray, step: Step) -> Bool {
  opaque
  (x, y) = (ray.x_at(step), ray.y_at(step))
  @terrain.covers(x, y) and @colors.has(Point { x, y }.cell())
}

// 16 neighboring pixels.
pub data Group {
  fan: Fan = Fan {},
  steps: [Step32; lanes] = [0; lanes],
  above: [Step32; lanes] = [0; lanes],
}

pub const group_count = wedge_width / lanes

pub spec fn Scenery.is_pixel(
  self,
  color: Color,
  group: Group,
  k: masks.Lane16,
  sky: Color,
) -> Bool {
  (ray, step) = (group.fan.ray(@origin, k), group.steps[k])
  if step == 0 {
    color == sky
  } else {
    not @has(ray, step) or @is_color(color, ray, step, group.above[k])
  }
}

// What each pass over a row finds out about each group. The passes are separate loops, so that the
// processor can work on several groups at once. Their sizes aren't part of the type, as the loops
// would then be unrolled, and outgrow its cache of instructions.
pub type Passes {
  spots: List<Spots> = List.filled(group_count, Spots {}),
  neighbors: List<Neighbors> = List.filled(group_count, Neighbors {}),
  slopes: List<Slopes> = List.filled(group_count, Slopes {}),
  lights: List<Lights> = List.filled(group_count, Lights {}),
  paints: List<Paints> = List.filled(group_count, Paints {}),
}
  where neighbors.size == spots.size,
    slopes.size == spots.size,
    lights.size == spots.size,
    paints.size == spots.size

pub fn Passes.new() -> Passes { Passes {} }

pub simd fn Scenery.paint(
  self,
  groups: [Group],
  sky: Color,
  edit passes: Passes,
  edit strip: Strip,
) {
  require groups.size == passes.spots.size
  proved require groups.size == group_count
  claim every x in 0..wedge_width { @is_pixel(strip.at(x), groups[x / lanes], x % lanes, sky) }

  simd512.enable()
  simd.enable_gathers()

  for g in 0..groups.size { passes.spots[g].locate(groups[g], self) }

  if @is_flat {
    for g in 0..groups.size {
      invariant every done in 0..g { passes.paints[done].are_right(groups[done], self) }

      passes.paints[g].paint_flat(passes.spots[g], proof_only(groups[g]), self)
    }
  } else {
    @shade(groups, edit passes)
  }

  for g in 0..groups.size {
    invariant every x in 0..g * lanes {
      strip.at(x) == passes.paints[x / lanes].color(groups[x / lanes], x % lanes, sky)
    }

    passes.paints[g].write(groups[g], sky, g, edit strip)
  }

  for g in 0..groups.size {
    invariant every x in 0..wedge_width {
      x >= g * lanes and has_bit(passes.paints[x / lanes].doubts, x % lanes)
        or @is_pixel(strip.at(x), groups[x / lanes], x % lanes, sky)
    }

    if passes.paints[g].doubts != 0 { @repaint(groups[g], passes.paints[g].doubts, g, edit strip) }
  }
}

inline fn Scenery.shade(self, groups: [Group], edit passes: Passes) {
  require groups.size == passes.spots.size
  proved require groups.size == group_count
  proved require not @is_flat
    and every g in 0..group_count { passes.spots[g].are_of(groups[g], self) }
  claim every g in 0..group_count { passes.paints[g].are_right(groups[g], self) }

  // A smaller map has no gentle tiles.
  if min(@terrain.columns, @terrain.rows) > tile_side {
    for g in 0..groups.size {
      invariant every done in 0..g {
        passes.neighbors[done].are_around(@terrain, passes.spots[done].x, passes.spots[done].y)
      }

      passes.neighbors[g].read(@terrain, passes.spots[g].x, passes.spots[g].y)
    }
  }

  scale = Scale(@cell_size)
  for g in 0..groups.size {
    invariant every done in 0..g {
      passes.slopes[done].are_of(passes.neighbors[done], passes.spots[done], scale)
    }

    passes.slopes[g].measure(passes.neighbors[g], passes.spots[g], scale)
  }

  // One of these waits for memory, and the other for the divider.
  for g in 0..groups.size {
    invariant every done in 0..g {
      are_read(passes.lights[done].cells, passes.spots[done], @colors)
        and passes.lights[done].are_of(passes.slopes[done], groups[done], scale)
    }

    read_colors(edit passes.lights[g].cells, passes.spots[g], @colors)
    passes.lights[g].find(passes.slopes[g], groups[g], scale)
  }

  for g in 0..groups.size {
    passes.paints[g].shade(groups[g], passes.spots[g], passes.slopes[g], passes.lights[g])
    proof @shades_rightly(
      groups[g],
      passes.spots[g],
      passes.neighbors[g],
      passes.slopes[g],
      passes.lights[g],
      passes.paints[g],
    )
  }
}

fn Scenery.repaint(self, group: Group, doubts: u16, g: Size, edit strip: Strip) {
  require g < group_count
  proved require not @is_flat
  claim every x in 0..wedge_width {
    if x / lanes == g and has_bit(doubts, x % lanes) {
      @is_color(
        strip.at(x),
        group.fan.ray(@origin, x % lanes),
        group.steps[x % lanes],
        group.above[x % lanes],
      )
    } else {
      strip.at(x) == (old strip).at(x)
    }
  }

  var rest = u64(doubts)
  while rest != 0 {
    invariant every k in 0..64 {
      if has_bit(rest, k) { has_bit(doubts, k) }
    }

    invariant every x in 0..wedge_width {
      if x / lanes == g and has_bit(doubts, x % lanes) and not has_bit(rest, x % lanes) {
        @is_color(
          strip.at(x),
          group.fan.ray(@origin, x % lanes),
          group.steps[x % lanes],
          group.above[x % lanes],
        )
      } else {
        strip.at(x) == (old strip).at(x)
      }
    }

    k = rest.trailing_zeros()
    rest = masks.clear_first_set_bit(rest)
    ray = group.fan.ray(@origin, k)
    color = shaded(@cell_size, @colors, @terrain, ray, group.steps[k], group.above[k])
    prove @is_color(color, ray, group.steps[k], group.above[k])
    strip.set(g * lanes + k, color)
  }
}

type Floats = [F32; lanes]

// Where each pixel's ground is. A sky pixel is carried along as if it showed that at the lookout.
data Spots {
  x: [Fine; lanes] = [0; lanes],
  y: [Fine; lanes] = [0; lanes],
  tile_offset: [TileOffset; lanes] = [0; lanes],
}

spec fn Spots.are_of(self, group: Group, scenery: Scenery) -> Bool {
  opaque
  every k in 0..lanes { @is_of(k, group, scenery) }
}

spec fn Spots.is_of(self, k: masks.Lane16, group: Group, scenery: Scenery) -> Bool {
  ray = group.fan.ray(scenery.origin, k)
  @x[k] == ray.x_at(group.steps[k]) >> fine_bits
    and @y[k] == ray.y_at(group.steps[k]) >> fine_bits
    and scenery.tile_offsets.get(
      (@y[k] >> tile_shift) * scenery.colors.across + (@x[k] >> tile_shift)
    ) == @tile_offset[k]
}

const tile_shift = weight_bits + tile_bits

inline fn Spots.locate(edit self, group: Group, scenery: Scenery) {
  claim @are_of(group, scenery)

  for k in 0..lanes {
    @x[k] = i32((scenery.origin.x + Int(group.fan.east[k]) * Int(group.steps[k])) >> fine_bits)
    @y[k] = i32((scenery.origin.y + Int(group.fan.south[k]) * Int(group.steps[k])) >> fine_bits)
  }

  for k in 0..lanes {
    (column, row) = (@x[k] >> tile_shift, @y[k] >> tile_shift)
    @tile_offset[k] = scenery.tile_offsets[row * i32(scenery.colors.across) + column]
  }
}

// Where a spot's cell is among the colors.
inline fn offset_of(x: Fine, y: Fine, offset: TileOffset) -> u32 {
  claim result
    == offset - offset % 2 + 3 * (
      (y >> weight_bits).floor_mod(tile_side) * tile_side + (x >> weight_bits).floor_mod(tile_side)
    )

  column = u32((x >> weight_bits) & (tile_side - 1))
  row = u32((y >> weight_bits) & (tile_side - 1))
  (offset & ~rough) + 3 * (row * tile_side + column)
}

spec fn are_read(cells: Words, spots: Spots, colors: Colors) -> Bool {
  opaque
  every k in 0..lanes {
    colors.rgb.le32(offset_of(spots.x[k], spots.y[k], spots.tile_offset[k])) == cells[k]
  }
}

inline fn read_colors(edit cells: Words, spots: Spots, colors: Colors) {
  claim are_read(cells, spots, colors)

  var offsets: Words = [0; lanes]
  for k in 0..lanes {
    offsets[k] = offset_of(spots.x[k], spots.y[k], spots.tile_offset[k])
  }

  for k in 0..lanes { cells[k] = colors.rgb.load_le32(offsets[k]) }
}

// How steeply the ground rises, and how far a lit channel can be rounded without any doubt.
data Slopes {
  to_east: Floats = [0.0; lanes],
  to_south: Floats = [0.0; lanes],
  trust: Floats = [0.0; lanes],
}

spec fn Slopes.are_of(self, neighbors: Neighbors, spots: Spots, scale: Scale) -> Bool {
  opaque
  every k in 0..lanes { @is_of(k, neighbors, spots, scale) }
}

spec fn Slopes.is_of(
  self,
  k: masks.Lane16,
  neighbors: Neighbors,
  spots: Spots,
  scale: Scale,
) -> Bool {
  (east, south) = neighbors.pairs(k).inclines(spots.x[k], spots.y[k])
  identical(@to_east[k], east.slope(scale))
    and identical(@to_south[k], south.slope(scale))
    and identical(@trust[k], trust_of(east, south, scale))
}

inline fn Slopes.measure(edit self, neighbors: Neighbors, spots: Spots, scale: Scale) {
  claim @are_of(neighbors, spots, scale)

  for k in 0..lanes {
    (east, south) = neighbors.pairs(k).inclines(spots.x[k], spots.y[k])
    (@to_east[k], @to_south[k]) = (east.slope(scale), south.slope(scale))
    @trust[k] = trust_of(east, south, scale)
  }
}

// Each cell's color, how squarely it faces the sun, and how much of its pixel's color is haze.
data Lights {
  cells: Words = [0; lanes],
  facing: Floats = [0.0; lanes],
  haze_share: Floats = [0.0; lanes],
}

spec fn Lights.are_of(self, slopes: Slopes, group: Group, scale: Scale) -> Bool {
  opaque
  every k in 0..lanes {
    identical(@facing[k], facing_of(slopes.to_east[k], slopes.to_south[k]))
      and identical(@haze_share[k], haze_of(group.steps[k], scale))
  }
}

inline fn Lights.find(edit self, slopes: Slopes, group: Group, scale: Scale) {
  claim @are_of(slopes, group, scale)

  for k in 0..lanes {
    @facing[k] = facing_of(slopes.to_east[k], slopes.to_south[k])
    @haze_share[k] = haze_of(group.steps[k], scale)
  }
}

// doubts has a bit for each ground pixel that has to be done again.
data Paints { rgb: Words = [0; lanes], doubts: u16 = 0 }

spec fn Paints.color(self, group: Group, k: masks.Lane16, sky: Color) -> Color {
  if group.steps[k] == 0 { sky } else { color_of(@rgb[k]) }
}

spec fn Paints.are_right(self, group: Group, scenery: Scenery) -> Bool {
  (@doubts == 0 or not scenery.is_flat) and every k in 0..lanes { @is_right(k, group, scenery) }
}

spec fn Paints.is_right(self, k: masks.Lane16, group: Group, scenery: Scenery) -> Bool {
  (ray, step) = (group.fan.ray(scenery.origin, k), group.steps[k])
  if has_bit(@doubts, k) { return step != 0 }
  step == 0
    or not scenery.has(ray, step)
    or scenery.is_color(color_of(@rgb[k]), ray, step, group.above[k])
}

inline fn Paints.paint_flat(edit self, spots: Spots, group: ProofOnly<Group>, scenery: Scenery) {
  proved require scenery.is_flat and spots.are_of(group, scenery)
  claim @are_right(group, scenery)

  read_colors(edit @rgb, spots, scenery.colors)
  @doubts = 0
  prove every k in 0..lanes {
    if scenery.has(group.fan.ray(scenery.origin, k), group.steps[k]) {
      @is_right(k, group, scenery)
    }
  } by {
    scenery.reads_cell(group, spots, @rgb, k)
  }
}

spec fn Paints.is_shaded(
  self,
  k: masks.Lane16,
  group: Group,
  spots: Spots,
  slopes: Slopes,
  lights: Lights,
) -> Bool {
  behind = behind_by(group.steps[k], group.above[k])
  found = estimate(lights.cells[k], lights.facing[k], behind, lights.haze_share[k])
  @rgb[k] == found.rgb
    and has_bit(@doubts, k)
      == (group.steps[k] != 0
        and (spots.tile_offset[k] % 2 == rough
          or behind == 0
          or found.lit_doubt > slopes.trust[k]
          or found.hazy_doubt > haze_trust))
}

// Turns each cell's color into its pixel's.
inline fn Paints.shade(edit self, group: Group, spots: Spots, slopes: Slopes, lights: Lights) {
  claim every k in 0..lanes { @is_shaded(k, group, spots, slopes, lights) }

  var lit_doubt: Floats = [0.0; lanes], hazy_doubt: Floats = [0.0; lanes], behind = [i32(0); lanes]
  for k in 0..lanes {
    behind[k] = behind_by(group.steps[k], group.above[k])
    found = estimate(lights.cells[k], lights.facing[k], behind[k], lights.haze_share[k])
    (@rgb[k], lit_doubt[k], hazy_doubt[k]) = (found.rgb, found.lit_doubt, found.hazy_doubt)
  }

  @doubts = both(
    masks.bitmask_x16(k => group.steps[k] != 0),
    either(
      either(
        masks.bitmask_x16(k => spots.tile_offset[k] & rough != 0),
        masks.bitmask_x16(k => behind[k] == 0),
      ),
      either(
        masks.bitmask_x16(k => lit_doubt[k] > slopes.trust[k]),
        masks.bitmask_x16(k => hazy_doubt[k] > haze_trust),
      ),
    ),
  )
}

inline fn Paints.write(self, group: Group, sky: Color, g: Size, edit strip: Strip) {
  require g < group_count
  claim every x in 0..wedge_width {
    strip.at(x) == if x / lanes == g { @color(group, x % lanes, sky) } else { (old strip).at(x) }
  }

  strip.reds.chunk(g, lanes).copy_from(@channel(group, 0, sky.red))
  strip.greens.chunk(g, lanes).copy_from(@channel(group, 8, sky.green))
  strip.blues.chunk(g, lanes).copy_from(@channel(group, 16, sky.blue))
}

inline fn Paints.channel(self, group: Group, shift: Int, sky: u8) -> [u8; lanes] {
  require 0 <= shift <= 16
  claim every k in 0..lanes {
    result[k] == if group.steps[k] == 0 { sky } else { u8.wrap(@rgb[k] >> shift) }
  }

  var values = [u8(0); lanes]
  for k in 0..lanes {
    values[k] = u8.wrap(if group.steps[k] == 0 { u32(sky) } else { @rgb[k] >> shift })
  }

  values
}
