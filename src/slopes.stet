// Works out how steeply the ground rises at a pixel, from the low 16 bits of the cells around it.
//
// A point is among four cells' centers, in a northern and a southern pair. The rise across a cell's
// width there is a blend of the rise inside that square and the rise in the next one, on the side
// that the point is nearer. Eastward, the pairs beside give the outer rise. Southward, the pair
// beyond does.
part proofs/slopes

import masks
import ./lanes { Words, lanes }
import ./lighting { Incline }
import ./shading { rise_at }
import ./terrain {
  Point, Side, Terrain, blended, block_bits, cell_bits, full_weight, hole, one_cell, span,
  weight_bits,
}
import ./tiles { tile_side }

// A coordinate without the bits that blending ignores. The range allows for any step of any ray.
pub type Fine = i32 where -1 << 29 <= it <= 1 << 29
pub const fine_bits = cell_bits - weight_bits

const half_cell = full_weight / 2
const max_difference = Int(i16.max_value())

// Whether the cells from west to east and from north to south are on the map, none is a hole, and
// each is so near to its neighbors in height that their low bits give the difference.
pub spec fn is_gentle(terrain: Terrain, west: Int, east: Int, north: Int, south: Int) -> Bool {
  0 <= west
    and east < terrain.columns
    and 0 <= north
    and south < terrain.rows
    and every row in north..=south {
      every column in west..=east { is_gentle_cell(terrain, column, row, east, south) }
    }
}

spec fn is_gentle_cell(terrain: Terrain, column: Int, row: Int, east: Int, south: Int) -> Bool {
  height = terrain.at(column, row)
  height != hole
    and (column == east or (height - terrain.at(column + 1, row)).abs() <= max_difference)
    and (row == south or (height - terrain.at(column, row + 1)).abs() <= max_difference)
}

// Whether that's so of a tile and the cells all around it.
pub spec fn is_gentle_tile(terrain: Terrain, across: Int, down: Int) -> Bool {
  opaque
  is_gentle(
    terrain,
    across * tile_side - 1,
    (across + 1) * tile_side,
    down * tile_side - 1,
    (down + 1) * tile_side,
  )
}

// Looks at the tile's blocks, and at its cells only if those leave it in doubt.
pub fn is_known_gentle(terrain: Terrain, across: Size, down: Size) -> Bool {
  claim if result { is_gentle_tile(terrain, across, down) }

  (west, north) = (across * tile_side - 1, down * tile_side - 1)
  (east, south) = (west + tile_side + 1, north + tile_side + 1)
  if west < 0 or north < 0 or east >= terrain.columns or south >= terrain.rows { return false }

  var floor = hole, ceiling = -hole
  (left, right) = (west >> block_bits, (east >> block_bits) + 1)
  for row in (north >> block_bits)..(south >> block_bits) + 1 {
    invariant every y in (north >> block_bits)..row {
      every x in left..right {
        floor <= terrain.floors.at(x, y) and terrain.ceilings.at(x, y) <= ceiling
      }
    }

    spec (floor_before, ceiling_before) = (floor, ceiling)
    for column in left..right {
      invariant floor <= floor_before and ceiling_before <= ceiling
      invariant every x in left..column {
        floor <= terrain.floors.at(x, row) and terrain.ceilings.at(x, row) <= ceiling
      }

      floor = min(floor, terrain.floors.height(column, row))
      ceiling = max(ceiling, terrain.ceilings.height(column, row))
    }
  }

  prove every row in north..=south {
    every column in west..=east { floor <= terrain.at(column, row) <= ceiling }
  }

  if ceiling == hole { return false }
  if ceiling - floor <= max_difference { return true }
  for row in north..south + 1 {
    invariant every y in north..row {
      every x in west..=east { is_gentle_cell(terrain, x, y, east, south) }
    }

    for column in west..east + 1 {
      invariant every x in west..column { is_gentle_cell(terrain, x, row, east, south) }

      height = terrain.height(column, row)
      if (height - terrain.height(min(column + 1, east), row)).abs() > max_difference {
        return false
      }

      if (height - terrain.height(column, min(row + 1, south))).abs() > max_difference {
        return false
      }
    }
  }

  true
}

// Whether a coordinate is in the first half of its cell.
inline fn is_early(coordinate: Fine) -> Bool {
  claim result == (coordinate.floor_mod(full_weight) < half_cell)

  coordinate & half_cell == 0
}

// Where three of the pairs are in a terrain's lows. The southern ones are a row after the northern.
data Offsets { northern: u32, beside_northern: u32, beyond: u32 }

// A pixel at the map's edge is in a rough tile and will be done again, so it's moved inward.
inline fn Offsets.new(columns: Side, rows: Side, x: Fine, y: Fine) -> Offsets {
  require columns > tile_side, rows > tile_side
  claim result.are_around(columns, rows, x, y)

  row_size = u32(2 * columns)
  column = u32((x >> weight_bits).clamp(1, i32(columns - 2)))
  row = u32((y >> weight_bits).clamp(1, i32(rows - 2)))
  corner = (row - 1) * row_size + 2 * (column - 1)
  (west, other) = if is_early(x) { (corner, corner + 2) } else { (corner + 2, corner) }
  Offsets {
    northern: if is_early(y) { west } else { west + row_size },
    beside_northern: if is_early(y) { other } else { other + row_size },
    beyond: if is_early(y) { west + 2 * row_size } else { west },
  }
}

// The first of the two cells whose centers a coordinate is between, and of the next two.
spec fn inner(coordinate: Int) -> Int { (coordinate - half_cell) >> weight_bits }
spec fn outer(coordinate: Int) -> Int { 2 * (coordinate >> weight_bits) - 1 - inner(coordinate) }

// The row that only the outer square has.
spec fn row_beyond(y: Int) -> Int {
  if outer(y) > inner(y) { inner(y) + 2 } else { inner(y) - 1 }
}

spec fn Offsets.are_around(self, columns: Int, rows: Int, x: Int, y: Int) -> Bool {
  opaque
  not (1 <= x >> weight_bits <= columns - 2 and 1 <= y >> weight_bits <= rows - 2)
    or @northern == 2 * (inner(y) * columns + inner(x))
      and @beside_northern == 2 * (inner(y) * columns + outer(x))
      and @beyond == 2 * (row_beyond(y) * columns + inner(x))
}

// Each has the low bits of a cell, and above them those of the cell to its east.
pub data Pairs {
  northern: u32,
  southern: u32,
  beside_northern: u32,
  beside_southern: u32,
  beyond: u32,
}

spec fn Pairs.are_around(self, terrain: Terrain, x: Int, y: Int) -> Bool {
  opaque
  (lows, columns) = (terrain.lows, terrain.columns)
  not (1 <= x >> weight_bits <= columns - 2 and 1 <= y >> weight_bits <= terrain.rows - 2)
    or is_at(@northern, lows, 2 * (inner(y) * columns + inner(x)))
      and is_at(@southern, lows, 2 * ((inner(y) + 1) * columns + inner(x)))
      and is_at(@beside_northern, lows, 2 * (inner(y) * columns + outer(x)))
      and is_at(@beside_southern, lows, 2 * ((inner(y) + 1) * columns + outer(x)))
      and is_at(@beyond, lows, 2 * (row_beyond(y) * columns + inner(x)))
}

// The Pairs of 16 pixels.
pub data Neighbors {
  northern: Words = [0; lanes],
  southern: Words = [0; lanes],
  beside_northern: Words = [0; lanes],
  beside_southern: Words = [0; lanes],
  beyond: Words = [0; lanes],
}

pub inline fn Neighbors.pairs(self, k: masks.Lane16) -> Pairs {
  Pairs {
    northern: @northern[k],
    southern: @southern[k],
    beside_northern: @beside_northern[k],
    beside_southern: @beside_southern[k],
    beyond: @beyond[k],
  }
}

pub spec fn Neighbors.are_around(
  self,
  terrain: Terrain,
  x: [Fine; lanes],
  y: [Fine; lanes],
) -> Bool {
  every k in 0..lanes { @pairs(k).are_around(terrain, x[k], y[k]) }
}

pub inline fn Neighbors.read(edit self, terrain: Terrain, x: [Fine; lanes], y: [Fine; lanes]) {
  require terrain.columns > tile_side, terrain.rows > tile_side
  claim @are_around(terrain, x, y)

  var north: Words = [0; lanes], beside: Words = [0; lanes], beyond: Words = [0; lanes]
  for k in 0..lanes {
    offsets = Offsets(terrain.columns, terrain.rows, x[k], y[k])
    (north[k], beside[k], beyond[k]) = (offsets.northern, offsets.beside_northern, offsets.beyond)
  }

  (lows, next_lows) = (terrain.lows[..], terrain.lows[2 * terrain.columns..])
  for k in 0..lanes {
    invariant every done in 0..k { @pairs(done).are_around(terrain, x[done], y[done]) }

    @northern[k] = lows.load_le32(north[k])
    @southern[k] = next_lows.load_le32(north[k])
    @beside_northern[k] = lows.load_le32(beside[k])
    @beside_southern[k] = next_lows.load_le32(beside[k])
    @beyond[k] = lows.load_le32(beyond[k])
  }
}

spec fn is_at(pair: u32, lows: [u8], at: Int) -> Bool {
  0 <= at <= lows.size - 4 and pair == lows.load_le32(at)
}

// Returns the eastward and the southward rise.
pub inline fn Pairs.inclines(self, x: Fine, y: Fine) -> (Incline, Incline) {
  (across, down) = (weight(x), weight(y))
  (northern, southern) = (eastward(@northern), eastward(@southern))
  (beside_northern, beside_southern) = (eastward(@beside_northern), eastward(@beside_southern))
  upper = if is_early(y) { @southern } else { @beyond }
  lower = if is_early(y) { @beyond } else { @northern }

  // Both ways across a square, the rise changes by as much from one side to the other.
  twist = southern - northern
  (
    incline(northern, twist, beside_northern, beside_southern - beside_northern, down, across),
    incline(
      rise(@northern, @southern),
      twist,
      rise(upper, lower),
      eastward(lower) - eastward(upper),
      across,
      down,
    ),
  )
}

type Weight = i32 where 0 <= it < full_weight
type Difference = i32 where -1 << 15 <= it < 1 << 15
type Twist = i32 where -1 << 16 < it < 1 << 16

// How far a coordinate is past the center before it.
inline fn weight(coordinate: Fine) -> Weight {
  claim result == (coordinate - half_cell).floor_mod(full_weight)

  (coordinate ^ half_cell) & (full_weight - 1)
}

inline fn incline(
  inside: Difference,
  inside_twist: Twist,
  outside: Difference,
  outside_twist: Twist,
  sideways: Weight,
  along: Weight,
) -> Incline {
  near = inside * full_weight + inside_twist * sideways
  Incline {
    near,
    change: outside * full_weight + outside_twist * sideways - near,
    toward: i32((along - half_cell).abs()),
  }
}

// How much higher the eastern cell of a pair is.
inline fn eastward(pair: u32) -> Difference {
  claim (result - pair / span + pair % span).floor_mod(span) == 0

  i32.wrap(pair -% (pair <<% 16)) >> 16
}

// How much higher the western cell of one pair is than that of another.
inline fn rise(from: u32, to: u32) -> Difference {
  claim (result - to % span + from % span).floor_mod(span) == 0

  i32.wrap((to -% from) <<% 16) >> 16
}

// In a gentle tile, those are exactly the rises that shading.stet finds from the ground itself.
pub proof fn inclines_are_rises(terrain: Terrain, point: Point, x: Fine, y: Fine, pairs: Pairs) {
  require x == point.x >> fine_bits, y == point.y >> fine_bits
  require is_gentle_tile(terrain, point.cell().column / tile_side, point.cell().row / tile_side)
  require min(terrain.columns, terrain.rows) <= tile_side or pairs.are_around(terrain, x, y)
  claim pairs.inclines(x, y).0.rise() == rise_at(terrain, point, one_cell / 2, 0)
  claim pairs.inclines(x, y).1.rise() == rise_at(terrain, point, 0, one_cell / 2)

  (column, row) = (Int(x >> weight_bits), Int(y >> weight_bits))
  prove is_gentle(terrain, column - 1, column + 1, row - 1, row + 1)
  is_read_pair(terrain, pairs.southern, inner(x), inner(y) + 1)
  is_read_pair(terrain, pairs.beside_northern, outer(x), inner(y))
  is_read_pair(terrain, pairs.beyond, inner(x), row_beyond(y))
  eastward_is_rise(terrain, point, x, y, pairs)
  southward_is_rise(terrain, point, x, y, pairs)
}
