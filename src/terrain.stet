// The height grid, and the smooth ground that runs through the centers of its cells.
//
// Everything here is in fixed point. The limits keep each sum of the march inside 64 bits.
part proofs/terrain

pub const max_side = 1 << 15
pub const max_height = 1_200_000  // This is 12 km, in centimeters.

// Marks a cell that has no height. It's above all real ground, so that a search for high ground
// finds holes too.
pub const hole = max_height + 1

pub const cell_bits = 32
pub const one_cell = 1 << cell_bits

pub const weight_bits = 12
pub const full_weight = 1 << weight_bits

// The units of an Altitude that make a centimeter.
pub const centimeter = full_weight * full_weight

pub type Side = Int where 1 <= it <= max_side
pub type Index = Int where 0 <= it < max_side
pub type Coordinate = Int where 0 <= it < max_side * one_cell

// An Index for vector code.
pub type Index32 = i32 where 0 <= it < max_side

pub type Height = i32 where -max_height <= it <= hole
pub type Altitude = Int where -max_height * centimeter <= it <= max_height * centimeter

// Both count from 0, at the north-west corner.
pub data Cell { column: Index, row: Index }

// How far east and south of the grid's north-west corner a point is. It's saved in pictures.
pub data Point { x: Coordinate, y: Coordinate }

pub fn Point.cell(self) -> Cell { Cell { column: @x / one_cell, row: @y / one_cell } }

pub const block_bits = 3
pub const block_side = 1 << block_bits

// The number of heights that 16 bits tell apart.
pub const span = 1 << 16

// A height for each square block of cells, row by row from the north.
pub data Blocks { columns: Side, rows: Side, heights: List<Height> }
  where heights.size == columns * rows

// A block's height, for claims.
pub spec fn Blocks.at(self, column: Int, row: Int) -> Int {
  @heights.get(row * @columns + column) else hole
}

pub fn Blocks.height(self, column: Index, row: Index) -> Height {
  require column < @columns, row < @rows
  claim result == @at(column, row)

  @heights[row * @columns + column]
}

// lows has the low 16 bits of each cell's height, row by row from the north, and a spare pair of
// bytes so that any cell can be read along with the next. floors and ceilings have the lowest and
// the highest cell of each block, and a cell is usually less than a span below its ceiling. For a
// row of blocks where that isn't so, drops has how many more spans each cell is below it.
pub type Terrain {
  pub readonly columns: Side,
  pub readonly rows: Side,
  pub readonly lows: List<u8>,
  pub readonly floors: Blocks,
  pub readonly ceilings: Blocks,
  drops: List<List<u8>>,
}
  where lows.size == 2 * (columns * rows + 1),
    columns <= ceilings.columns * block_side,
    rows <= ceilings.rows * block_side,
    drops.size == ceilings.rows,
    drops.all(row => row.is_empty() or row.size == block_side * columns)
  claim every column in 0..@columns {
    every row in 0..@rows {
      @floors.at(column >> block_bits, row >> block_bits) <= @at(column, row)
    }
  }

// heights is what the other arguments stand for, row by row from the north.
pub fn Terrain.new(
  columns: Side,
  rows: Side,
  take lows: List<u8>,
  take floors: Blocks,
  take ceilings: Blocks,
  take drops: List<List<u8>>,
  heights: ProofOnly<List<Height>>,
) -> Terrain {
  proved require heights.size == columns * rows and has_lows(lows, heights)
  proved require drops.size * block_side >= rows
  proved require every column in 0..columns {
    every row in 0..rows {
      is_in_block(
        heights[row * columns + column],
        floors.at(column >> block_bits, row >> block_bits),
        ceilings.at(column >> block_bits, row >> block_bits),
        drop_at(drops[row >> block_bits], row % block_side * columns + column),
      )
    }
  }

  claim result.columns == columns and result.rows == rows
  claim every column in 0..columns {
    every row in 0..rows { result.at(column, row) == heights[row * columns + column] }
  }

  // allow(slow-guard): it runs once, and looks at one size for each row of blocks.
  Terrain { columns, rows, lows, floors, ceilings, drops }
}

// Whether lows begins with the low 16 bits of each height.
pub spec fn has_lows(lows: [u8], heights: [Height]) -> Bool {
  lows.size >= 2 * heights.size
    and every at in 0..heights.size { lows.load_le16(2 * at) == u16.wrap(heights[at]) }
}

// Whether a height is between a block's floor and its ceiling, and drop whole spans below that.
pub spec fn is_in_block(height: Int, floor: Int, ceiling: Int, drop: Int) -> Bool {
  floor <= height <= ceiling and drop == (ceiling - height) / span
}

pub spec fn drop_at(drops: [u8], at: Int) -> Int { drops.get(at) else 0 }

pub fn Terrain.has(self, point: Point) -> Bool {
  point.x < @columns * one_cell and point.y < @rows * one_cell
}

// The same, for claims about any coordinates.
pub spec fn Terrain.covers(self, x: Int, y: Int) -> Bool {
  0 <= x < @columns * one_cell and 0 <= y < @rows * one_cell
}

// A cell's height, for claims.
pub spec fn Terrain.at(self, column: Int, row: Int) -> Int {
  opaque
  if not (0 <= column < @columns and 0 <= row < @rows) { return hole }
  @ceilings.at(column >> block_bits, row >> block_bits) - @depth(column, row)
}

pub inline fn Terrain.height(self, column: Index, row: Index) -> Height {
  require column < @columns, row < @rows
  claim result == @at(column, row)

  i32(@ceilings.height(column >> block_bits, row >> block_bits) - @depth(column, row))
}

// How far a cell is below its block's ceiling.
inline fn Terrain.depth(self, column: Index, row: Index) -> Size {
  require column < @columns, row < @rows

  ceiling = @ceilings.height(column >> block_bits, row >> block_bits)
  depth = Int(u16.wrap(ceiling) -% @lows.load_le16(2 * (row * @columns + column)))
  drops = @drops[row >> block_bits]
  if drops.is_empty() { return depth }
  depth + span * Int(drops[row % block_side * @columns + column])
}

// The ground at any point, for claims. It's none off the grid, and next to a hole.
pub spec fn Terrain.surface(self, x: Int, y: Int) -> Int? {
  opaque

  claim if result is some(ground) { ground.abs() <= max_height * centimeter }

  if not @covers(x, y) { return none }
  (west, east) = (center_before(x), center_after(x, @columns))
  (north, south) = (center_before(y), center_after(y, @rows))
  if @at(west, north) == hole or @at(east, north) == hole { return none }
  if @at(west, south) == hole or @at(east, south) == hole { return none }
  between(
    between(@at(west, north), @at(east, north), x),
    between(@at(west, south), @at(east, south), x),
    y,
  )
}

spec fn center_before(coordinate: Int) -> Int { max((coordinate + one_cell / 2) / one_cell - 1, 0) }

spec fn center_after(coordinate: Int, side: Int) -> Int {
  min((coordinate + one_cell / 2) / one_cell, side - 1)
}

spec fn between(before: Int, after: Int, coordinate: Int) -> Int {
  claim if coordinate >= 0 {
    min(before, after) * full_weight <= result <= max(before, after) * full_weight
  }

  share = (coordinate + one_cell / 2) % one_cell / (one_cell / full_weight)
  before * (full_weight - share) + after * share
}

pub spec fn blended(from: Int, to: Int, toward: Int) -> Int {
  from * full_weight + (to - from) * toward
}

// The ground at a point that's some weights east and south of a cell's center, away from any edge.
pub proof fn Terrain.blends_inside(
  self,
  x: Int,
  y: Int,
  column: Int,
  row: Int,
  across: Int,
  down: Int,
) {
  require 0 <= column < @columns - 1, 0 <= row < @rows - 1
  require 0 <= across < full_weight, 0 <= down < full_weight
  require (x - one_cell / 2) >> (cell_bits - weight_bits) == column * full_weight + across
  require (y - one_cell / 2) >> (cell_bits - weight_bits) == row * full_weight + down
  require @at(column, row) != hole, @at(column + 1, row) != hole
  require @at(column, row + 1) != hole, @at(column + 1, row + 1) != hole
  claim @surface(x, y) is some(ground)
    and ground == blended(
      blended(@at(column, row), @at(column + 1, row), across),
      blended(@at(column, row + 1), @at(column + 1, row + 1), across),
      down,
    )

  prove (y + one_cell / 2) % one_cell / (one_cell / full_weight) == down
}

// Blends the four cells whose centers surround the point. Returns none if one of them is a hole.
pub inline fn Terrain.ground(self, point: Point) -> Altitude? {
  require @has(point)
  claim result == @surface(point.x, point.y)

  (west, east) = neighbors(point.x, @columns)
  (north, south) = neighbors(point.y, @rows)
  (north_west, north_east) = (@height(west, north), @height(east, north))
  (south_west, south_east) = (@height(west, south), @height(east, south))
  if max(max(north_west, north_east), max(south_west, south_east)) == hole { return none }

  northern = blend(north_west, north_east, weight(point.x))
  southern = blend(south_west, south_east, weight(point.x))
  blend(northern, southern, weight(point.y))
}

// Whether all of the ground in a rectangle is known, and no higher than top.
pub spec fn Terrain.is_under(self, top: Int, low: Point, high: Point) -> Bool {
  every x in low.x..=high.x {
    every y in low.y..=high.y { @surface(x, y) is some(ground) and ground <= top }
  }
}

// Whether two points are among the same four centers.
pub fn is_one_square(a: Point, b: Point) -> Bool {
  (a.x + one_cell / 2) / one_cell == (b.x + one_cell / 2) / one_cell
    and (a.y + one_cell / 2) / one_cell == (b.y + one_cell / 2) / one_cell
}

// Returns the highest ground in a rectangle that's within one square. A blend is straight along
// each axis, so that's at a corner.
pub fn Terrain.highest(self, low: Point, high: Point) -> Altitude? {
  require @has(high)
  proved require low.x <= high.x and low.y <= high.y and is_one_square(low, high)
  claim if result is some(top) { @is_under(top, low, high) }
  claim if low == high { result == @surface(low.x, low.y) }

  top = max(
    max(try @ground(low), try @ground(Point { x: high.x, y: low.y })),
    max(try @ground(Point { x: low.x, y: high.y }), try @ground(high)),
  )

  prove every x in low.x..=high.x {
    every y in low.y..=high.y { @surface(x, y) is some(ground) and ground <= top }
  } by {
    @is_straight_eastward(low.x, x, high.x, low.y, top)
    @is_straight_eastward(low.x, x, high.x, high.y, top)
    @is_straight_southward(x, low.y, y, high.y, top)
  }

  top
}

// Returns the cells whose centers are on either side of a coordinate. In the outer half of a cell
// at the edge, both are that cell, so the ground runs level to the edge.
pub fn neighbors(coordinate: Coordinate, side: Side) -> (Index, Index) {
  require coordinate < side * one_cell

  after = (coordinate + one_cell / 2) / one_cell
  (max(after - 1, 0), min(after, side - 1))
}

type Weight = Int where 0 <= it < full_weight

// How far a coordinate is past the center of its first neighbor.
fn weight(coordinate: Coordinate) -> Weight {
  (coordinate + one_cell / 2) % one_cell / (one_cell / full_weight)
}

// The result isn't scaled back down, so nothing is lost to rounding.
fn blend(from: Int, to: Int, toward: Weight) -> Int { from * full_weight + (to - from) * toward }
