// The test for skipping: the cells that a skip of 16 rays would pass over, and how high and low the
// ground there can be.
import masks
import ./camera { Camera, max_rows_each_way }
import ./lanes { Fan, both, either, lanes }
import ./peaks { Level, Peaks, block_size, size_bits }
import ./ray { Step, Stride32, max_steps, steps_per_cell }
import ./terrain {
  Blocks, Coordinate, Height, Index32, Side, Terrain, block_bits, block_side, cell_bits, centimeter,
  hole, one_cell,
}
import ./track { Track }

pub type Top = i32 where 0 <= it <= 2 * max_rows_each_way
pub type End = i32 where 1 <= it <= max_steps
pub type Heights = [Height; lanes]
type Indexes = [Index32; lanes]

// The cells that each lane's ground is blended from. inside has the lanes whose ground is all
// between cells' centers, and not in the level strip along the map's edge.
pub data Area { west: Indexes, east: Indexes, north: Indexes, south: Indexes, inside: u16 }

// The first cell whose center is past a coordinate.
pub spec fn next_center(coordinate: Int) -> Int { (coordinate + one_cell / 2) >> cell_bits }

// Whether the cells from low to high have both of a coordinate's neighbors.
spec fn spans(low: Int, high: Int, is_inside: Bool, coordinate: Int, side: Int) -> Bool {
  next = next_center(coordinate)
  if is_inside { return low < next <= high }
  low <= max(next - 1, 0) and min(next, side - 1) <= high
}

// Whether a lane's area has all the cells that the ground at this step is blended from.
pub spec fn Area.holds(self, k: masks.Lane16, track: Track, step: Int) -> Bool {
  spans(@west[k], @east[k], has_bit(@inside, k), track.x(step), track.terrain.columns)
    and spans(@north[k], @south[k], has_bit(@inside, k), track.y(step), track.terrain.rows)
}

// Whether each lane's area is on the map, and reaches no more than size cells past its first.
pub spec fn Area.fits(self, terrain: Terrain, size: Int) -> Bool {
  every k in 0..lanes {
    @west[k] <= @east[k] < terrain.columns
      and @north[k] <= @south[k] < terrain.rows
      and @east[k] - @west[k] <= size
      and @south[k] - @north[k] <= size
  }
}

// The steps in a skip that's short enough to touch only four blocks of this size.
pub fn skip_length(level: Level) -> Int { steps_per_cell * (block_size(level) - 1) }

// Covers the skip that begins at first, but for each lane only the steps before its end.
pub inline fn Area.new(
  terrain: Terrain,
  camera: Camera,
  fan: Fan,
  ends: [End; lanes],
  first: Step,
  level: Level,
) -> Area {
  claim result.fits(terrain, block_size(level))
  claim every k in 0..lanes {
    every step in first..min(first + skip_length(level), ends[k]) {
      result.holds(k, fan.track(terrain, camera, k), step)
    }
  }

  last: Step = first + skip_length(level) - 1
  (west, east, across) =
    extent(camera.station.origin.x, fan.east, ends, terrain.columns, first, last)
  (north, south, down) = extent(camera.station.origin.y, fan.south, ends, terrain.rows, first, last)
  Area { west, east, north, south, inside: both(across, down) }
}

// This is terrain.neighbors for the two ends of each lane's skip, along one axis.
inline fn extent(
  origin: Coordinate,
  strides: [Stride32; lanes],
  ends: [End; lanes],
  side: Side,
  first: Step,
  last: Step,
) -> (Indexes, Indexes, u16) {
  proved require first <= last
  claim every k in 0..lanes {
    is_extent(
      result.0[k],
      result.1[k],
      has_bit(result.2, k),
      origin,
      strides[k],
      ends[k],
      side,
      first,
      last,
    )
  }

  var low: Indexes = [0; lanes], high: Indexes = [0; lanes], inside = u16(0)
  for k in 0..lanes {
    invariant every j in k..lanes { not has_bit(inside, j) }

    (before, after, is_inside) = lane_extent(origin, strides[k], ends[k], side, first, last)
    (low[k], high[k]) = (before, after)
    inside = with_lane(inside, k, is_inside)
  }

  (low, high, inside)
}

inline fn with_lane(mask: u16, k: masks.Lane16, is_set: Bool) -> u16 {
  claim every j in 0..lanes {
    has_bit(result, j) == (has_bit(mask, j) or j == k and is_set)
  }

  mask | if is_set { u16(1) << k } else { 0 }
}

spec fn is_extent(
  low: Int,
  high: Int,
  is_inside: Bool,
  origin: Int,
  stride: Int,
  end: Int,
  side: Int,
  first: Int,
  last: Int,
) -> Bool {
  opaque
  low <= high < side
    and steps_per_cell * (high - low - 1) < last - first + steps_per_cell
    and every step in first..min(last + 1, end) {
      spans(low, high, is_inside, origin + stride * step, side)
    }
}

inline fn lane_extent(
  origin: Coordinate,
  stride: Stride32,
  end: End,
  side: Side,
  first: Step,
  last: Step,
) -> (Index32, Index32, Bool) {
  proved require first <= last
  claim is_extent(result.0, result.1, result.2, origin, stride, end, side, first, last)

  (from, to) = (Int(min(i32(first), end - 1)), Int(min(i32(last), end - 1)))
  near = i32((origin + one_cell / 2 + Int(stride) * from) >> cell_bits)
  far = i32((origin + one_cell / 2 + Int(stride) * to) >> cell_bits)

  (
    (min(near, far) - 1).clamp(0, i32(side - 1)),
    max(near, far).clamp(0, i32(side - 1)),
    min(min(near, far) - 1, i32(side - 1) - max(near, far)) >= 0,
  )
}

pub spec fn Area.is_under(self, k: masks.Lane16, terrain: Terrain, ceiling: Int) -> Bool {
  every column in Int(@west[k])..=Int(@east[k]) {
    every row in Int(@north[k])..=Int(@south[k]) { terrain.at(column, row) <= ceiling }
  }
}

pub spec fn Area.is_over(self, k: masks.Lane16, terrain: Terrain, floor: Int) -> Bool {
  every column in Int(@west[k])..=Int(@east[k]) {
    every row in Int(@north[k])..=Int(@south[k]) { terrain.at(column, row) >= floor }
  }
}

pub inline fn Area.ceilings(self, peaks: Peaks, level: Level) -> Heights {
  proved require @fits(peaks.terrain, block_size(level))
  claim every k in 0..lanes { @is_under(k, peaks.terrain, result[k]) }

  @corners(peaks.blocks(level), size_bits(level), (a, b) => max(a, b))
}

pub inline fn Area.floors(self, terrain: Terrain) -> Heights {
  proved require @fits(terrain, block_side)
  claim every k in 0..lanes { @is_over(k, terrain, result[k]) }

  @corners(terrain.floors, block_bits, (a, b) => min(a, b))
}

// Combines the blocks at each area's corners, which are all that it touches.
inline fn Area.corners(
  self,
  blocks: Blocks,
  bits: Int,
  pick: fn(Height, Height) -> Height,
) -> Heights {
  require 0 <= bits < 16
  claim every k in 0..lanes {
    (west, east, north, south) =
      (@west[k] >> bits, @east[k] >> bits, @north[k] >> bits, @south[k] >> bits)
    result[k] == pick(
      pick(i32(blocks.at(west, north)), i32(blocks.at(east, north))),
      pick(i32(blocks.at(west, south)), i32(blocks.at(east, south))),
    )
  }

  var found: Heights = [0; lanes]
  for k in 0..lanes {
    (west, east) = (@west[k] >> bits, @east[k] >> bits)
    north = (@north[k] >> bits) * i32(blocks.columns)
    south = (@south[k] >> bits) * i32(blocks.columns)
    found[k] = pick(
      pick(blocks.heights[north + west], blocks.heights[north + east]),
      pick(blocks.heights[south + west], blocks.heights[south + east]),
    )
  }

  found
}

// Returns the lanes in which a hole, or ground as high as the ceiling, could stop the top row's
// line. This is Sight.floor in floats, less a centimeter, which is far more than their rounding.
pub inline fn may_meet(
  camera: Camera,
  tops: [Top; lanes],
  ceilings: Heights,
  first: Step,
  last: Step,
) -> u16 {
  claim every k in 0..lanes {
    has_bit(result, k)
      or ceilings[k] != hole and stays_above(camera, tops[k], ceilings[k], first, last)
  }

  either(
    masks.bitmask_x16(k => ceilings[k] == hole),
    masks.bitmask_x16(k => may_reach(camera, tops[k], ceilings[k], first, last)),
  )
}

pub spec fn stays_above(camera: Camera, row: Int, height: Int, first: Int, last: Int) -> Bool {
  opaque
  every step in first..=last { height * centimeter < camera.altitude(row, step) }
}

inline fn may_reach(camera: Camera, row: Top, ceiling: Height, first: Step, last: Step) -> Bool {
  claim result or stays_above(camera, row, ceiling, first, last)

  base = camera.station.eye + camera.station.bend * (first * first)
  level = F64(base - centimeter) / F64(centimeter)
  pitch = F64(camera.half_pitch) / F64(centimeter)
  (near, far) = (pitch * F64(first), pitch * F64(last))
  halves = 2 * (row - i32(camera.rows_down)) + 1
  reaches = F64(ceiling) >= level + F64(halves) * if F64(halves) < 0.0 { far } else { near }
  prove reaches or halves >= 0 or ceiling * centimeter < base + halves * camera.half_pitch * last

  reaches
}

// This is why steps can be skipped: blending never lifts the ground above its cells.
pub proof fn low_ground_is_cleared(
  area: Area,
  k: masks.Lane16,
  track: Track,
  ceiling: Int,
  row: Int,
  step: Int,
) {
  require track.is_on_map(step), area.holds(k, track, step)
  require ceiling < hole, area.is_under(k, track.terrain, ceiling)
  require ceiling * centimeter < track.camera.altitude(row, step)
  claim track.clears(row, step)
}
