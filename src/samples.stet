// The ground at each step of a leg of 16 rays, worked out in 32 bits.
part proofs/samples

import masks
import ./area { Heights, next_center }
import ./camera { Camera }
import ./lanes { Fan, Words, has, lanes }
import ./ray { Step, steps_per_cell }
import ./terrain {
  Height, Side, Terrain, blended, block_side, cell_bits, centimeter, full_weight, hole, one_cell,
  span, weight_bits,
}
import ./track { Track }

// A leg is the steps that are taken at once where nothing can be skipped. It's as long as the
// shortest skip.
pub const leg_length = steps_per_cell * (block_side - 1)

pub type Weight = i32 where 0 <= it < full_weight

// One step of each lane. It has Terrain.ground above the floor, as far as that fits in 32 bits: the
// northern blend, how much higher the southern is, and the southern's weight.
pub data Sample {
  northern: [i32; lanes] = [0; lanes],
  southward: [i32; lanes] = [0; lanes],
  weight: [Weight; lanes] = [0; lanes],
}

pub spec fn Sample.ground(self, k: masks.Lane16, floor: Int) -> Int {
  floor * centimeter + @northern[k] * full_weight + @southward[k] * @weight[k]
}

// There's one for each step of a leg. With that size in the type, the loops over them would be
// unrolled, and outgrow the processor's cache of instructions.
pub type Samples = List<Sample>

// Whether a step is between the centers of four cells that the low 16 bits tell apart.
pub spec fn can_sample(track: Track, floor: Int, step: Int) -> Bool {
  opaque
  (east, south) = (next_center(track.x(step)), next_center(track.y(step)))
  1 <= east < track.terrain.columns
    and 1 <= south < track.terrain.rows
    and is_near(track.terrain.at(east - 1, south - 1), floor)
    and is_near(track.terrain.at(east, south - 1), floor)
    and is_near(track.terrain.at(east - 1, south), floor)
    and is_near(track.terrain.at(east, south), floor)
}

spec fn is_near(height: Int, floor: Int) -> Bool { floor <= height < min(floor + span, hole) }

// Whether the samples have a lane's ground, all along the leg that begins at first.
pub spec fn are_ground(
  samples: Samples,
  k: masks.Lane16,
  track: Track,
  floor: Int,
  first: Int,
) -> Bool {
  samples.size == leg_length
    and every j in 0..leg_length { is_ground(track, first + j, samples[j].ground(k, floor)) }
}

pub spec fn is_ground(track: Track, step: Int, altitude: Int) -> Bool {
  opaque
  track.ground(step) is some(ground) and ground == altitude
}

// Samples the leg that begins at first, for the chosen lanes.
pub inline fn measure(
  edit samples: Samples,
  terrain: Terrain,
  camera: Camera,
  fan: Fan,
  chosen: u16,
  floors: Heights,
  first: Step,
) {
  proved require samples.size == leg_length
  proved require every k in 0..lanes {
    if has_bit(chosen, k) {
      every step in first..first + leg_length {
        can_sample(fan.track(terrain, camera, k), floors[k], step)
      }
    }
  }

  claim every k in 0..lanes {
    if has_bit(chosen, k) {
      are_ground(samples, k, fan.track(terrain, camera, k), floors[k], first)
    }
  }

  row_size = u32(2 * terrain.columns)
  (north_lows, south_lows) = (terrain.lows[..], terrain.lows[row_size..])
  strides = Course.of_strides(terrain, fan, chosen)
  var course = Course.at_step(terrain, camera, fan, chosen, first)
  for j, edit sample in samples {
    invariant every k in 0..lanes {
      if has_bit(chosen, k) { course.is_on(k, fan.track(terrain, camera, k), first + j) }
    }

    invariant every k in 0..lanes {
      every done in 0..j {
        if has_bit(chosen, k) {
          is_ground(fan.track(terrain, camera, k), first + done, samples[done].ground(k, floors[k]))
        }
      }
    }

    for k in 0..lanes {
      invariant every done in 0..k {
        if has_bit(chosen, done) {
          is_ground(fan.track(terrain, camera, done), first + j, sample.ground(done, floors[done]))
        }
      }

      north = blend_pair(north_lows.load_le32(course.at[k]), floors[k], weight(course.x[k]))
      south = blend_pair(south_lows.load_le32(course.at[k]), floors[k], weight(course.x[k]))
      (sample.northern[k], sample.southward[k], sample.weight[k]) =
        (north, south - north, weight(course.y[k]))
      prove if has_bit(chosen, k) {
        is_ground(fan.track(terrain, camera, k), first + j, sample.ground(k, floors[k]))
      } by {
        pairs_blend_to_ground(
          course,
          k,
          fan.track(terrain, camera, k),
          floors[k],
          first + j,
          north,
          south,
        )
      }
    }

    spec before = course
    course.advance(strides, row_size)
    prove every k in 0..lanes {
      if has_bit(chosen, k) {
        course.is_on(k, fan.track(terrain, camera, k), first + j + 1)
      }
    } by {
      carries_keep_course(before, strides, course, k, fan.track(terrain, camera, k), first + j)
    }
  }
}

// Where each lane is among the cells' centers. x and y are fractions of a cell, which wrap around
// as it passes a center. at is the offset in the terrain's lows of the cell to the north-west.
//
// A stride has the same form. One that's negative is a whole cell back and a fraction forward.
data Course { x: Words = [0; lanes], y: Words = [0; lanes], at: Words = [0; lanes] }

spec fn Course.is_at(self, k: masks.Lane16, x: Int, y: Int, columns: Int) -> Bool {
  @x[k] == x.floor_mod(one_cell)
    and @y[k] == y.floor_mod(one_cell)
    and @at[k] == (2 * ((y >> cell_bits) * columns + (x >> cell_bits))).floor_mod(1 << 32)
}

spec fn Course.is_on(self, k: masks.Lane16, track: Track, step: Int) -> Bool {
  opaque
  @is_at(k, track.x(step) - one_cell / 2, track.y(step) - one_cell / 2, track.terrain.columns)
}

inline fn Course.at_step(
  terrain: Terrain,
  camera: Camera,
  fan: Fan,
  chosen: u16,
  step: Step,
) -> Course {
  claim every k in 0..lanes {
    if has_bit(chosen, k) { result.is_on(k, fan.track(terrain, camera, k), step) }
  }

  var course = Course {}
  for k in 0..lanes {
    x = camera.station.origin.x - one_cell / 2 + Int(fan.east[k]) * step
    y = camera.station.origin.y - one_cell / 2 + Int(fan.south[k]) * step
    course.put(k, x, y, terrain.columns)
  }

  course.keep(chosen)
  course
}

inline fn Course.of_strides(terrain: Terrain, fan: Fan, chosen: u16) -> Course {
  claim every k in 0..lanes {
    if has_bit(chosen, k) { result.is_at(k, fan.east[k], fan.south[k], terrain.columns) }
  }

  var strides = Course {}
  for k in 0..lanes { strides.put(k, fan.east[k], fan.south[k], terrain.columns) }

  strides.keep(chosen)
  strides
}

inline fn Course.put(edit self, k: masks.Lane16, x: Int, y: Int, columns: Side) {
  at = 2 * ((y >> cell_bits) * columns + (x >> cell_bits))
  (@x[k], @y[k], @at[k]) = (u32.wrap(x), u32.wrap(y), u32.wrap(at))
}

// A lane that isn't chosen stays on the first cell.
inline fn Course.keep(edit self, chosen: u16) {
  claim every k in 0..lanes {
    if has_bit(chosen, k) {
      @x[k] == (old @x)[k] and @y[k] == (old @y)[k] and @at[k] == (old @at)[k]
    }
  }

  for k in 0..lanes {
    kept = if has(chosen, k) { u32.max_value() } else { 0 }
    @x[k] &= kept
    @y[k] &= kept
    @at[k] &= kept
  }
}

inline fn Course.advance(edit self, strides: Course, row_size: u32) {
  claim every k in 0..lanes { @has_advanced(old self, strides, k, row_size) }

  for k in 0..lanes {
    @x[k] +%= strides.x[k]
    @y[k] +%= strides.y[k]
    @at[k] +%= strides.at[k]
    @at[k] = if @x[k] < strides.x[k] { @at[k] +% 2 } else { @at[k] }
    @at[k] = if @y[k] < strides.y[k] { @at[k] +% row_size } else { @at[k] }
  }
}

spec fn Course.has_advanced(
  self,
  before: Course,
  strides: Course,
  k: masks.Lane16,
  row_size: Int,
) -> Bool {
  carries = (if @x[k] < strides.x[k] { 2 } else { 0 })
    + if @y[k] < strides.y[k] { row_size } else { 0 }
  @x[k] == before.x[k] +% strides.x[k]
    and @y[k] == before.y[k] +% strides.y[k]
    and @at[k] == (before.at[k] + strides.at[k] + carries).floor_mod(1 << 32)
}

inline fn weight(fraction: u32) -> Weight { i32(fraction >> (cell_bits - weight_bits)) }

// Blends two neighboring cells, given the low bits of both.
inline fn blend_pair(lows: u32, floor: Height, toward: Weight) -> i32 {
  claim result == blended(above(lows % span, floor), above(lows / span, floor), toward)

  west = i32((lows -% u32.wrap(floor)) & 0xffff)
  east = i32(((lows >> 16) -% u32.wrap(floor)) & 0xffff)
  (west << weight_bits) + (east - west) * toward
}

spec fn above(low: Int, floor: Int) -> Int { (low - floor).floor_mod(span) }
