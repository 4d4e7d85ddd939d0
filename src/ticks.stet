// Follows one line of sight between the march's steps, where a crest can stand higher than the
// ground at either of them. A tick is 1/4096 of a cell, which is as finely as the ground is
// blended.
import ./peaks { Peaks, block_size, level_count }
import ./ray { Ray, Sight, max_steps, steps_per_cell }
import ./terrain {
  Altitude, Point, Terrain, centimeter, full_weight, hole, neighbors, is_one_square,
}

pub const ticks_per_cell = full_weight
pub const ticks_per_step = ticks_per_cell / steps_per_cell

pub type Tick = Int where 0 <= it <= max_steps * ticks_per_step

// Whether the line of sight passes over known ground at this tick, without touching it.
pub spec fn passes_tick(terrain: Terrain, ray: Ray, sight: Sight, tick: Int) -> Bool {
  x = ray.origin.x + (ray.x * tick).floor_div(ticks_per_step)
  y = ray.origin.y + (ray.y * tick).floor_div(ticks_per_step)
  terrain.surface(x, y) is some(ground)
    and (ground - sight.eye) * ticks_per_step * ticks_per_step
      < sight.slope * tick * ticks_per_step + sight.bend * (tick * tick)
}

pub fn point_at(ray: Ray, tick: Tick) -> Point {
  Point {
    x: ray.origin.x + (ray.x * tick).floor_div(ticks_per_step),
    y: ray.origin.y + (ray.y * tick).floor_div(ticks_per_step),
  }
}

// Returns the first tick from first to last at which the line of sight is stopped. It tries a
// skip twice as long after each one that's clear, and half as long after each that may not be.
pub fn first_stop_tick(peaks: Peaks, ray: Ray, sight: Sight, first: Tick, last: Int) -> Tick? {
  require last <= max_steps * ticks_per_step
  claim every tick in first..(result else last + 1) { passes_tick(peaks.terrain, ray, sight, tick) }
  claim if result is some(stop) {
    first <= stop <= last and not passes_tick(peaks.terrain, ray, sight, stop)
  }

  var tick = Int(first), length = ticks_per_cell
  while tick <= last {
    // However the skips are cut, no tick is passed over.
    invariant first <= tick
      and length >= 1
      and every done in first..tick { passes_tick(peaks.terrain, ray, sight, done) }

    length = min(length, last + 1 - tick)
    if is_clear(peaks, ray, sight, tick, tick + length - 1) {
      tick += length
      length *= 2
    } else {
      if length == 1 { return tick }
      length /= 2
    }
  }

  none
}

// Whether all of the ground under these ticks is below the line's lowest. For a single tick, that's
// just whether it passes.
fn is_clear(peaks: Peaks, ray: Ray, sight: Sight, first: Tick, last: Tick) -> Bool {
  proved require first <= last
  claim if result {
    every tick in first..=last { passes_tick(peaks.terrain, ray, sight, tick) }
  }

  claim if first == last { result == passes_tick(peaks.terrain, ray, sight, first) }

  (near, far) = (point_at(ray, first), point_at(ray, last))
  low = Point { x: min(near.x, far.x), y: min(near.y, far.y) }
  high = Point { x: max(near.x, far.x), y: max(near.y, far.y) }
  top = ceiling(peaks, low, high) else return false
  lowest = i128(sight.slope) * (if sight.slope < 0 { last } else { first }) * ticks_per_step
    + i128(sight.bend) * (first * first)

  prove every tick in first..=last {
    lowest <= sight.slope * tick * ticks_per_step + sight.bend * (tick * tick)
  }

  i128(top - sight.eye) * ticks_per_step * ticks_per_step < lowest
}

// Returns an altitude that no ground in a rectangle is above. It's none if there may be a hole, or
// if the rectangle is wider than the largest blocks.
fn ceiling(peaks: Peaks, low: Point, high: Point) -> Altitude? {
  require peaks.terrain.has(high)
  proved require low.x <= high.x and low.y <= high.y
  claim if result is some(top) { peaks.terrain.is_under(top, low, high) }
  claim if low == high { result == peaks.terrain.surface(low.x, low.y) }

  terrain = peaks.terrain
  if is_one_square(low, high) { return terrain.highest(low, high) }

  (west, east) = (neighbors(low.x, terrain.columns).0, neighbors(high.x, terrain.columns).1)
  (north, south) = (neighbors(low.y, terrain.rows).0, neighbors(high.y, terrain.rows).1)
  for level in 0..level_count {
    if max(east - west, south - north) > block_size(level) { continue }
    height = peaks.ceiling(level, west, east, north, south)
    return if height == hole { none } else { Int(height) * centimeter }
  }

  none
}
