// Marches outward along a ray, to find where lines of sight meet the ground.
import ./peaks { Level, Peaks, block_size, level_count }
import ./ray { Ray, Sight, Step, are_rising, max_steps, steps_per_cell }
import ./terrain { Terrain, centimeter, hole, neighbors }

// Whether the line of sight passes over known ground at this step, without touching it.
pub spec fn passes_step(terrain: Terrain, ray: Ray, sight: Sight, step: Int) -> Bool {
  (x, y) = (ray.origin.x + ray.x * step, ray.origin.y + ray.y * step)
  terrain.surface(x, y) is some(ground)
    and ground < sight.eye + sight.slope * step + sight.bend * (step * step)
}

// Returns the first step from start, and before end, at which the line of sight is stopped.
//
// It skips steps whose blocks are all below the line. After a skip it tries a longer one, and after
// a miss a shorter one, until it's down to single steps.
pub fn first_stop_step(peaks: Peaks, ray: Ray, sight: Sight, start: Step, end: Step) -> Step? {
  // The answer is what trying every step would give, so skipping changes nothing.
  claim every step in start..(result else end) { passes_step(peaks.terrain, ray, sight, step) }
  claim if result is some(stop) {
    start <= stop < end and not passes_step(peaks.terrain, ray, sight, stop)
  }

  var step = start, level: Level = 0
  while step < end {
    invariant start <= step
      and every done in start..step { passes_step(peaks.terrain, ray, sight, done) }

    skip_end = min(step + steps_per_cell * (block_size(level) - 1), end)
    if is_clear(peaks, level, ray, sight, step, skip_end - 1) {
      step = skip_end
      level = min(level + 1, level_count - 1)
    } else if level > 0 {
      level -= 1
    } else {
      if plain_stop_step(peaks, ray, sight, step, skip_end) is some(stop) { return stop }
      step = skip_end
    }
  }

  none
}

// Whether the blocks under the steps from first to last show that none of them can stop the line.
inline fn is_clear(
  peaks: Peaks,
  level: Level,
  ray: Ray,
  sight: Sight,
  first: Step,
  last: Step,
) -> Bool {
  claim if result {
    every step in first..=last { passes_step(peaks.terrain, ray, sight, step) }
  }

  (near, far) = (ray.point(first), ray.point(last))
  (west, _) = neighbors(min(near.x, far.x), peaks.terrain.columns)
  (_, east) = neighbors(max(near.x, far.x), peaks.terrain.columns)
  (north, _) = neighbors(min(near.y, far.y), peaks.terrain.rows)
  (_, south) = neighbors(max(near.y, far.y), peaks.terrain.rows)
  ceiling = peaks.ceiling(level, west, east, north, south)

  // Blending never lifts the ground above its cells.
  prove every step in first..=last {
    if ceiling != hole {
      peaks.terrain.surface(ray.origin.x + ray.x * step, ray.origin.y + ray.y * step)
          is some(ground)
        and ground <= ceiling * centimeter
    }
  } by {
    // Each step is between the two ends.
    prove min(near.x, far.x) <= ray.origin.x + ray.x * step <= max(near.x, far.x)
    prove min(near.y, far.y) <= ray.origin.y + ray.y * step <= max(near.y, far.y)
  }

  ceiling != hole and Int(ceiling) * centimeter < sight.floor(first, last)
}

inline fn plain_stop_step(peaks: Peaks, ray: Ray, sight: Sight, start: Step, end: Step) -> Step? {
  claim every step in start..(result else end) { passes_step(peaks.terrain, ray, sight, step) }
  claim if result is some(stop) {
    start <= stop < end and not passes_step(peaks.terrain, ray, sight, stop)
  }

  for step in start..end {
    if stops(peaks.terrain, ray, sight, step) { return step }
  }

  none
}

// Ground that reaches a line of sight stops it. So does a hole, since anything could be there.
inline fn stops(terrain: Terrain, ray: Ray, sight: Sight, step: Step) -> Bool {
  claim result == not passes_step(terrain, ray, sight, step)

  ground = terrain.ground(ray.point(step)) else return true
  ground >= sight.altitude(step)
}

// What one column of pixels shows. steps has the step of each ground pixel, from the bottom of the
// picture up, and the pixels above those are sky.
pub data Column { ray: Ray, steps: List<u32>, ends_at_hole: Bool }

// Whether this step is the first at which the line of sight meets the ground.
pub spec fn meets(terrain: Terrain, ray: Ray, sight: Sight, step: Int) -> Bool {
  1 <= step < max_steps
    and terrain.surface(ray.origin.x + ray.x * step, ray.origin.y + ray.y * step) is not none
    and not passes_step(terrain, ray, sight, step)
    and every nearer in 1..step { passes_step(terrain, ray, sight, nearer) }
}

// Whether each ground pixel has the step where its own line of sight meets the ground, and no sky
// pixel's line does.
pub spec fn is_true_column(column: Column, terrain: Terrain, sights: [Sight]) -> Bool {
  column.steps.size <= sights.size
    and every row in 0..column.steps.size {
      meets(terrain, column.ray, sights[row], column.steps[row])
    }
    and every row in column.steps.size..sights.size {
      every step in 1..max_steps { not meets(terrain, column.ray, sights[row], step) }
    }
}

proof fn higher_lines_pass_too(terrain: Terrain, ray: Ray, sights: [Sight], row: Int, end: Int) {
  require are_rising(sights), 0 <= row < sights.size
  require every step in 1..end { passes_step(terrain, ray, sights[row], step) }
  claim every higher in row..sights.size {
    every step in 1..end { passes_step(terrain, ray, sights[higher], step) }
  }
}

// sights has each pixel's line of sight, from the bottom up. Each line is above the one before, so
// it clears all that that one cleared, and the march never has to go back. A step is therefore
// given only the pixels that it rises into above everything nearer, and each pixel is written once.
pub fn march(peaks: Peaks, ray: Ray, sights: [Sight]) -> Column {
  require peaks.terrain.has(ray.origin)
  proved require are_rising(sights)
  claim result.ray == ray and is_true_column(result, peaks.terrain, sights)

  terrain = peaks.terrain
  end = ray.exit(terrain.columns, terrain.rows)
  var steps = List<u32>(), step: Step = 1
  for row, sight in sights {
    invariant steps.size == row and step >= 1
    invariant every lower in 0..row { meets(terrain, ray, sights[lower], steps[lower]) }
    invariant every higher in row..sights.size {
      every nearer in 1..step { passes_step(terrain, ray, sights[higher], nearer) }
    }

    stop = first_stop_step(peaks, ray, sight, step, end)
    proof higher_lines_pass_too(terrain, ray, sights, row, stop else end)
    step = stop else break
    if terrain.ground(ray.point(step)) is none { return Column { ray, steps, ends_at_hole: true } }
    steps.push(u32(step))
  }

  Column { ray, steps, ends_at_hole: false }
}
