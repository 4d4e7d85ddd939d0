// Finds the stretch of a bearing that the fire under a smoke can be on.
//
// Rising smoke first shows where it clears its own ground and all that's nearer. So it can't first
// show above a line of sight before that line meets the ground, nor below one after.
import ./march { first_stop_step, meets, passes_step }
import ./peaks { Peaks }
import ./ray { Ray, Sight, Step, max_steps }
import ./terrain { Terrain }
import ./ticks { first_stop_tick, passes_tick, ticks_per_step }

// What ends the known ground.
pub table Edge | text: Str {
  map          | "the map"
  hole         | "cells with no height"
}

// A step beside where a line of sight meets the ground. If it never does, step is the last that's
// known, and beyond says what comes next.
pub data Bound { step: Step, beyond: Edge? }

pub data Stretch { nearest: Bound, farthest: Bound }

// Whether there's known ground at each step up to last.
pub spec fn is_known(terrain: Terrain, ray: Ray, last: Int) -> Bool {
  every step in 1..=last {
    terrain.surface(ray.origin.x + ray.x * step, ray.origin.y + ray.y * step) is not none
  }
}

// Whether it's the first step that reaches the line.
spec fn Bound.is_reaching(self, terrain: Terrain, ray: Ray, sight: Sight) -> Bool {
  edge = @beyond else return meets(terrain, ray, sight, @step)
  (x, y) = (ray.origin.x + ray.x * (@step + 1), ray.origin.y + ray.y * (@step + 1))
  terrain.surface(x, y) is none
    and (edge == :hole) == terrain.covers(x, y)
    and every step in 1..=@step { passes_step(terrain, ray, sight, step) }
}

fn Bound.reaching(peaks: Peaks, ray: Ray, sight: Sight) -> Bound {
  require peaks.terrain.has(ray.origin)
  claim result.is_reaching(peaks.terrain, ray, sight)

  end = ray.exit(peaks.terrain.columns, peaks.terrain.rows)
  if end == max_steps { panic("a ray leaves the map") }
  stop = first_stop_step(peaks, ray, sight, 1, end)
    else return Bound { step: end - 1, beyond: :map }
  if peaks.terrain.ground(ray.point(stop)) is none {
    return Bound { step: stop - 1, beyond: :hole }
  }

  Bound { step: stop, beyond: none }
}

// Whether it's the last step short of where the line is first stopped, between the steps too.
spec fn Bound.is_short_of(self, terrain: Terrain, ray: Ray, sight: Sight) -> Bool {
  tick = @step * ticks_per_step
  is_clear = every nearer in 1..=tick { passes_tick(terrain, ray, sight, nearer) }
  if @beyond is not none { return is_clear and @is_reaching(terrain, ray, sight) }
  is_clear
    and is_known(terrain, ray, @step + 1)
    and any stop in tick + 1..=tick + ticks_per_step { not passes_tick(terrain, ray, sight, stop) }
}

fn Bound.short_of(peaks: Peaks, ray: Ray, sight: Sight) -> Bound {
  require peaks.terrain.has(ray.origin)
  claim result.is_short_of(peaks.terrain, ray, sight)

  // Tick 0 is left out, or an eye that's on the ground would stop every line.
  reaching = Bound.reaching(peaks, ray, sight)
  last = reaching.step * ticks_per_step
  stop = first_stop_tick(peaks, ray, sight, 1, last) else return reaching
  Bound { step: (stop - 1) / ticks_per_step, beyond: none }
}

// Whether smoke that rises from a tick may first show above the low line and below the high one.
// The high line only has to pass the steps, so this takes in more fires than can really be there.
pub spec fn shows_between(terrain: Terrain, ray: Ray, low: Sight, high: Sight, tick: Int) -> Bool {
  (any nearer in 1..=tick { not passes_tick(terrain, ray, low, nearer) })
    and every nearer in 1..=tick / ticks_per_step { passes_step(terrain, ray, high, nearer) }
}

// Only an "or beyond" covers the ticks between the last known step and the next.
pub spec fn Stretch.has(self, tick: Int) -> Bool {
  @nearest.step * ticks_per_step <= tick
    and (tick <= @farthest.step * ticks_per_step
      or @farthest.beyond is not none and tick / ticks_per_step == @farthest.step)
}

// The lowest smoke in sight is somewhere from the low line to the high one.
pub fn Stretch.new(peaks: Peaks, ray: Ray, low: Sight, high: Sight) -> Stretch {
  require peaks.terrain.has(ray.origin)
  claim result.nearest.is_short_of(peaks.terrain, ray, low)
  claim result.farthest.is_reaching(peaks.terrain, ray, high)
  claim is_known(peaks.terrain, ray, result.farthest.step)

  // The fire is never left out, whether it or what hides it is at a step or between two.
  claim every tick: Int {
    if shows_between(peaks.terrain, ray, low, high, tick) { result.has(tick) }
  }

  // Nor is the ground that a pixel shows, if its line of sight is between the two.
  claim every pixel: Sight {
    every step: Int {
      if is_at_most(low, pixel)
          and is_at_most(pixel, high)
          and meets(peaks.terrain, ray, pixel, step) {
        result.has(step * ticks_per_step)
      }
    }
  }

  Stretch { nearest: Bound.short_of(peaks, ray, low), farthest: Bound.reaching(peaks, ray, high) }
}

spec fn is_at_most(lower: Sight, higher: Sight) -> Bool {
  lower.eye == higher.eye and lower.bend == higher.bend and lower.slope <= higher.slope
}
