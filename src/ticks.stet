// Follows one line of sight between the march's steps, where a crest can stand higher than the
// ground at either of them. A tick is 1/4096 of a cell, which is as finely as the ground is blended.
import ./ray { Ray, Sight, max_steps, steps_per_cell }
import ./terrain { Terrain, full_weight }

pub const ticks_per_cell = full_weight
pub const ticks_per_step = ticks_per_cell / steps_per_cell

pub type Tick = Int where 0 <= it <= max_steps * ticks_per_step

// Whether the line of sight passes over known ground at this tick, without touching it.
pub spec fn passes(terrain: Terrain, ray: Ray, sight: Sight, tick: Int) -> Bool {
  x = ray.origin.x + (ray.x * tick).floor_div(ticks_per_step)
  y = ray.origin.y + (ray.y * tick).floor_div(ticks_per_step)
  terrain.surface(x, y) is some(ground)
    and (ground - sight.eye) * ticks_per_step * ticks_per_step
      < sight.slope * tick * ticks_per_step + sight.bend * (tick * tick)
}
