import math { tau }
import random
import ./landscapes { random_point, random_terrain }

// Tries every tick.
fn plain_stop_tick(terrain: Terrain, ray: Ray, sight: Sight, last: Tick) -> Int? {
  for tick in 0..=last {
    ground = terrain.ground(point_at(ray, tick)) else return tick
    steps = F64(tick) / F64(ticks_per_step)
    if F64(ground - sight.eye) >= (F64(sight.slope) + F64(sight.bend) * steps) * steps {
      return tick
    }
  }

  none
}

test "skipping finds the tick that trying each one does" (seed: u64) {
  var rng = random.new(seed)
  terrain = random_terrain(edit rng, 20)
  ray = Ray.toward(random_point(edit rng, terrain), F64(rng.below(48)) * tau / 48.0)
  footing = terrain.ground(ray.origin) else return
  sight = Sight {
    eye: footing + (1 + rng.below(300)) * centimeter,
    slope: (rng.below(60) - 30) * centimeter,
    bend: rng.below(1 << 23),
  }

  last = (ray.exit(terrain.columns, terrain.rows) - 1) * ticks_per_step
  expect first_stop_tick(Peaks(terrain), ray, sight, 0, last).map(tick => Int(tick))
    == plain_stop_tick(terrain, ray, sight, last)
}
