// Marches outward along a ray, to find where lines of sight meet the ground.
import ./ray { Ray, Sight, Step }
import ./terrain { Terrain }

// Returns the first step from start, and before end, at which the line of sight is stopped.
pub fn first_stop(terrain: Terrain, ray: Ray, sight: Sight, start: Step, end: Step) -> Step? {
  for step in start..end {
    if stops(terrain, ray, sight, step) { return step }
  }

  none
}

// Ground that reaches a line of sight stops it. So does a hole, since anything could be there.
inline fn stops(terrain: Terrain, ray: Ray, sight: Sight, step: Step) -> Bool {
  ground = terrain.ground(ray.point(step)) else return true
  ground >= sight.altitude(step)
}

// What one column of pixels shows. steps has the step of each ground pixel, from the bottom of the
// picture up, and the pixels above those are sky.
pub data Column { ray: Ray, steps: List<u32>, ends_at_hole: Bool }

// sights has each pixel's line of sight, from the bottom up. Each line is above the one before, so
// it clears all that that one cleared, and the march never has to go back. A step is therefore
// given only the pixels that it rises into above everything nearer, and each pixel is written once.
pub fn march(terrain: Terrain, ray: Ray, sights: [Sight]) -> Column {
  end = ray.exit(terrain.columns, terrain.rows)
  var steps = List<u32>(), step: Step = 1
  for sight in sights {
    step = first_stop(terrain, ray, sight, step, end) else break
    if terrain.ground(ray.point(step)) is none { return Column { ray, steps, ends_at_hole: true } }
    steps.push(u32(step))
  }

  Column { ray, steps, ends_at_hole: false }
}
