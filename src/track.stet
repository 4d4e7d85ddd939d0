// Terms for the proofs about sweep.stet. They say what march.stet's do, but name a line of sight by
// its row in the picture.
import ./camera { Camera }
import ./ray { Ray }
import ./terrain { Terrain }

// One column of the picture, and the ground that it crosses.
pub spec data Track { terrain: Terrain, camera: Camera, ray: Ray }

pub spec fn Track.x(self, step: Int) -> Int { @ray.origin.x + @ray.x * step }
pub spec fn Track.y(self, step: Int) -> Int { @ray.origin.y + @ray.y * step }
pub spec fn Track.ground(self, step: Int) -> Int? { @terrain.surface(@x(step), @y(step)) }

pub spec fn Track.is_on_map(self, step: Int) -> Bool { @terrain.covers(@x(step), @y(step)) }

// Whether a row's line of sight passes over known ground at this step.
pub spec fn Track.clears(self, row: Int, step: Int) -> Bool {
  opaque
  @ground(step) is some(ground) and ground < @camera.altitude(row, step)
}

pub spec fn Track.clears_all(self, row: Int, first: Int, end: Int) -> Bool {
  opaque
  every step in first..end { @clears(row, step) }
}
