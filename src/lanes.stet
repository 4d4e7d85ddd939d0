// What the march and the painting share to work on 16 columns at once. Each column is a lane of a
// vector, and a mask has a bit for each lane.
import masks
import ./camera { Camera }
import ./ray { Ray, Stride32 }
import ./terrain { Point, Terrain }
import ./track { Track }

pub const lanes = 16

pub type Words = [u32; lanes]

pub inline fn has(mask: u16, lane: masks.Lane16) -> Bool {
  claim result == has_bit(mask, lane)

  mask & (u16(1) << lane) != 0
}

pub inline fn both(a: u16, b: u16) -> u16 {
  claim every k in 0..lanes { has_bit(result, k) == (has_bit(a, k) and has_bit(b, k)) }

  a & b
}

pub inline fn either(a: u16, b: u16) -> u16 {
  claim every k in 0..lanes { has_bit(result, k) == (has_bit(a, k) or has_bit(b, k)) }

  a | b
}

// The strides of each lane's ray.
pub data Fan { east: [Stride32; lanes] = [0; lanes], south: [Stride32; lanes] = [0; lanes] }

pub inline fn Fan.ray(self, origin: Point, k: masks.Lane16) -> Ray {
  Ray { origin, x: @east[k], y: @south[k] }
}

pub spec fn Fan.track(self, terrain: Terrain, camera: Camera, k: masks.Lane16) -> Track {
  Track { terrain, camera, ray: @ray(camera.station.origin, k) }
}
