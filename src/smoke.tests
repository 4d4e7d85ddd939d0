import random
import ./camera { Camera, Setup }
import ./landscapes {
  column_of, model_drop, model_ground, placement_of, random_terrain, terrain_of,
}
import ./panorama { Frame }
import ./terrain { Point, Terrain, max_height }

// A lookout somewhere on generated terrain. Its eye is in meters above the ground.
data Scene { peaks: Peaks, placement: Placement, position: Position, eye: F64 }

// Returns none if the lookout is beside a hole.
fn random_scene(edit rng: random.Rng) -> Scene? {
  terrain = random_terrain(edit rng, 40)
  placement = placement_of(terrain, [0.1, 3.0, 30.0, 300.0, 1000.0][rng.below(5)])
  east = 1000.0 + rng.float() * F64(terrain.columns) * placement.cell_size
  north = 2000.0 + rng.float() * F64(terrain.rows) * placement.cell_size
  _ = try model_ground(terrain, placement, east, north)
  eye = [0.0, 2.0, 15.0, 200.0][rng.below(4)]
  Scene { peaks: Peaks(terrain), placement, position: Position { east, north }, eye }
}

fn Scene.search(self, reading: Reading) -> Search {
  Search(@peaks, @placement, Station(@peaks.terrain, @placement, @position, @eye), reading)
}

// The degrees from the eye to the ground at each known step from the first, worked out in floats.
// The ground is raised by lift meters.
fn Scene.model_angles(self, bearing: F64, lift: F64) -> List<F64> {
  (sin, cos) = (bearing.to_radians().sin(), bearing.to_radians().cos())
  footing = model_ground(@peaks.terrain, @placement, @position.east, @position.north)
    else panic("the lookout is on known ground")
  var angles = List<F64>()
  loop {
    distance = F64(angles.size + 1) * @placement.cell_size / 4.0
    (east, north) = (@position.east + distance * sin, @position.north + distance * cos)
    ground = model_ground(@peaks.terrain, @placement, east, north) else return angles
    angles.push(
      (ground + lift - model_drop(distance) - footing - @eye).atan2(distance).to_degrees()
    )
  }
}

// Blending rounds a position to 1/4096 of a cell each way, and cells differ by up to 260 m. That
// can move the ground, and the eye, by 0.13 m each.
const slack = 0.26

test "the stretch agrees with geometry that's done in floats" (seed: u64) {
  var rng = random.new(seed)
  scene = random_scene(edit rng) else return
  for _ in 0..20 {
    angle = (2.0 * rng.float() - 1.0) * [1.0, 10.0, 45.0][rng.below(3)]
    reading = Reading { bearing: 360.0 * rng.float(), angle, error: 5.0 * rng.float().powi(3) }
    stretch = scene.search(reading).stretch
    sunk = scene.model_angles(reading.bearing, -slack)
    raised = scene.model_angles(reading.bearing, slack)
    for (bound, line) in [
      (stretch.nearest, angle - reading.error),
      (stretch.farthest, angle + reading.error),
    ] {
      if bound.beyond is none {
        expect raised[bound.step - 1] >= line and sunk[..bound.step - 1].all(seen => seen < line)
      } else {
        expect bound.step == sunk.size and sunk.all(seen => seen < line)
      }
    }
  }
}

fn as_printed(degrees: F64) -> F64 {
  to_decimal(degrees, 2).to_float() else panic("it's a number")
}

// The reading that locate prints for a pixel, with the default error.
fn reading_at(frame: Frame, x: Size, y: Size) -> Reading {
  angle = frame.angle(y) else panic("a new picture has angles")
  Reading { bearing: as_printed(360.0 * F64(x) / 3600.0), angle: as_printed(angle), error: 0.2 }
}

// With the claim of Stretch.new, this puts each pixel's ground in the stretch for its reading.
test "at the default width, a pixel's reading has its ray, and a line on each side of its own" {
  terrain = terrain_of(1, 1, (_, _) => 0)
  placement = placement_of(terrain, each(0.1, 0.37, 30.0, 1000.0))
  position = Position { east: 1000.05, north: 2000.05 }
  camera =
    Camera(terrain, placement, Setup { position, eye: 15.0, width: 3600, up: 45.0, down: 45.0 })
  scene = Scene { peaks: Peaks(terrain), placement, position, eye: 15.0 }
  station = Station(terrain, placement, position, 15.0)
  frame = Frame {
    placement,
    width: 3600,
    height: camera.rows(),
    top: 0,
    rows_up: u32(camera.rows_up),
  }

  for x in 0..3600 {
    expect scene.search(reading_at(frame, x, 0)).ray == Ray.of_column(camera.origin, x, 3600)
  }

  for y in 0..camera.rows() {
    (pixel, reading) = (camera.sight(camera.rows() - 1 - y), reading_at(frame, 0, y))
    (low, high) = (station.sight(reading.angle - 0.2), station.sight(reading.angle + 0.2))
    expect low.slope < pixel.slope < high.slope
    expect (low.eye, low.bend) == (pixel.eye, pixel.bend)
  }
}

test "the longest bearings, at the limits of height, cell size and angle" {
  terrain = terrain_of(32_768, 1, (_, _) => -max_height)
  placement = placement_of(terrain, each(0.1, 1000.0))
  position = Position { east: 1000.0, north: 2000.05 }
  scene = Scene { peaks: Peaks(terrain), placement, position, eye: each(0.0, 12_000.0) }
  expect scene.search(Reading { bearing: 90.0, angle: 45.0, error: 5.0 }).stretch.farthest
    == Bound { step: 4 * 32_768 - 1, beyond: :map }
  expect scene.search(Reading { bearing: 90.0, angle: -45.0, error: 5.0 }).stretch.nearest.step > 0
}
