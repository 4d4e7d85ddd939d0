import random
import ./landscapes {
  Look, ModelLine, blend_slack, camera_of, model_drop, model_ground, placement_of, random_terrain,
  terrain_of,
}
import ./locating { Frame }
import ./terrain { max_height }
import ./view { PixelColumn }

// A lookout somewhere on generated terrain. Its eye is in meters above the ground.
data Scene { peaks: Peaks, placement: Placement, position: Position, eye: F64 }

// Returns none if the lookout is beside a hole.
fn random_scene(edit rng: random.Rng) -> Scene? {
  terrain = random_terrain(edit rng, 40)
  placement = placement_of(terrain, [0.1, 3.0, 30.0, 300.0, 1000.0][rng.below(5)])
  east = 1000.0 + rng.float() * F64(terrain.columns) * placement.cell_size
  north = 2000.0 + rng.float() * F64(terrain.rows) * placement.cell_size
  _ = try model_ground(terrain, placement, east, north)
  eye = [0.0, 2.0, 15.0, 200.0][rng.below(4)]
  Scene { peaks: Peaks(terrain), placement, position: Position { east, north }, eye }
}

fn Scene.search(self, sighting: Sighting) -> Search {
  Search(@peaks, @placement, Station(@peaks.terrain, @placement, @position, @eye), sighting)
}

fn Scene.footing(self) -> F64 {
  model_ground(@peaks.terrain, @placement, @position.east, @position.north)
    else panic("the lookout is on known ground")
}

// The degrees from the eye to the ground at each known step from the first, worked out in floats.
// The ground is raised by lift meters.
fn Scene.model_angles(self, bearing: F64, lift: F64) -> List<F64> {
  (sin, cos) = (bearing.to_radians().sin(), bearing.to_radians().cos())
  footing = @footing()
  var angles = List<F64>()
  loop {
    distance = F64(angles.size + 1) * @placement.cell_size / 4.0
    (east, north) = (@position.east + distance * sin, @position.north + distance * cos)
    ground = model_ground(@peaks.terrain, @placement, east, north) else return angles
    angles.push(
      (ground + lift - model_drop(distance) - footing - @eye).atan2(distance).to_degrees()
    )
  }
}

// The passage of a sighting's low line from one step to another, over all of the ground between.
fn Scene.model_passage(self, sighting: Sighting, first: Int, last: Int) -> (F64, F64) {
  line = ModelLine {
    from: @position,
    east: sighting.bearing.to_radians().sin(),
    north: sighting.bearing.to_radians().cos(),
    eye: @footing() + @eye,
    rise: (sighting.angle - sighting.error).to_radians().tan(),
  }

  step_meters = @placement.cell_size / 4.0
  line.passage(@peaks.terrain, @placement, F64(first) * step_meters, F64(last) * step_meters)
}

test "the stretch agrees with geometry that's done in floats" (seed: u64) {
  var rng = random.new(seed)
  scene = random_scene(edit rng) else return
  for _ in 0..20 {
    angle = (2.0 * rng.float() - 1.0) * [1.0, 10.0, 45.0][rng.below(3)]
    sighting = Sighting { bearing: 360.0 * rng.float(), angle, error: 5.0 * rng.float().powi(3) }
    Stretch { nearest, farthest } = scene.search(sighting).stretch
    sunk = scene.model_angles(sighting.bearing, -blend_slack)
    raised = scene.model_angles(sighting.bearing, blend_slack)
    high = angle + sighting.error
    if farthest.beyond is none {
      expect raised[farthest.step - 1] >= high
        and sunk[..farthest.step - 1].all(seen => seen < high)
    } else {
      expect farthest.step == sunk.size and sunk.all(seen => seen < high)
    }

    // Nothing stops the low line as far as nearest, and something does by the next known step.
    (worst, unknown) = scene.model_passage(sighting, 0, nearest.step)
    expect worst < blend_slack and unknown < 2.0 * scene.placement.cell_size / 4096.0
    if nearest.beyond is none {
      (next_worst, next_unknown) = scene.model_passage(sighting, nearest.step, nearest.step + 1)
      expect nearest.step < sunk.size and (next_worst > -blend_slack or next_unknown > 0.0)
    } else {
      expect nearest.step == sunk.size
    }
  }
}

fn as_printed(degrees: F64) -> F64 {
  to_decimal(degrees, 2).to_float() else panic("it's a number")
}

// The sighting that locate prints for a pixel, with the default error.
fn sighting_at(frame: Frame, x: Size, y: Size) -> Sighting {
  angle = frame.angle(y) else panic("a new picture has angles")
  Sighting { bearing: as_printed(360.0 * F64(x) / 3600.0), angle: as_printed(angle), error: 0.2 }
}

// With the claim of Stretch.new, this puts each pixel's ground in the stretch for its sighting.
test "at the default width, a pixel's sighting has its ray, and a line on each side of its own" {
  terrain = terrain_of(1, 1, (_, _) => 0)
  placement = placement_of(terrain, each(0.1, 0.37, 30.0, 1000.0))
  position = Position { east: 1000.05, north: 2000.05 }
  look = Look { eye: 15.0, width: 3600, up: 45.0, down: 45.0 }
  camera = camera_of(terrain, placement, position, look)
  scene = Scene { peaks: Peaks(terrain), placement, position, eye: 15.0 }
  station = camera.station
  frame = Frame {
    placement,
    width: 3600,
    height: camera.rows(),
    top: 0,
    rows_up: u32(camera.rows_up),
  }

  for x in 0..3600 {
    expect scene.search(sighting_at(frame, x, 0)).ray
      == Ray.of_column(camera.station.origin, x, 3600)
  }

  for y in 0..camera.rows() {
    (pixel, sighting) = (camera.sight(camera.rows() - 1 - y), sighting_at(frame, 0, y))
    (low, high) = (station.sight(sighting.angle - 0.2), station.sight(sighting.angle + 0.2))
    expect low.slope < pixel.slope < high.slope
    expect (low.eye, low.bend) == (pixel.eye, pixel.bend)
  }
}

// The degrees on the line of locate's answer that has this name.
fn degrees_in(answer: Str, name: Str) -> F64? {
  line = try answer.lines().first_where(line => line.starts_with(name))
  line.trim_prefix(name).trim_suffix("degrees").trim().to_float()
}

// Smoke can first show anywhere in a pixel. With the claim of Stretch.new, this keeps its fire in.
test "at any width, what locate prints gives a line below all of a pixel, and one above it" (
  seed: u64,
) {
  var rng = random.new(seed)
  width = 360 + rng.below(1 + [0, 1440, 4000, 35_640][rng.below(4)])
  terrain = terrain_of(1, 1, (_, _) => 0)
  placement = placement_of(terrain, [0.1, 0.37, 30.0, 1000.0][rng.below(4)])
  position = Position { east: 1000.05, north: 2000.05 }
  camera = camera_of(terrain, placement, position, Look { eye: 15.0, width, up: 45.0, down: 45.0 })
  station = camera.station
  frame = Frame { placement, width, height: camera.rows(), top: 0, rows_up: u32(camera.rows_up) }

  // The lower half of the column is ground, and the rest is sky.
  ray = Ray.of_column(camera.station.origin, 0, width)
  column = PixelColumn { ray, steps: List.filled(camera.rows_down, u32(1)) }
  for y in 0..camera.rows() by 1 + width / 3600 {
    answer = frame.describe(column, 0, y) else panic("the pixel is in the view")
    angle = degrees_in(answer, "angle") else panic("a new picture has angles")
    error = degrees_in(answer, "error") else 0.2
    middle = camera.sight(camera.rows() - 1 - y).slope
    expect station.sight(angle - error).slope < middle - camera.half_pitch
    expect station.sight(angle + error).slope > middle + camera.half_pitch
  }
}

test "the longest bearings, at the limits of height, cell size and angle" {
  terrain = terrain_of(32_768, 1, (_, _) => -max_height)
  placement = placement_of(terrain, each(0.1, 1000.0))
  position = Position { east: 1000.0, north: 2000.05 }
  scene = Scene { peaks: Peaks(terrain), placement, position, eye: each(0.0, 12_000.0) }
  expect scene.search(Sighting { bearing: 90.0, angle: 45.0, error: 5.0 }).stretch.farthest
    == Bound { step: 4 * 32_768 - 1, beyond: :map }

  steep = scene.search(Sighting { bearing: 90.0, angle: -45.0, error: 5.0 }).stretch
  expect steep.farthest.step > 0 and (steep.nearest.step > 0) == (scene.eye > 0.0)
}
