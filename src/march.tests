import math { pi }
import random
import ./landscapes { random_point, random_terrain, terrain_of }
import ./terrain { Point, one_cell }

// Looks east along one row of cells, from the center of the first. Each line of sight is level.
fn look_east(heights: [Int], eyes: [Int]) -> Column {
  terrain = terrain_of(heights.size, 1, (column, _) => heights[column])
  ray = Ray.toward(Point { x: one_cell / 2, y: one_cell / 2 }, pi / 2.0)
  march(Peaks(terrain), ray, eyes.map(eye => Sight { eye: eye * centimeter, slope: 0, bend: 0 }))
}

test "a ridge hides lower ground behind it, but not higher" {
  // The ridges are at steps 8, 16 and 24.
  column = look_east([0, 0, 40, 0, 30, 0, 80], [10, 20, 30, 40, 50, 60, 70, 80, 90])
  expect column.steps == [5, 6, 7, 8, 23, 23, 24, 24] and not column.ends_at_hole
}

test "the view ends at a hole" {
  column = look_east([0, 40, 0, hole, 0, 900], [20, 40, 60])
  expect column.steps == [2, 4] and column.ends_at_hole
}

// Follows one pixel's line of sight from the lookout, one step at a time.
fn plain_pixel(terrain: Terrain, ray: Ray, sight: Sight) -> Int? {
  var step = 1
  loop {
    (x, y) = (ray.origin.x + ray.x * step, ray.origin.y + ray.y * step)
    if not (0 <= x < terrain.columns * one_cell and 0 <= y < terrain.rows * one_cell) {
      return none
    }

    ground = try terrain.ground(Point { x, y })
    if ground - sight.bend * step * step >= sight.eye + sight.slope * step { return step }
    step += 1
  }
}

test "each pixel shows the nearest ground on its own line of sight" (seed: u64) {
  var rng = random.new(seed)
  terrain = random_terrain(edit rng, 90)
  peaks = Peaks(terrain)
  for _ in 0..8 {
    ray = Ray.toward(random_point(edit rng, terrain), F64(rng.below(48)) * pi / 24.0)
    (eye, bend) = (rng.below(8000) * centimeter, rng.below(2) * rng.below(1 << 23))
    sights = List.filled_by(24, row => Sight { eye, slope: (row - 16) * 9 * centimeter, bend })
    column = march(peaks, ray, sights)
    for row, sight in sights {
      expect column.steps.get(row).map(step => Int(step)) == plain_pixel(terrain, ray, sight)
    }
  }
}

// A long flat run takes the march up to its largest blocks. Wherever the spike or the hole is among
// them, and whichever way the ray comes, it has to be found.
test "a lone cell is never skipped" {
  (length, lone) = (1100, each(500, hole))
  (is_north_south, is_backward) = (each(false, true), each(false, true))
  (columns, rows) = if is_north_south { (1, length) } else { (length, 1) }
  start = if is_backward { length * one_cell - 1 } else { 0 }
  stride = (if is_backward { -1 } else { 1 }) * one_cell / 4
  ray = if is_north_south {
    Ray { origin: Point { x: 0, y: start }, x: 0, y: stride }
  } else {
    Ray { origin: Point { x: start, y: 0 }, x: stride, y: 0 }
  }

  // The line is so low that it meets the very foot of the spike.
  sight = Sight { eye: 1, slope: 0, bend: 0 }
  for at in 0..length {
    if at % 64 is 2..=61 and at % 13 != 0 { continue }
    peaks =
      Peaks(terrain_of(columns, rows, (column, row) => if column + row == at { lone } else { 0 }))
    found = first_stop_step(peaks, ray, sight, 1, 4 * length)
    expect found is not none and found == plain_stop_step(peaks, ray, sight, 1, 4 * length)
  }
}
