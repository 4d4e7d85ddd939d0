// Lemmas that the samples follow each ray, and blend to its ground.
part of samples

proof fn carries_keep_course(
  before: Course,
  strides: Course,
  after: Course,
  k: masks.Lane16,
  track: Track,
  step: Int,
) {
  require before.is_on(k, track, step)
  require strides.is_at(k, track.ray.x, track.ray.y, track.terrain.columns)
  require after.has_advanced(before, strides, k, 2 * track.terrain.columns)
  claim after.is_on(k, track, step + 1)

  (x, y) = (track.x(step) - one_cell / 2, track.y(step) - one_cell / 2)
  prove track.x(step + 1) - one_cell / 2 == x + track.ray.x
  prove track.y(step + 1) - one_cell / 2 == y + track.ray.y
  prove (x + track.ray.x) >> cell_bits
    == (x >> cell_bits) + (track.ray.x >> cell_bits) + Int(after.x[k] < strides.x[k])
  prove (y + track.ray.y) >> cell_bits
    == (y >> cell_bits) + (track.ray.y >> cell_bits) + Int(after.y[k] < strides.y[k])
}

// Whether blend is what blend_pair makes of the two cells at this offset.
spec fn is_blend(blend: Int, lows: [u8], at: Int, floor: Int, toward: Int) -> Bool {
  0 <= at <= lows.size - 4
    and blend == blended(
      above(lows.load_le32(at) % span, floor),
      above(lows.load_le32(at) / span, floor),
      toward,
    )
}

proof fn pair_is_two_cells(
  terrain: Terrain,
  column: Int,
  row: Int,
  floor: Int,
  toward: Int,
  blend: Int,
) {
  require 0 <= column < terrain.columns - 1, 0 <= row < terrain.rows
  require is_near(terrain.at(column, row), floor), is_near(terrain.at(column + 1, row), floor)
  require is_blend(blend, terrain.lows, 2 * (row * terrain.columns + column), floor, toward)
  claim blend
    == blended(terrain.at(column, row), terrain.at(column + 1, row), toward) - floor * full_weight

  pair = terrain.lows.load_le32(2 * (row * terrain.columns + column))
  prove above(pair % span, floor) == terrain.at(column, row) - floor
  prove above(pair / span, floor) == terrain.at(column + 1, row) - floor
}

proof fn pairs_blend_to_ground(
  course: Course,
  k: masks.Lane16,
  track: Track,
  floor: Int,
  step: Int,
  north: Int,
  south: Int,
) {
  require course.is_on(k, track, step), can_sample(track, floor, step)
  require is_blend(north, track.terrain.lows, course.at[k], floor, weight(course.x[k]))
  require is_blend(
    south,
    track.terrain.lows,
    course.at[k] + 2 * track.terrain.columns,
    floor,
    weight(course.x[k]),
  )
  claim is_ground(track, step, floor * centimeter + blended(north, south, weight(course.y[k])))

  (terrain, x, y) = (track.terrain, track.x(step), track.y(step))
  (column, row) = (next_center(x) - 1, next_center(y) - 1)
  (across, down) = (Int(weight(course.x[k])), Int(weight(course.y[k])))
  prove 0 <= row * terrain.columns + column < 1 << 30
  prove course.at[k] == 2 * (row * terrain.columns + column)
  pair_is_two_cells(terrain, column, row, floor, across, north)
  pair_is_two_cells(terrain, column, row + 1, floor, across, south)
  terrain.blends_inside(x, y, column, row, across, down)
}
