// Lemmas that the floats find the exact rows, and the counts the exact steps.
part of tops

// Whether ground at this altitude stops the lines of reach rows above level, and no more.
spec fn is_reach(camera: Camera, step: Int, ground: Int, reach: Int) -> Bool {
  (reach == -max_rows_each_way or ground >= camera.altitude(camera.rows_down + reach - 1, step))
    and (reach == max_rows_each_way or ground < camera.altitude(camera.rows_down + reach, step))
}

proof fn rows_are_exact(
  camera: Camera,
  step: i32,
  floor: Height,
  northern: i32,
  southward: i32,
  weight: Weight,
  reach: Reach,
) {
  require 1 <= step <= 1 << 19, camera.station.bend * (step * step) <= max_drop
  require reach == rows_above_level(
    northern,
    southward,
    weight,
    base_of(floor),
    level_at(camera, step),
    scale_at(camera, step),
  )
  claim is_reach(
    camera,
    step,
    floor * centimeter + northern * full_weight + southward * weight,
    reach,
  )

  line: Int = camera.station.eye + camera.station.bend * step * step
  level_is_close(camera, step, camera.station.bend * step * step)
  rise_is_close(floor, northern, southward, weight, level_at(camera, step), line)
  quotient_is_exact(
    floor * centimeter + northern * full_weight + southward * weight - line,
    rise(northern, southward, weight, base_of(floor), level_at(camera, step)),
    camera.half_pitch,
    step,
    reach,
  )
}

proof fn level_is_close(camera: Camera, step: i32, drop: Int) {
  require 1 <= step <= 1 << 19, drop == camera.station.bend * step * step, 0 <= drop <= max_drop
  claim (level_at(camera, step) - F64(camera.station.eye + drop) + 0.5).abs() <= 0.1
}

proof fn rise_is_close(
  floor: Height,
  northern: i32,
  southward: i32,
  weight: Weight,
  level: F64,
  line: Int,
) {
  require line.abs() <= 5 << 44, (level - F64(line) + 0.5).abs() <= 0.1
  claim (
    rise(northern, southward, weight, base_of(floor), level)
      - F64(floor * centimeter + northern * full_weight + southward * weight - line)
      - 0.5
  ).abs() <= 0.2
}

proof fn quotient_is_exact(exact: Int, near: F64, pitch: Int, step: i32, reach: Reach) {
  require exact.abs() <= 1 << 47, (near - F64(exact) - 0.5).abs() <= 0.2
  require 1 <= pitch <= 1 << 32, 1 <= step <= 1 << 19

  halves = (near * (1.0 / (F64(pitch) * F64(step)))).to_int_clamped(
    -2 * max_rows_each_way,
    2 * max_rows_each_way,
  )

  require reach == (halves + 1 + (halves >> 31)) >> 1

  claim reach == -max_rows_each_way or exact >= (2 * reach - 1) * pitch * step
  claim reach == max_rows_each_way or exact < (2 * reach + 1) * pitch * step

  quotient = near * (1.0 / (F64(pitch) * F64(step)))
  prove reach == -max_rows_each_way or quotient >= F64(2 * reach - 1)
  prove reach == max_rows_each_way or quotient <= F64(2 * reach + 1)
}

proof fn top_rises(
  track: Track,
  start: Int,
  top: Int,
  first: Int,
  step: Int,
  ground: Int,
  reach: Reach,
) {
  require 0 <= start, 1 <= first <= step, track.is_top(start, top, first, step)
  require is_ground(track, step, ground), is_reach(track.camera, step, ground, reach)
  claim track.is_top(
    start,
    max(top, min(reach + track.camera.rows_down, track.camera.rows())),
    first,
    step + 1,
  )

  prove every row in 0..track.camera.rows() {
    track.clears(row, step) == (row >= reach + track.camera.rows_down)
  }
}

// Tops only rise, so the count of those that aren't past a row leads to the step that stops it.
proof fn count_finds_stop(
  history: History,
  k: masks.Lane16,
  track: Track,
  start: Int,
  first: Int,
  row: Int,
  steps: Int,
) {
  require is_history(history, k, track, start, first),
    start <= row < track.camera.rows(),
    0 <= steps <= leg_length
  claim track.clears_all(row, first, first + count_below(history, k, row, steps))
  claim count_below(history, k, row, steps) == steps
    or not track.clears(row, first + count_below(history, k, row, steps))

  if steps > 0 {
    count_finds_stop(history, k, track, start, first, row, steps - 1)
    prove (history[(steps - 1) * lanes + k] <= row) == track.clears_all(row, first, first + steps)
  }
}
