// Works out how many rows the ground reaches at each step of a leg, and so which step fills
// each row.
part proofs/tops

import masks
import ./area { Heights, Top }
import ./camera { Camera, max_rows_each_way }
import ./lanes { Fan, has, lanes }
import ./ray { Step, max_steps }
import ./samples { Samples, Weight, are_ground, is_ground, leg_length }
import ./terrain { Height, Terrain, centimeter, full_weight }
import ./track { Track }

// Each lane's lowest empty row after each step.
pub type History = [i16; leg_length * lanes]

// A leg, rounded up to whole vectors, so that a loop over its steps has none left over.
const padded_leg_length = (leg_length + lanes - 1) / lanes * lanes

// Floats are only fine enough until the Earth has dropped this far, which takes some 550 km.
const max_drop = 1 << 45

pub fn is_near_enough(camera: Camera, end: Step) -> Bool {
  camera.station.bend * (end * end) <= max_drop
}

pub spec fn is_history(
  history: History,
  k: masks.Lane16,
  track: Track,
  start: Int,
  first: Int,
) -> Bool {
  every j in 0..leg_length {
    track.is_top(start, history[j * lanes + k], first, first + j + 1)
  }
}

// Returns each lane's lowest empty row after the leg. Only those of the chosen lanes rise.
pub inline fn find_tops(
  edit history: History,
  samples: Samples,
  camera: Camera,
  chosen: u16,
  floors: Heights,
  first: Step,
  start: [Top; lanes],
  terrain: ProofOnly<Terrain>,
  fan: Fan,
) -> [Top; lanes] {
  proved require camera.station.bend * ((first + leg_length) * (first + leg_length)) <= max_drop
    and first >= 1
  proved require samples.size == leg_length
  proved require every k in 0..lanes {
    if has_bit(chosen, k) {
      are_ground(samples, k, fan.track(terrain, camera, k), floors[k], first)
    }
  }

  claim every k in 0..lanes {
    if has_bit(chosen, k) {
      is_history(history, k, fan.track(terrain, camera, k), start[k], first)
        and result[k] == history[(leg_length - 1) * lanes + k]
    } else {
      result[k] == start[k]
    }
  }

  var limits: [Top; lanes] = [0; lanes], bases = [0.0; lanes]
  for k in 0..lanes {
    invariant every done in 0..k {
      limits[done] == (if has_bit(chosen, done) { camera.rows() } else { 0 })
        and identical(bases[done], base_of(floors[done]))
    }

    limits[k] = if has(chosen, k) { i32(camera.rows()) } else { 0 }
    bases[k] = base_of(floors[k])
  }

  var levels = [0.0; padded_leg_length], scales = [0.0; padded_leg_length]
  for j in 0..padded_leg_length {
    (levels[j], scales[j]) =
      (level_at(camera, i32(first) + i32(j)), scale_at(camera, i32(first) + i32(j)))
  }

  var tops = start
  for j, sample in samples {
    invariant every k in 0..lanes {
      every done in 0..j {
        if has_bit(chosen, k) {
          fan.track(terrain, camera, k)
            .is_top(start[k], history[done * lanes + k], first, first + done + 1)
        }
      }
    }

    (level, scale) = (levels[j], scales[j])
    for k in 0..lanes {
      invariant every lane in 0..lanes {
        if has_bit(chosen, lane) {
          fan.track(terrain, camera, lane)
            .is_top(start[lane], tops[lane], first, first + j + Int(lane < k))
        } else {
          tops[lane] == start[lane]
        }
      }

      reach = rows_above_level(
        sample.northern[k],
        sample.southward[k],
        sample.weight[k],
        bases[k],
        level,
        scale,
      )
      top = max(tops[k], min(reach + i32(camera.rows_down), limits[k]))
      prove if has_bit(chosen, k) {
        fan.track(terrain, camera, k).is_top(start[k], top, first, first + j + 1)
      } by {
        rows_are_exact(
          camera,
          i32(first + j),
          floors[k],
          sample.northern[k],
          sample.southward[k],
          sample.weight[k],
          reach,
        )
        top_rises(
          fan.track(terrain, camera, k),
          start[k],
          tops[k],
          first,
          first + j,
          sample.ground(k, floors[k]),
          reach,
        )
      }

      tops[k] = top
    }

    edit after = history.chunk(j, lanes)
    for k in 0..lanes { after[k] = i16(tops[k]) }
  }

  tops
}

inline fn base_of(floor: Height) -> F64 { F64(floor) * F64(centimeter) }

// Altitudes are whole numbers, so the extra half keeps any ground too far from a tie with a line of
// sight for rounding to matter.
inline fn level_at(camera: Camera, step: i32) -> F64 {
  F64(camera.station.eye) + F64(camera.station.bend) * F64(step) * F64(step) - 0.5
}

inline fn scale_at(camera: Camera, step: i32) -> F64 { 1.0 / (F64(camera.half_pitch) * F64(step)) }

type Reach = i32 where -max_rows_each_way <= it <= max_rows_each_way

// Rows are evenly spaced, so a division finds how many the ground reaches. Their lines of sight are
// at the odd numbers of half pitches.
inline fn rows_above_level(
  northern: i32,
  southward: i32,
  weight: Weight,
  base: F64,
  level: F64,
  scale: F64,
) -> Reach {
  halves = i32(
    (rise(northern, southward, weight, base, level) * scale).to_int_clamped(
      -2 * max_rows_each_way,
      2 * max_rows_each_way,
    )
  )

  // halves was rounded toward zero, and halves >> 31 is -1 if it's negative, which rounds it down
  // with no branch. From -1 to 0 that's missed, but gives the same row. Adding 1 and halving then
  // counts the odd numbers up to it.
  (halves + 1 + (halves >> 31)) >> 1
}

inline fn rise(northern: i32, southward: i32, weight: Weight, base: F64, level: F64) -> F64 {
  F64(southward).mul_add(F64(weight), F64(northern).mul_add(F64(full_weight), base - level))
}

// Counts the steps that each lane takes before it fills a row. They're compared two at a time.
pub inline fn steps_below(history: History, row: i16) -> [u16; lanes] {
  claim every k in 0..lanes { result[k] == count_below(history, k, row, leg_length) }

  var pairs = [u16(0); 2 * lanes], counts = [u16(0); lanes]
  for pair in 0..leg_length / 2 {
    invariant every k in 0..lanes {
      pairs[k] + pairs[lanes + k] == count_below(history, k, row, 2 * pair)
    }

    for k in 0..2 * lanes { pairs[k] += u16(history[2 * pair * lanes + k] <= row) }
  }

  for k in 0..lanes { counts[k] = pairs[k] + pairs[lanes + k] }
  counts
}

pub spec fn count_below(history: History, k: masks.Lane16, row: Int, steps: Int) -> Int {
  claim 0 <= result <= max(steps, 0)

  if not (0 < steps <= leg_length) { return 0 }
  count_below(history, k, row, steps - 1) + Int(history[(steps - 1) * lanes + k] <= row)
}

// So to fill the rows from start up to top by those counts is to climb the leg.
pub proof fn counts_climb(
  history: History,
  samples: Samples,
  k: masks.Lane16,
  track: Track,
  floor: Int,
  before: [Int],
  after: [Int],
  start: Int,
  top: Int,
  first: Int,
) {
  require is_history(history, k, track, start, first), top == history[(leg_length - 1) * lanes + k]
  require are_ground(samples, k, track, floor, first), first + leg_length <= max_steps
  require before.size == track.camera.rows(), after.size == before.size
  require every row, step in after {
    step
      == if start <= row < top {
        first + count_below(history, k, row, leg_length)
      } else {
        before[row]
      }
  }

  claim track.has_climbed(before, after, start, top, first, first + leg_length)

  prove every row, step in after {
    if start <= row < top { step < first + leg_length and track.stops(row, first, step) }
  } by {
    count_finds_stop(history, k, track, start, first, row, leg_length)
    prove is_ground(track, step, samples[step - first].ground(k, floor))
  }
}
