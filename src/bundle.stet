// Marches 16 neighboring columns outward side by side, and gives what march.stet gives for each.
//
// At each step it works out how many rows the ground reaches, so the cost follows the steps that
// aren't skipped, and not the pixels.
import masks
import cpu/simd
import cpu/simd512
import ./area { Area, End, Heights, Top, low_ground_is_cleared, may_meet, skip_length, stays_above }
import ./camera { Camera, max_rows_each_way }
import ./lanes { Fan, both, has, lanes }
import ./march { first_stop_step }
import ./peaks { Level, Peaks, level_count }
import ./ray { Ray, Step, max_steps }
import ./samples { Sample, Samples, can_sample, leg_length, measure }
import ./terrain { Terrain, block_side, hole, span }
import ./tile_list { TileList, climb_is_listed, lists_all, lists_column }
import ./tops { History, count_below, counts_climb, find_tops, is_near_enough, steps_below }
import ./track { Track }
import ./wedge { Step24, column_in, step_in, wedge_width }

// What a wedge's bundles have found so far. steps has its pixels, row by row from the bottom.
pub type Findings {
  pub steps: List<Step24> = [],
  pub readonly seen: TileList = TileList(),
  samples: Samples = List.filled(leg_length, Sample {}),
  history: History = [0; leg_length * lanes],
}
  claim @samples.size == leg_length

pub fn Findings.new() -> Findings {
  claim result.steps.is_empty()

  Findings {}
}

pub spec fn has_whole_rows(steps: [Step24], camera: Camera) -> Bool {
  steps.size % wedge_width == 0 and steps.size <= camera.rows() * wedge_width
}

pub spec fn is_sky(column: [Int]) -> Bool {
  every step in column { step == 0 }
}

inline fn reach(edit steps: List<Step24>, rows: Int) {
  claim steps.size == max((old steps).size, rows * wedge_width)
  claim every x in 0..wedge_width {
    every row in 0..=2 * max_rows_each_way { step_in(steps, x, row) == step_in(old steps, x, row) }
  }

  steps.grow_to(rows * wedge_width, 0)
}

// Each lane is a column of the wedge, starting from column left, and count of them are in the
// picture. tops has a lane's lowest row that's still empty, and ends the first step that it needn't
// take.
pub type Bundle {
  left: Int where 0 <= it <= wedge_width - lanes,
  count: Int where 0 <= it <= lanes,
  fan: Fan = Fan {},
  tops: [Top; lanes] = [0; lanes],
  ends: [End; lanes] = [1; lanes],
  pub readonly cut_short: Size = 0,
}

spec fn Bundle.column(self, steps: [Step24], camera: Camera, k: Int) -> [Int] {
  column_in(steps, @left + k, camera.rows())
}

spec fn Bundle.is_at(self, terrain: Terrain, camera: Camera, steps: [Step24], step: Int) -> Bool {
  has_whole_rows(steps, camera) and every k in 0..@count {
    @fan.track(terrain, camera, k).is_marched(@column(steps, camera, k), @tops[k], @ends[k], step)
  }
}

spec fn Bundle.is_listed(self, terrain: Terrain, camera: Camera, findings: Findings) -> Bool {
  every k in 0..@count {
    lists_column(
      findings.seen.tiles,
      @fan.track(terrain, camera, k),
      @column(findings.steps, camera, k),
    )
  }
}

// Whether only the columns from first to end can differ.
spec fn keeps_others(
  before: [Step24],
  after: [Step24],
  camera: Camera,
  first: Int,
  end: Int,
) -> Bool {
  every x in 0..wedge_width {
    first <= x < end or column_in(after, x, camera.rows()) == column_in(before, x, camera.rows())
  }
}

// Whether lane k has climbed the leg that begins at first, or up to a hole in it.
spec fn Bundle.has_climbed(
  self,
  was: Bundle,
  before: [Step24],
  after: [Step24],
  terrain: Terrain,
  camera: Camera,
  k: masks.Lane16,
  first: Int,
) -> Bool {
  track = @fan.track(terrain, camera, k)
  track.has_climbed(
    @column(before, camera, k),
    @column(after, camera, k),
    was.tops[k],
    @tops[k],
    first,
    min(first + leg_length, @ends[k]),
  )
    and (@ends[k] == was.ends[k]
      or first <= @ends[k] < was.ends[k] and track.ground(@ends[k]) is none)
}

// Whether lane k is as it was.
spec fn Bundle.has_waited(
  self,
  was: Bundle,
  before: [Step24],
  after: [Step24],
  camera: Camera,
  k: masks.Lane16,
) -> Bool {
  @tops[k] == was.tops[k]
    and @ends[k] == was.ends[k]
    and @column(after, camera, k) == @column(before, camera, k)
}

pub fn Bundle.new(terrain: Terrain, camera: Camera, rays: [Ray], left: Size) -> Bundle {
  require terrain.has(camera.station.origin)
  proved require every ray in rays { ray.origin == camera.station.origin }
  claim result.left == left and result.count == min(lanes, rays.size - left)
  claim every k in 0..result.count {
    result.fan.ray(camera.station.origin, k) == rays[left + k]
      and result.tops[k] == 0
      and result.fan.track(terrain, camera, k).ends_at(result.ends[k])
  }

  count = min(lanes, rays.size - left)
  var fan = Fan {}, ends: [End; lanes] = [1; lanes]
  for k in 0..count {
    ray = rays[left + k]
    (fan.east[k], fan.south[k]) = (i32(ray.x), i32(ray.y))
    ends[k] = i32(ray.exit(terrain.columns, terrain.rows))
    prove Track { terrain, camera, ray }.ends_at(ends[k])
  }

  Bundle { left, count, fan, ends }
}

// As the plain march does, it tries a longer skip after each that works, and a shorter one after
// each miss. Where even the shortest fails, it takes that as a leg.
pub simd fn Bundle.march(edit self, peaks: Peaks, camera: Camera, edit findings: Findings) {
  proved require has_whole_rows(findings.steps, camera) and every k in 0..@count {
    is_sky(@column(findings.steps, camera, k))
      and @tops[k] == 0
      and @fan.track(peaks.terrain, camera, k).ends_at(@ends[k])
  }

  claim has_whole_rows(findings.steps, camera)
  claim keeps_others(old findings.steps, findings.steps, camera, @left, @left + lanes)
  claim lists_all(findings.seen.tiles, old findings.seen.tiles)
  claim @is_listed(peaks.terrain, camera, findings)
  claim every k in 0..@count {
    @fan.track(peaks.terrain, camera, k).is_shown_by(@column(findings.steps, camera, k))
  }

  simd512.enable()
  simd.enable_gathers()

  var step: Step = 1, level: Level = 0
  loop {
    // Every lane is right as far as this step, and the tiles of its ground so far are listed.
    invariant step >= 1
      and @is_at(peaks.terrain, camera, findings.steps, step)
      and @is_listed(peaks.terrain, camera, findings)

    live = masks.bitmask_x16(k => i32(step) < @ends[k])
    if live == 0 {
      prove every k in 0..@count {
        @fan.track(peaks.terrain, camera, k).is_shown_by(@column(findings.steps, camera, k))
      } by {
        @fan.track(peaks.terrain, camera, k)
          .march_ends(@column(findings.steps, camera, k), @tops[k], @ends[k], step)
      }

      return
    }

    end: Step = step + skip_length(level)
    area = Area(peaks.terrain, camera, @fan, @ends, step, level)
    ceilings = area.ceilings(peaks, level)
    open = both(live, may_meet(camera, @tops, ceilings, step, end - 1))
    prove every k in 0..@count {
      has_bit(open, k) or @can_skip(peaks.terrain, camera, findings.steps, k, step, end)
    } by {
      @skips_low_ground(
        peaks.terrain,
        camera,
        findings.steps,
        k,
        area,
        ceilings[k],
        step,
        end,
        not has_bit(open, k),
      )
    }

    if open == 0 {
      prove every k in 0..@count {
        @fan.track(peaks.terrain, camera, k)
          .is_marched(@column(findings.steps, camera, k), @tops[k], @ends[k], end)
      } by {
        column = @column(findings.steps, camera, k)
        @fan.track(peaks.terrain, camera, k)
          .marches_on(column, column, @tops[k], @tops[k], @ends[k], @ends[k], step, end)
      }

      (step, level) = (end, min(level + 1, level_count - 1))
    } else if level > 0 {
      level -= 1
    } else {
      @take_leg(peaks, camera, area, ceilings, open, step, edit findings)
      step = end
    }
  }
}

spec fn Bundle.can_skip(
  self,
  terrain: Terrain,
  camera: Camera,
  steps: [Step24],
  k: masks.Lane16,
  first: Int,
  end: Int,
) -> Bool {
  column = @column(steps, camera, k)
  @fan.track(terrain, camera, k)
    .has_climbed(column, column, @tops[k], @tops[k], first, min(end, @ends[k]))
}

proof fn Bundle.skips_low_ground(
  self,
  terrain: Terrain,
  camera: Camera,
  steps: [Step24],
  k: masks.Lane16,
  area: Area,
  ceiling: Int,
  first: Int,
  end: Int,
  is_low: Bool,
) {
  track = @fan.track(terrain, camera, k)

  require first >= 1, track.is_marched(@column(steps, camera, k), @tops[k], @ends[k], first)
  require area.is_under(k, terrain, ceiling),
    every step in first..min(end, @ends[k]) { area.holds(k, track, step) }
  require not is_low
    or first >= @ends[k]
    or ceiling < hole and stays_above(camera, @tops[k], ceiling, first, end - 1)

  claim not is_low or @can_skip(terrain, camera, steps, k, first, end)

  if is_low {
    if @tops[k] < camera.rows() {
      // The ceiling is above the ground, and the top row's line is above the ceiling.
      prove every step in first..min(end, @ends[k]) { track.clears(@tops[k], step) } by {
        low_ground_is_cleared(area, k, track, ceiling, @tops[k], step)
      }
    }

    track.skips(@column(steps, camera, k), @tops[k], first, min(end, @ends[k]))
  }
}

// Takes the open lanes through a leg, which the others can skip.
inline fn Bundle.take_leg(
  edit self,
  peaks: Peaks,
  camera: Camera,
  area: Area,
  ceilings: Heights,
  open: u16,
  first: Step,
  edit findings: Findings,
) {
  proved require first >= 1 and @is_at(peaks.terrain, camera, findings.steps, first)
  proved require area.fits(peaks.terrain, block_side) and every k in 0..lanes {
    area.is_under(k, peaks.terrain, ceilings[k])
      and every step in first..min(first + leg_length, @ends[k]) {
        area.holds(k, @fan.track(peaks.terrain, camera, k), step)
      }
  }

  proved require every k in 0..@count {
    has_bit(open, k)
      or @can_skip(peaks.terrain, camera, findings.steps, k, first, first + leg_length)
  }

  proved require @is_listed(peaks.terrain, camera, findings)
  claim @is_at(peaks.terrain, camera, findings.steps, first + leg_length)
  claim lists_all(findings.seen.tiles, old findings.seen.tiles)
  claim @is_listed(peaks.terrain, camera, findings)
  claim keeps_others(old findings.steps, findings.steps, camera, @left, @left + lanes)

  spec was = self
  spec before = findings.steps

  // The rest are at the map's edge, near a hole or a cliff, or very far away.
  floors = area.floors(peaks.terrain)
  sampled = both(
    both(if is_near_enough(camera, first + leg_length) { open } else { 0 }, area.inside),
    both(
      masks.bitmask_x16(k => i32(first + leg_length) <= @ends[k]),
      masks.bitmask_x16(k => ceilings[k] < min(floors[k] + span, hole)),
    ),
  )

  tops_before = @tops
  if sampled != 0 {
    @climb(peaks.terrain, camera, sampled, floors, first, edit findings)
  }

  if open != sampled {
    for k in 0..lanes {
      invariant every lane in 0..lanes {
        if has_bit(sampled, lane) or lane < k and has_bit(open, lane) {
          @has_climbed(was, before, findings.steps, peaks.terrain, camera, lane, first)
        } else {
          @has_waited(was, before, findings.steps, camera, lane)
        }
      }

      if has(open, k) and not has(sampled, k) {
        @climb_alone(peaks, camera, k, first, edit findings.steps)
      }
    }
  }

  prove every k in 0..@count {
    @fan.track(peaks.terrain, camera, k)
      .is_marched(@column(findings.steps, camera, k), @tops[k], @ends[k], first + leg_length)
  } by {
    @fan.track(peaks.terrain, camera, k).marches_on(
      @column(before, camera, k),
      @column(findings.steps, camera, k),
      was.tops[k],
      @tops[k],
      was.ends[k],
      @ends[k],
      first,
      first + leg_length,
    )
  }

  risen = masks.bitmask_x16(k => @tops[k] > tops_before[k])
  if risen != 0 { findings.seen.add_areas(peaks.terrain, area, risen) }
  prove every k in 0..@count {
    lists_column(
      findings.seen.tiles,
      @fan.track(peaks.terrain, camera, k),
      @column(findings.steps, camera, k),
    )
  } by {
    prove has_bit(risen, k) == (@tops[k] > was.tops[k])
    climb_is_listed(
      findings.seen.tiles,
      area,
      k,
      @fan.track(peaks.terrain, camera, k),
      @column(before, camera, k),
      @column(findings.steps, camera, k),
      was.tops[k],
      @tops[k],
      first,
      min(first + leg_length, @ends[k]),
    )
  }

  for k in 0..lanes {
    invariant @is_at(peaks.terrain, camera, findings.steps, first + leg_length)

    @ends[k] = if @tops[k] == i32(camera.rows()) { 1 } else { @ends[k] }
  }
}

// Takes one lane through a leg, a row at a time.
fn Bundle.climb_alone(
  edit self,
  peaks: Peaks,
  camera: Camera,
  k: masks.Lane16,
  first: Step,
  edit steps: List<Step24>,
) {
  proved require first >= 1 and has_whole_rows(steps, camera)
  claim has_whole_rows(steps, camera)
    and keeps_others(old steps, steps, camera, @left + k, @left + k + 1)
  claim @has_climbed(old self, old steps, steps, peaks.terrain, camera, k, first)
  claim every lane in 0..lanes {
    lane == k or @tops[lane] == (old @tops)[lane] and @ends[lane] == (old @ends)[lane]
  }

  spec track = @fan.track(peaks.terrain, camera, k)
  ray = @fan.ray(camera.station.origin, k)
  var top = Int(@tops[k]), step = first, end = min(first + leg_length, @ends[k])
  while top < camera.rows() {
    invariant first <= step
      and end == min(first + leg_length, @ends[k])
      and identical(@ends, old @ends)
    invariant @tops[k] <= top <= max(@tops[k], camera.rows())
    invariant every row in top..camera.rows() { track.clears_all(row, first, step) }
    invariant has_whole_rows(steps, camera) and every x in 0..wedge_width {
      every row in 0..camera.rows() {
        if x == @left + k and @tops[k] <= row < top {
          step_in(steps, x, row) <= step < end and track.stops(row, first, step_in(steps, x, row))
        } else {
          step_in(steps, x, row) == step_in(old steps, x, row)
        }
      }
    }

    stop = first_stop_step(peaks, ray, camera.sight(top), step, end)
    proof track.clears_is_passes(top)
    prove track.clears_all(top, first, stop else end)
    proof track.higher_rows_clear(top, first, stop else end)
    step = stop else break
    if peaks.terrain.ground(ray.point(step)) is none {
      @cut_short += 1
      @ends[k] = i32(step)
      break
    }

    reach(edit steps, top + 1)
    steps[top * wedge_width + @left + k] = u32(step)
    top += 1
  }

  @tops[k] = i32(top)
}

// Takes the chosen lanes through a leg. All of their cells are less than a span above floors.
inline fn Bundle.climb(
  edit self,
  terrain: Terrain,
  camera: Camera,
  chosen: u16,
  floors: Heights,
  first: Step,
  edit findings: Findings,
) {
  proved require first >= 1 and has_whole_rows(findings.steps, camera)
  proved require first + leg_length <= max_steps and is_near_enough(camera, first + leg_length)
  proved require every k in 0..lanes {
    if has_bit(chosen, k) {
      first + leg_length <= @ends[k] and every step in first..first + leg_length {
        can_sample(@fan.track(terrain, camera, k), floors[k], step)
      }
    }
  }

  claim has_whole_rows(findings.steps, camera)
  claim keeps_others(old findings.steps, findings.steps, camera, @left, @left + lanes)
  claim every k in 0..lanes {
    if has_bit(chosen, k) {
      @has_climbed(old self, old findings.steps, findings.steps, terrain, camera, k, first)
    } else {
      @has_waited(old self, old findings.steps, findings.steps, camera, k)
    }
  }

  measure(edit findings.samples, terrain, camera, @fan, chosen, floors, first)
  tops = find_tops(
    edit findings.history,
    findings.samples,
    camera,
    chosen,
    floors,
    first,
    @tops,
    proof_only(terrain),
    @fan,
  )
  prove every k in 0..lanes { @tops[k] <= tops[k] <= max(@tops[k], camera.rows()) }
  fill_rows(edit findings.steps, camera, @left, findings.history, first, @tops, tops)
  prove every k in 0..lanes {
    if has_bit(chosen, k) {
      @fan.track(terrain, camera, k).has_climbed(
        @column(old findings.steps, camera, k),
        @column(findings.steps, camera, k),
        @tops[k],
        tops[k],
        first,
        first + leg_length,
      )
    }
  } by {
    counts_climb(
      findings.history,
      findings.samples,
      k,
      @fan.track(terrain, camera, k),
      floors[k],
      @column(old findings.steps, camera, k),
      @column(findings.steps, camera, k),
      @tops[k],
      tops[k],
      first,
    )
  }

  @tops = tops
}

// Fills each lane's rows from its start up to its top.
inline fn fill_rows(
  edit steps: List<Step24>,
  camera: Camera,
  left: Size,
  history: History,
  first: Step,
  starts: [Top; lanes],
  tops: [Top; lanes],
) {
  require left <= wedge_width - lanes
  proved require has_whole_rows(steps, camera)
  proved require every k in 0..lanes { tops[k] <= max(starts[k], camera.rows()) }
  claim has_whole_rows(steps, camera)
  claim is_filled(old steps, steps, camera, left, history, first, starts, tops, camera.rows())

  var lowest = i32(camera.rows()), highest = i32(0)
  for k in 0..lanes {
    invariant 0 <= lowest and 0 <= highest <= camera.rows()
    invariant every done in 0..k {
      tops[done] <= starts[done] or lowest <= starts[done] and tops[done] <= highest
    }

    lowest = min(lowest, if tops[k] > starts[k] { starts[k] } else { i32.max_value() })
    highest = max(highest, if tops[k] > starts[k] { tops[k] } else { 0 })
  }

  reach(edit steps, highest)
  for row in lowest..highest {
    invariant is_filled(old steps, steps, camera, left, history, first, starts, tops, row)

    late = steps_below(history, i16(row))
    edit line = steps[Int(row) * wedge_width + left..][..lanes]
    for k in 0..lanes {
      is_new = (starts[k] <= row) & (row < tops[k])
      line[k] = if is_new { u32(first) + late[k] } else { line[k] }
    }
  }
}

// Whether that's been done in the rows below end, and nothing else has changed.
spec fn is_filled(
  before: [Step24],
  after: [Step24],
  camera: Camera,
  left: Int,
  history: History,
  first: Int,
  starts: [Top; lanes],
  tops: [Top; lanes],
  end: Int,
) -> Bool {
  every x in 0..wedge_width {
    every row in 0..camera.rows() {
      step_in(after, x, row)
        == if left <= x < left + lanes and starts[x - left] <= row < min(tops[x - left], end) {
          first + count_below(history, x - left, row, leg_length)
        } else {
          step_in(before, x, row)
        }
    }
  }
}
