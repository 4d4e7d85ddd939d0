// Marches 16 neighboring columns outward side by side, and gives what march.stet gives for each.
//
// At each step it works out how many rows the ground reaches, so the cost follows the steps that
// aren't skipped, and not the pixels.
import masks
import cpu/simd
import cpu/simd512
import ./area { Area, End, Fan, Heights, Top, has, lanes, may_meet, stretch_length }
import ./camera { Camera, max_rows_each_way }
import ./march { first_stop, march }
import ./peaks { Level, Peaks, block_size, level_count, size_bits }
import ./ray { Ray, Step, Stride32, max_steps, steps_per_cell }
import ./samples { Sample, Samples, measure, stretch }
import ./terrain {
  Blocks, Coordinate, Height, Index32, Side, Terrain, block_bits, block_side, cell_bits, centimeter,
  full_weight, hole, one_cell, span, weight_bits,
}
import ./tiles { tile_bits, tiles_across }
import ./tops { History, find_tops, is_near_enough, steps_below }
import ./wedge { Step24, Wedge, read_column, wedge_width }

// cut_short counts the columns in which the view ends at a hole. tiles has each tile that
// the wedge shows, perhaps more than once, and some beside those.
pub data Swept { wedge: Wedge, cut_short: Size, tiles: List<i32> }

// Surveys the wedge that begins at column left.
pub simd fn sweep(peaks: Peaks, camera: Camera, left: Size) -> Swept {
  tested claim every k in 0..min(wedge_width, camera.width - left) {
    read_column(result.wedge.runs(), k) == march(peaks, camera.ray(left + k), camera.sights()).steps
  }

  simd512.enable()

  var findings = Findings {}, cut_short = 0
  findings.steps.reserve(camera.rows() * wedge_width)
  for first in 0..min(wedge_width, camera.width - left) by lanes {
    var bundle = Bundle(peaks.terrain, camera, left + first)
    bundle.march(peaks, camera, edit findings)
    cut_short += bundle.cut_short
  }

  var wedge = Wedge()
  for steps in findings.steps.chunks(wedge_width) { wedge.add_row(steps) }
  Swept { wedge, cut_short, tiles: take findings.tiles }
}

// What a wedge's bundles have found so far. steps has its pixels, row by row from the bottom.
type Findings {
  steps: List<Step24> = [],
  tiles: List<i32> = [],
  recent_tiles: [i32; 1024] = [-1; 1024],
  samples: Samples = [Sample {}; stretch],
  history: History = [0; stretch * lanes],
}

inline fn Findings.reach(edit self, rows: Int) { @steps.grow_to(rows * wedge_width, 0) }

// Notes the tiles at the corners of the chosen lanes' areas, which are all that those touch.
inline fn Findings.add_tiles(edit self, terrain: Terrain, area: Area, chosen: u16) {
  across = i32(tiles_across(terrain.columns))
  var corners = [[i32(0); lanes]; 4]
  for k in 0..lanes {
    (west, east) = (area.west[k] >> tile_bits, area.east[k] >> tile_bits)
    (north, south) = ((area.north[k] >> tile_bits) * across, (area.south[k] >> tile_bits) * across)
    (corners[0][k], corners[1][k]) = (north + west, north + east)
    (corners[2][k], corners[3][k]) = (south + west, south + east)
  }

  for tiles in corners {
    var unseen = u64(chosen & masks.bitmask_x16(k => @recent_tiles[tiles[k] & 1023] != tiles[k]))
    while unseen != 0 {
      tile = tiles[unseen.trailing_zeros()]
      unseen &= u64(masks.bitmask_x16(k => tiles[k] != tile))
      @recent_tiles[tile & 1023] = tile
      @tiles.push(tile)
    }
  }
}

// Each lane is a column, starting from column left. tops has its lowest row that's still empty, and
// ends the first step that it needn't take.
type Bundle {
  left: Size,
  fan: Fan = Fan {},
  tops: [Top; lanes] = [0; lanes],
  ends: [End; lanes] = [1; lanes],
  cut_short: Size = 0,
}

fn Bundle.new(terrain: Terrain, camera: Camera, left: Size) -> Bundle {
  var bundle = Bundle { left }
  for k in 0..min(lanes, camera.width - left) {
    ray = camera.ray(left + k)
    (bundle.fan.east[k], bundle.fan.south[k]) = (i32(ray.x), i32(ray.y))
    bundle.ends[k] = i32(ray.exit(terrain.columns, terrain.rows))
  }

  bundle
}

// As in first_stop, it tries a longer stretch after each skip, and a shorter one after each miss.
simd fn Bundle.march(edit self, peaks: Peaks, camera: Camera, edit findings: Findings) {
  simd512.enable()
  simd.enable_gathers()

  var step: Step = 1, level: Level = 0
  loop {
    invariant step >= 1

    live = masks.bitmask_x16(k => i32(step) < @ends[k])
    if live == 0 { return }

    end: Step = step + stretch_length(level)
    area = Area(peaks.terrain, camera, @fan, @ends, step, level)
    ceilings = area.ceilings(peaks, level)
    open = live & may_meet(camera, @tops, ceilings, step, end - 1)
    if open == 0 {
      (step, level) = (end, min(level + 1, level_count - 1))
    } else if level > 0 {
      level -= 1
    } else {
      // The rest are at the map's edge, near a hole or a cliff, or very far away.
      floors = area.floors(peaks.terrain)
      smooth = (if is_near_enough(camera, end) { open } else { 0 })
        & area.inside
        & masks.bitmask_x16(k => i32(end) <= @ends[k])
        & masks.bitmask_x16(k => ceilings[k] < min(floors[k] + span, hole))
      tops_before = @tops
      if smooth != 0 {
        @climb(peaks.terrain, camera, smooth, floors, step, edit findings)
      }

      for k in 0..lanes * Int(open != smooth) {
        if has(open & ~smooth, k) { @climb_alone(peaks, camera, k, step, edit findings) }
      }

      risen = masks.bitmask_x16(k => @tops[k] > tops_before[k])
      if risen != 0 { findings.add_tiles(peaks.terrain, area, risen) }
      for k in 0..lanes {
        @ends[k] = if @tops[k] == i32(camera.rows()) { 1 } else { @ends[k] }
      }

      step = end
    }
  }
}

// Takes one lane through a stretch, a row at a time.
fn Bundle.climb_alone(
  edit self,
  peaks: Peaks,
  camera: Camera,
  k: masks.Lane16,
  first: Step,
  edit findings: Findings,
) {
  ray = @fan.ray(camera.origin, k)
  end = min(first + stretch, @ends[k])
  var step = first
  while @tops[k] < camera.rows() {
    step = first_stop(peaks, ray, camera.sight(@tops[k]), step, end) else return
    if peaks.terrain.ground(ray.point(step)) is none {
      @cut_short += 1
      @ends[k] = 1
      return
    }

    findings.reach(@tops[k] + 1)
    findings.steps[@tops[k] * wedge_width + @left % wedge_width + k] = u32(step)
    @tops[k] += 1
  }
}

// Takes the chosen lanes through a stretch. All of their cells are less than a span above floors.
inline fn Bundle.climb(
  edit self,
  terrain: Terrain,
  camera: Camera,
  chosen: u16,
  floors: Heights,
  first: Step,
  edit findings: Findings,
) {
  measure(edit findings.samples, terrain, camera, @fan, chosen, floors, first)
  tops = find_tops(
    edit findings.history,
    findings.samples,
    camera,
    chosen,
    floors,
    first,
    @tops,
    proof_only(terrain),
    @fan,
  )
  var lowest = i32(camera.rows()), highest = i32(0)
  for k in 0..lanes {
    lowest = min(lowest, if tops[k] > @tops[k] { @tops[k] } else { i32.max_value() })
    highest = max(highest, if tops[k] > @tops[k] { tops[k] } else { 0 })
  }

  findings.reach(highest)
  for row in lowest..highest {
    late = steps_below(findings.history, i16(row))
    edit steps = findings.steps[Int(row) * wedge_width + @left % wedge_width..][..lanes]
    for k in 0..lanes {
      is_new = (@tops[k] <= row) & (row < tops[k])
      steps[k] = if is_new { u32(first) + late[k] } else { steps[k] }
    }
  }

  @tops = tops
}
