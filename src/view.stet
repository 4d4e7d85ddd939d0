// The whole circle, as a record of which ground each pixel shows.
import parallel
import ./camera { Camera, Width }
import ./peaks { Peaks }
import ./placement { Placement }
import ./ray { Ray, max_steps }
import ./sweep { Swept, sweep }
import ./terrain { Point, cell_bits, one_cell }
import ./tile_list { lists_column }
import ./tiles { tile_of, tile_side, tiles_across }
import ./track { Track }
import ./wedge { Wedge, column_in, step_in, wedge_width }

// What one column shows. steps has the step of each ground pixel, from the bottom up.
pub data PixelColumn { ray: Ray, steps: List<u32> }

// rows_up counts the rows above level, and cut_short the columns in which the view ends at a hole.
// tiles_in_view has a flag for each tile of colors, which is set for all that any pixel shows, and
// for some beside those.
pub type View {
  pub readonly placement: Placement,
  pub readonly origin: Point,
  pub readonly width: Width,
  pub readonly height: Size,
  pub readonly rows_up: Size,
  pub readonly rays: List<Ray>,
  pub readonly wedges: List<Wedge>,
  pub readonly cut_short: Size,
  pub readonly tiles_in_view: List<Bool>,
}
  claim @rays.size == @width and @wedges.size == @width.ceil_div(wedge_width)
  claim every ray in @rays { ray.origin == @origin }
  claim every x, ray in @rays {
    if Ray.of_column(@origin, x, @width) returns column_ray { ray == column_ray }
  }
  claim @origin.x < @placement.columns * one_cell and @origin.y < @placement.rows * one_cell
  claim every x in 0..@width { is_sky_on_top(@column(x)) }
  claim every wedge in @wedges { wedge.steps.size <= @height * wedge_width }
  claim every x, ray in @rays {
    every row in 0..@height { @step(x, row) == 0 or @flags_ground(ray, @step(x, row)) }
  }

// A pixel's step, for claims. Rows count from the bottom, and 0 means sky.
pub spec fn View.step(self, x: Int, row: Int) -> Int {
  wedge = @wedges.get(x / wedge_width) else return 0
  step_in(wedge.steps, x % wedge_width, row)
}

pub spec fn View.column(self, x: Int) -> [Int] {
  wedge = @wedges.get(x / wedge_width) else return []
  column_in(wedge.steps, x % wedge_width, @height)
}

// Whether all that's above a sky pixel is sky too.
pub spec fn is_sky_on_top(column: [Int]) -> Bool {
  opaque
  every row, step in column {
    every higher in row..column.size { step != 0 or column[higher] == 0 }
  }
}

// Whether that's column x of this view: its ray, and the step of each of its ground pixels.
pub spec fn View.has_column(self, x: Int, pixels: PixelColumn) -> Bool {
  @rays.get(x) == pixels.ray and pixels.steps.size <= @height and every row in 0..@height {
    @step(x, row) == (pixels.steps.get(row) else 0) and pixels.steps.get(row) != 0
  }
}

// Whether a step is on the map, and its tile is flagged.
pub spec fn View.flags_ground(self, ray: Ray, step: Int) -> Bool {
  is_flagged(@tiles_in_view, @placement, ray, step)
}

pub spec fn is_flagged(flags: [Bool], placement: Placement, ray: Ray, step: Int) -> Bool {
  (column, row) =
    ((ray.origin.x + ray.x * step) >> cell_bits, (ray.origin.y + ray.y * step) >> cell_bits)
  1 <= step < max_steps
    and 0 <= column < placement.columns
    and 0 <= row < placement.rows
    and flags.get(tile_of(column, row, placement.columns)) == true
}

pub fn View.survey(peaks: Peaks, placement: Placement, camera: Camera) -> View {
  require placement.columns == peaks.terrain.columns, placement.rows == peaks.terrain.rows
  require peaks.terrain.has(camera.station.origin)
  claim result.width == camera.width and result.height == camera.rows()
  claim result.rows_up == camera.rows_up
  claim result.origin == camera.station.origin and identical(result.placement, placement)

  // Every pixel has the nearest ground on its line of sight, or is sky because there's none.
  claim every x, ray in result.rays {
    Track { terrain: peaks.terrain, camera, ray }.is_shown_by(result.column(x))
  }

  rays =
    parallel.filled_by(camera.width, x => Ray.of_column(camera.station.origin, x, camera.width))
  all_swept = parallel.filled_by(
    camera.width.ceil_div(wedge_width),
    k => sweep(peaks, camera, wedge_rays(rays, k)),
  )

  tile_count = tiles_across(placement.columns) * placement.rows.ceil_div(tile_side)
  tiles_in_view = flag_tiles(all_swept, tile_count)
  prove every x, ray in rays {
    is_complete(all_swept[x / wedge_width], x % wedge_width, Track {
      terrain: peaks.terrain,
      camera,
      ray,
    })
  } by {
    prove wedge_rays(rays, x / wedge_width)[x % wedge_width] == ray
  }

  prove every x, ray in rays {
    every row in 0..camera.rows() {
      step = step_in(all_swept[x / wedge_width].wedge.steps, x % wedge_width, row)
      step == 0 or is_flagged(tiles_in_view, placement, ray, step)
    }
  } by {
    listed_is_flagged(
      all_swept[x / wedge_width],
      x % wedge_width,
      Track { terrain: peaks.terrain, camera, ray },
      tiles_in_view,
      placement,
      row,
    )
  }

  prove every x in 0..camera.width {
    is_sky_on_top(column_in(all_swept[x / wedge_width].wedge.steps, x % wedge_width, camera.rows()))
  } by {
    prove Track { terrain: peaks.terrain, camera, ray: rays[x] }.is_shown_by(
      column_in(all_swept[x / wedge_width].wedge.steps, x % wedge_width, camera.rows())
    )
  }

  cut_short = all_swept.sum(swept => swept.cut_short)
  var wedges = List<Wedge>()
  spec sources = all_swept
  for k, swept in take all_swept {
    invariant wedges.size == k
      and every done in 0..k { wedges[done].steps == sources[done].wedge.steps }

    wedges.push(take swept.wedge)
  }

  View {
    placement,
    origin: camera.station.origin,
    width: camera.width,
    height: camera.rows(),
    rows_up: camera.rows_up,
    rays,
    wedges,
    cut_short,
    tiles_in_view,
  }
}

fn wedge_rays(rays: [Ray], k: Size) -> [Ray] {
  rays[k * wedge_width..min((k + 1) * wedge_width, rays.size)]
}

fn flag_tiles(all_swept: [Swept], count: Size) -> List<Bool> {
  claim every swept in all_swept { flags_all(result, swept.tiles) }

  var flags = List.filled(count, false)
  for swept in all_swept {
    for tile in swept.tiles { flags[tile] = true }
  }

  flags
}

spec fn flags_all(flags: [Bool], tiles: [i32]) -> Bool {
  every tile in tiles { flags.get(tile) == true }
}

spec fn is_complete(swept: Swept, k: Int, track: Track) -> Bool {
  column = column_in(swept.wedge.steps, k, track.camera.rows())
  track.is_shown_by(column) and lists_column(swept.tiles, track, column)
}

proof fn listed_is_flagged(
  swept: Swept,
  k: Int,
  track: Track,
  flags: [Bool],
  placement: Placement,
  row: Int,
) {
  require is_complete(swept, k, track),
    flags_all(flags, swept.tiles),
    0 <= row < track.camera.rows()
  require placement.columns == track.terrain.columns, placement.rows == track.terrain.rows

  step = step_in(swept.wedge.steps, k, row)
  claim step == 0 or is_flagged(flags, placement, track.ray, step)

  prove column_in(swept.wedge.steps, k, track.camera.rows())[row] == step
  prove step == 0 or track.stops(row, 1, step) and track.is_on_map(step)
}
