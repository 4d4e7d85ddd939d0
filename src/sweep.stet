// Surveys one wedge of the view, a bundle of 16 columns at a time.
import cpu/simd512
import ./bundle { Bundle, Findings, is_sky }
import ./camera { Camera }
import ./lanes { lanes }
import ./march { march }
import ./peaks { Peaks }
import ./ray { Ray }
import ./terrain { Terrain }
import ./tile_list { lists_column }
import ./track { Track }
import ./wedge { Step24, Wedge, column_in, read_column, wedge_width }

// cut_short counts the columns in which the view ends at a hole. tiles has each tile that
// the wedge shows, perhaps more than once, and some beside those.
pub data Swept { wedge: Wedge, cut_short: Size, tiles: List<i32> }

// Surveys the wedge whose columns have these rays.
pub simd fn sweep(peaks: Peaks, camera: Camera, rays: [Ray]) -> Swept {
  require peaks.terrain.has(camera.station.origin), rays.size <= wedge_width
  proved require every ray in rays { ray.origin == camera.station.origin }

  // Each pixel has the nearest ground on its line of sight, however much was skipped.
  claim result.wedge.rows() <= camera.rows()
  claim are_surveyed(peaks.terrain, camera, rays, result.wedge.steps)
  claim are_listed(peaks.terrain, camera, rays, result.wedge.steps, result.tiles)

  // So it has what the plain march gives.
  claim every k, ray in rays {
    if march(peaks, ray, camera.sights()) returns plain {
      read_column(result.wedge.runs(), k) == plain.steps
    }
  } by {
    reads_as_plain_march(peaks, camera, ray, result.wedge, k)
  }

  simd512.enable()

  var findings = Findings(), cut_short = 0
  findings.steps.reserve(camera.rows() * wedge_width)
  for index in 0..rays.size.ceil_div(lanes) {
    invariant are_surveyed(
      peaks.terrain,
      camera,
      rays[..min(index * lanes, rays.size)],
      findings.steps,
    )
    invariant are_listed(
      peaks.terrain,
      camera,
      rays[..min(index * lanes, rays.size)],
      findings.steps,
      findings.seen.tiles,
    )
    invariant every k in index * lanes..wedge_width {
      is_sky(column_in(findings.steps, k, camera.rows()))
    }

    var bundle = Bundle(peaks.terrain, camera, rays, index * lanes)
    bundle.march(peaks, camera, edit findings)
    cut_short += bundle.cut_short
  }

  var wedge = Wedge()
  for row in 0..findings.steps.size / wedge_width {
    invariant wedge.steps == findings.steps[..row * wedge_width]

    wedge.add_row(findings.steps.chunk(row, wedge_width))
  }

  Swept { wedge, cut_short, tiles: findings.seen.tiles }
}

pub spec fn are_surveyed(terrain: Terrain, camera: Camera, rays: [Ray], steps: [Step24]) -> Bool {
  every k, ray in rays {
    Track { terrain, camera, ray }.is_shown_by(column_in(steps, k, camera.rows()))
  }
}

pub spec fn are_listed(
  terrain: Terrain,
  camera: Camera,
  rays: [Ray],
  steps: [Step24],
  tiles: [i32],
) -> Bool {
  every k, ray in rays {
    lists_column(tiles, Track { terrain, camera, ray }, column_in(steps, k, camera.rows()))
  }
}

proof fn reads_as_plain_march(peaks: Peaks, camera: Camera, ray: Ray, wedge: Wedge, k: Int) {
  require 0 <= k < wedge_width, wedge.rows() <= camera.rows(), peaks.terrain.has(ray.origin)
  require Track { terrain: peaks.terrain, camera, ray }.is_shown_by(
    column_in(wedge.steps, k, camera.rows())
  )
  claim if march(peaks, ray, camera.sights()) returns plain {
    read_column(wedge.runs(), k) == plain.steps
  }

  if march(peaks, ray, camera.sights()) returns plain
      and read_column(wedge.runs(), k) is some(found) {
    Track { terrain: peaks.terrain, camera, ray }.has_one_column(
      column_in(wedge.steps, k, camera.rows()),
      found,
      plain,
      camera.sights(),
    )
  }
}
