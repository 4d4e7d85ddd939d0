// The whole circle, as a record of which ground each pixel shows.
import parallel
import ./camera { Camera, Width }
import ./peaks { Peaks }
import ./placement { Placement }
import ./ray { Ray }
import ./sweep { sweep }
import ./terrain { Point }
import ./tiles { tile_side, tiles_across }
import ./wedge { Wedge, wedge_width }

// cut_short counts the columns in which the view ends at a hole. tiles_in_view has a flag for
// each tile of colors, which is set for all that any pixel shows, and for some beside those.
pub data View {
  placement: Placement,
  origin: Point,
  width: Width,
  height: Size,
  rays: List<Ray>,
  wedges: List<Wedge>,
  cut_short: Size,
  tiles_in_view: List<Bool>,
}

pub fn View.survey(peaks: Peaks, placement: Placement, camera: Camera) -> View {
  claim result.width == camera.width and result.height == camera.rows()

  var wedges = List<Wedge>(), cut_short = 0
  tile_count = tiles_across(placement.columns) * placement.rows.ceil_div(tile_side)
  var tiles_in_view = List.filled(tile_count, false)
  rays = parallel.filled_by(camera.width, x => Ray.of_column(camera.origin, x, camera.width))
  count = camera.width.ceil_div(wedge_width)
  for swept in take parallel.filled_by(
    count,
    k => sweep(peaks, camera, rays[k * wedge_width..].first_items(wedge_width)),
  ) {
    cut_short += swept.cut_short
    for tile in swept.tiles { tiles_in_view[tile] = true }
    wedges.push(take swept.wedge)
  }

  View {
    placement,
    origin: camera.origin,
    width: camera.width,
    height: camera.rows(),
    rays,
    wedges,
    cut_short,
    tiles_in_view,
  }
}
