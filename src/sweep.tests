import random
import ./landscapes { Look, camera_of, placement_of, random_point, random_terrain, terrain_of }
import ./march { march }
import ./terrain { Point, centimeter, hole, max_height, one_cell, span }
import ./tiles { tile_bits, tiles_across }
import ./tops { is_near_enough }
import ./wedge { read_column }

fn camera_at(
  terrain: Terrain,
  point: Point,
  cell_size: F64,
  eye: F64,
  width: Int,
  tilt: F64,
) -> Camera? {
  placement = placement_of(terrain, cell_size)
  look = Look { eye, width, up: tilt, down: tilt }
  camera_of(terrain, placement, placement.position(point), look) catch _ { return none }
}

fn expect_plain_answers(
  peaks: Peaks,
  camera: Camera,
  left: Size,
  count: Size = wedge_width,
) -> Swept {
  rays = List.filled_by(
    min(count, camera.width - left),
    k => Ray.of_column(camera.station.origin, left + k, camera.width),
  )
  swept = sweep(peaks, camera, rays)
  sights = camera.sights()
  var cut_short = 0
  for k, ray in rays {
    column = march(peaks, ray, sights)
    expect read_column(swept.wedge.runs(), k) == column.steps
    for step in column.steps {
      cell = column.ray.point(step).cell()
      tile =
        (cell.row >> tile_bits) * tiles_across(peaks.terrain.columns) + (cell.column >> tile_bits)
      expect swept.tiles.has(i32(tile))
    }

    cut_short += Int(column.ends_at_hole)
  }

  expect swept.cut_short == cut_short
  swept
}

test "a wedge has what marching each column alone gives" (seed: u64) {
  var rng = random.new(seed)
  terrain = random_terrain(edit rng, 90)
  cell_size = [0.1, 3.0, 30.0, 1000.0][rng.below(4)]
  (width, tilt) = [(360, 45.0), (1001, 10.0), (36_000, 1.0)][rng.below(3)]
  eye = [0.0, 15.0, 400.0][rng.below(3)]
  camera =
    camera_at(terrain, random_point(edit rng, terrain), cell_size, eye, width, tilt) else return
  _ = expect_plain_answers(
    Peaks(terrain),
    camera,
    wedge_width * rng.below(width.ceil_div(wedge_width)),
  )
}

test "ground whose relief is about a span, at the limits of height" {
  (base, relief) = (each(-max_height, max_height - span), each(span - 1, span))
  terrain =
    terrain_of(40, 40, (column, row) => base + relief * Int((column * 7 + row * 3) % 23 == 0))
  point = Point { x: 3 * one_cell, y: 36 * one_cell }
  camera = camera_at(terrain, point, 1000.0, 300.0, 360, 20.0) else panic("it's on the map")
  _ = expect_plain_answers(Peaks(terrain), camera, 0)
}

test "ground that exactly touches a line of sight stops it" {
  // On such small cells the Earth has no curve. From this height, the second row below level meets
  // the plain at exactly step 20.
  terrain = terrain_of(40, 40, (_, _) => 0)
  middle = Point { x: 20 * one_cell, y: 20 * one_cell }
  pitch = (camera_at(terrain, middle, 0.1, 0.0, 360, 5.0) else panic("it's on the map")).half_pitch
  eye = 3 * 20 * pitch + each(-1, 0, 1)
  camera = camera_at(terrain, middle, 0.1, F64(eye) / F64(100 * centimeter), 360, 5.0)
    else panic("it's on the map")
  expect camera.station.eye == eye and camera.station.bend == 0
  _ = expect_plain_answers(Peaks(terrain), camera, 0)
}

// A wedge of the widest picture is so narrow that all of it crosses a long plain together, in the
// longest skips. Those are for blocks of 512 cells, and the lone cell is on either side of
// one's edge.
test "a lone cell is never skipped, whichever way the wedge comes" {
  (length, lone, at) = (2100, each(300_000, hole), each(1023, 1024, 1535, 1536))
  quarter = each(0..4)
  (is_north_south, is_backward) = (quarter % 2 == 0, quarter is 0 | 3)
  (columns, rows) = if is_north_south { (3, length) } else { (length, 3) }
  cell = if is_north_south { (1, at) } else { (at, 1) }
  terrain = terrain_of(columns, rows, (column, row) => if (column, row) == cell { lone } else { 0 })
  (along, middle) = (if is_backward { length * one_cell - 1 } else { 0 }, 3 * one_cell / 2)
  point = if is_north_south { Point { x: middle, y: along } } else { Point { x: along, y: middle } }
  camera = camera_at(terrain, point, 10.0, 2000.0, 36_000, 1.0) else panic("it's on the map")

  // Nothing else is in view, so the march has only the lone cell to find.
  swept = expect_plain_answers(Peaks(terrain), camera, 9000 * quarter, 16)
  expect if lone == hole { swept.cut_short > 0 } else { swept.wedge.rows() > 0 }
}

test "a wedge that crosses the corners of the largest blocks finds what's in each" {
  spikes = [(511, 511), (512, 512), (1023, 1024), (1024, 1023), (1090, 1090)]
  terrain = terrain_of(1100, 1100, (column, row) => if spikes.has((column, row)) {
    199_000 + 12 * column
  } else {
    0
  })

  camera = camera_at(terrain, Point { x: 0, y: 0 }, 10.0, 2000.0, 36_000, 1.0)
    else panic("it's on the map")
  expect expect_plain_answers(Peaks(terrain), camera, 13_492, 16).wedge.rows() > 0
}

test "ground that's too far away for floats is found a column at a time" {
  // From this height, the lowest plain's horizon is 725 km away.
  terrain = terrain_of(900, 40, (column, _) => if column == 0 { max_height } else { -max_height })
  point = Point { x: 0, y: 20 * one_cell }
  camera = camera_at(terrain, point, 1000.0, 12_000.0, 36_000, 6.0) else panic("it's on the map")
  swept = expect_plain_answers(Peaks(terrain), camera, 9000, 16)
  expect read_column(swept.wedge.runs(), 0)?.last() is some(step)
    and not is_near_enough(camera, step)
}
