import random
import ./landscapes { Look, column_of, frame_of, ppm_of, random_terrain, terrain_of, view_of }
import ./placement { Position }
import ./ppm { Raster }
import ./shading { shaded }
import ./source { Source }
import ./terrain { hole }

// Looks from 30 m above the north-west cell. Cells are 20 m wide.
fn corner_view(terrain: Terrain) -> View {
  position = Position { east: 1010.0, north: 1990.0 + 20.0 * F64(terrain.rows) }
  view_of(terrain, 20.0, position, Look { eye: 30.0, up: 10.0 })
}

fn painted(
  view: View,
  terrain: Terrain,
  is_flat: Bool,
  color_at: fn(Int, Int) -> [u8; 3],
) -> Picture {
  source = Source.of(ppm_of(terrain.columns, terrain.rows, color_at))
  colors = Colors.read(Raster.open(source), view.tiles_in_view)
  var picture = Picture(view.width, 0, view.height)
  Painter(view, terrain, colors, is_flat).paint(edit picture, 0)
  picture
}

test "each ground pixel has the color of the cell that it names" (seed: u64) {
  var rng = random.new(seed)
  terrain = random_terrain(edit rng, 30)
  view = corner_view(terrain)
  flat = painted(view, terrain, true, (x, y) => [u8(x), u8(y), 0])
  for x in 85..185 {
    column = column_of(view, x)
    for y in 0..view.height {
      color = flat.get(x, y)
      match frame_of(view).spot(column, y).map(spot => spot.point.cell()) {
        some(cell) =>
          expect (color.red, color.green, color.blue) == (u8(cell.column), u8(cell.row), 0)
        none => expect color == low_sky
      }
    }
  }
}

test "shading keeps ground and sky apart, and darkens a crest" {
  terrain = terrain_of(20, 1, (_, _) => 0)
  view = corner_view(terrain)
  shaded = painted(view, terrain, false, (_, _) => [200, 0, 0])
  top = frame_of(view).skyline(column_of(view, 90)) else panic("there's ground to the east")
  expect shaded.get(90, top - 1).blue > 220 and shaded.get(90, top).blue < 10
  expect shaded.get(90, top).red < 130 and shaded.get(90, 30).red > 190
}

test "every pixel has the color that shading it alone gives" (seed: u64) {
  var rng = random.new(seed)
  cell_size = [0.1, 10.0, 1000.0][rng.below(3)]

  // Bumps range from gentle to cliffs, and one cell may be a hole or a pit.
  bumps = [3, 300, 30_000, 40_000][rng.below(4)]
  odd = [0, hole, -40_000][rng.below(3)]
  terrain = terrain_of(66, 50, (column, row) => if (column, row) == (40, 32) {
    odd
  } else {
    rng.below(bumps)
  })

  position = Position { east: 1000.0 + 24.3 * cell_size, north: 2000.0 + 24.6 * cell_size }
  eye = F64(bumps) / 100.0 + 4.0 * cell_size
  view = view_of(terrain, cell_size, position, Look { eye, up: 1.0, down: 45.0 })
  source = Source.of(ppm_of(66, 50, (_, _) => [u8(rng.below(256)), u8(rng.below(256)), 250]))
  colors = Colors.read(Raster.open(source), view.tiles_in_view)

  top = rng.below(view.height)
  var picture = Picture(360, top, min(16, view.height - top))
  Painter(view, terrain, colors, false).paint(edit picture, 0)
  for x in 0..360 {
    column = column_of(view, x)
    for y in picture.top..picture.bottom() {
      above = column.steps.get(view.height - max(y, 1)) else 0
      expect picture.get(x, y) == match column.steps.get(view.height - 1 - y) {
        some(step) => shaded(cell_size, colors, terrain, column.ray, step, above)
        none => sky(y, view.height)
      }
    }
  }
}

// This asks nothing of shading.stet. Light and haze can't hide the change from black to white.
test "recoloring a cell changes just the shaded pixels that name it" (seed: u64) {
  var rng = random.new(seed)

  // The middle tiles are gentle, and so are shaded 16 pixels at a time.
  terrain = terrain_of(50, 50, (column, row) => 3 * column * row + rng.below(200))
  view = corner_view(terrain)
  frame = frame_of(view)
  column = column_of(view, 125 + rng.below(20))
  seen = column.ray.point(column.steps[column.steps.size - 1 - rng.below(5)]).cell()
  before = painted(view, terrain, false, (_, _) => [0, 0, 0])
  after = painted(
    view,
    terrain,
    false,
    (x, y) => [if (x, y) == (seen.column, seen.row) { u8(255) } else { 0 }; 3],
  )
  for x in 85..185 {
    pixels = column_of(view, x)
    for y in 0..view.height {
      is_named = frame.spot(pixels, y).map(spot => spot.point.cell()) == seen
      expect (after.get(x, y) != before.get(x, y)) == is_named
    }
  }
}
