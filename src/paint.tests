import random
import ./camera { Camera, Setup }
import ./landscapes { column_of, frame_of, placement_of, ppm_of, random_terrain, terrain_of }
import ./peaks { Peaks }
import ./placement { Position }
import ./ppm { Raster }
import ./source { Source }

// Looks from 30 m above the north-west cell. Cells are 20 m wide.
fn view_of(terrain: Terrain) -> View {
  placement = placement_of(terrain, 20.0)
  position = Position { east: 1010.0, north: 1990.0 + 20.0 * F64(terrain.rows) }
  setup = Setup { position, eye: 30.0, width: 360, up: 10.0, down: 20.0 }
  View.survey(Peaks(terrain), placement, Camera(terrain, placement, setup))
}

fn painted(
  view: View,
  terrain: Terrain,
  is_flat: Bool,
  color_at: fn(Int, Int) -> [u8; 3],
) -> Picture {
  source = Source.of(ppm_of(terrain.columns, terrain.rows, color_at))
  colors = Colors.read(Raster.open(source), view.tiles_in_view)
  var picture = Picture(view.width, 0, view.height)
  paint(edit picture, 0, view, colors, terrain, is_flat)
  picture
}

test "each ground pixel has the color of the cell that it names" (seed: u64) {
  var rng = random.new(seed)
  terrain = random_terrain(edit rng, 30)
  view = view_of(terrain)
  flat = painted(view, terrain, true, (x, y) => [u8(x), u8(y), 0])
  for x in 85..185 {
    column = column_of(view, x)
    for y in 0..view.height {
      color = flat.get(x, y)
      match frame_of(view).spot(column, y).map(spot => spot.point.cell()) {
        some(cell) =>
          expect (color.red, color.green, color.blue) == (u8(cell.column), u8(cell.row), 0)
        none => expect color == low_sky
      }
    }
  }
}

test "shading keeps ground and sky apart, and darkens a crest" {
  terrain = terrain_of(20, 1, (_, _) => 0)
  view = view_of(terrain)
  shaded = painted(view, terrain, false, (_, _) => [200, 0, 0])
  top = frame_of(view).skyline(column_of(view, 90)) else panic("there's ground to the east")
  expect shaded.get(90, top - 1).blue > 220 and shaded.get(90, top).blue < 10
  expect shaded.get(90, top).red < 130 and shaded.get(90, 30).red > 190
}

test "slopes that face south or west are the brighter ones" {
  (x, y) = each((1, 0), (0, -1))
  middle = Point { x: 2 * one_cell, y: 2 * one_cell }
  toward = terrain_of(4, 4, (column, row) => 500 * (x * column + y * row))
  away = terrain_of(4, 4, (column, row) => -500 * (x * column + y * row))
  expect sunlight(away, 10.0, middle) < 1.0 < sunlight(toward, 10.0, middle)
}
