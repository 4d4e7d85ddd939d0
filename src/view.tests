import math { tau }
import random
import ./landscapes {
  Look, blend_slack, column_of, frame_of, model_drop, model_ground, placement_of, random_terrain,
  terrain_of, view_of,
}
import ./locating { Spot }
import ./placement { Position }
import ./terrain { Cell, hole, max_height }

fn View.spot(self, x: Size, y: Size) -> Spot? { frame_of(self).spot(column_of(self, x), y) }
fn View.skyline(self, x: Size) -> Size? { frame_of(self).skyline(column_of(self, x)) }

// The picture has 10 rows above level and 21 below.
const usual_look = Look { up: 10.0 }

test "a hill shows at its bearing, and its top names its cell" {
  // The hill is 300 m east and 400 m north, at 36.9 degrees.
  terrain = terrain_of(11, 11, (column, row) => if column == 8 and row == 1 { 6000 } else { 0 })
  view = view_of(terrain, 100.0, Position { east: 1550.0, north: 2550.0 }, usual_look)
  expect view.height == 31

  // It's 50 m above the eye, which is 5.7 pixels above level. Level is between rows 9 and 10.
  expect view.skyline(37) == 4 and view.spot(37, 3) is none
  expect view.spot(37, 4) is some(top)
    and top.point.cell() == Cell { column: 8, row: 1 }
    and top.distance == 500.0

  // The other way is flat to the map's edge, 690 m off and 0.8 pixels below level.
  expect view.skyline(217) == 11
}

test "the Earth's curve hides a far plain" {
  // From 100 m up, the horizon is 38.3 km away, and 0.3 degrees below level.
  terrain = terrain_of(1, 200, (_, _) => 0)
  look = Look { eye: 100.0, width: 36_000, up: 1.0, down: 1.0 }
  view = view_of(terrain, 1000.0, Position { east: 1500.0, north: 2001.0 }, look)
  expect view.skyline(0) == 130
  expect view.spot(0, 130) is some(spot) and spot.distance == 31_750.0
}

test "a lookout has to stand on known ground" {
  terrain = terrain_of(3, 1, (column, _) => if column == 2 { hole } else { 0 })
  expect view_of(terrain, 10.0, Position { east: 999.0, north: 2005.0 }, usual_look) fails :off_map
  expect view_of(terrain, 10.0, Position { east: 1025.0, north: 2005.0 }, usual_look) fails :on_hole
}

test "the longest rays, at the limits of height and cell size" {
  (floor, cell_size) = (each(-max_height, max_height), each(0.1, 1000.0))
  terrain = terrain_of(32_768, 1, (_, _) => floor)
  position = Position { east: 1000.0, north: 2000.05 }
  look = Look { eye: each(0.0, 12_000.0), up: 45.0, down: 45.0 }
  expect view_of(terrain, cell_size, position, look).spot(90, 0) is none
}

test "each pixel agrees with geometry that's done in floats" (seed: u64) {
  var rng = random.new(seed)
  terrain = random_terrain(edit rng, 40)
  cell_size = [3.0, 30.0, 300.0][rng.below(3)]
  placement = placement_of(terrain, cell_size)
  east = 1000.0 + rng.float() * F64(terrain.columns) * cell_size
  north = 2000.0 + rng.float() * F64(terrain.rows) * cell_size
  eye = 10.0 + (model_ground(terrain, placement, east, north) else return)
  view = view_of(terrain, cell_size, Position { east, north }, usual_look)

  for _ in 0..40 {
    (x, y) = (rng.below(360), rng.below(31))
    (sin, cos) = (F64(x).to_radians().sin(), F64(x).to_radians().cos())
    rise = (9.5 - F64(y)) * tau / 360.0
    spot = view.spot(x, y)
    var distance = 0.0
    loop {
      distance += cell_size / 4.0
      (there_east, there_north) = (east + distance * sin, north + distance * cos)
      ground = model_ground(terrain, placement, there_east, there_north) else {
        expect spot is none
        break
      }

      above_sight = ground - model_drop(distance) - (eye + rise * distance)
      if spot is some(seen) and seen.distance == distance {
        position = placement.position(seen.point)
        expect (position.east - there_east).abs() + (position.north - there_north).abs() < 0.001
        expect above_sight > -blend_slack
        break
      }

      expect above_sight < blend_slack
    }
  }
}
