import ./landscapes { terrain_of }

// Returns the ground in centimeters, at a point that's given in quarters of a cell.
fn ground_at(terrain: Terrain, x: Int, y: Int) -> Int? {
  point = Point { x: x * one_cell / 4, y: y * one_cell / 4 }
  terrain.ground(point).map(altitude => altitude / centimeter)
}

fn square() -> Terrain {
  terrain_of(2, 2, (column, row) => [0, 400, -800, 1600][2 * row + column])
}

test "the ground passes through the center of each cell" {
  expect ground_at(square(), 2, 2) == 0 and ground_at(square(), 6, 2) == 400
  expect ground_at(square(), 2, 6) == -800 and ground_at(square(), 6, 6) == 1600
}

test "the ground is blended between centers" {
  expect ground_at(square(), 3, 2) == 100
  expect ground_at(square(), 2, 5) == -600
  expect ground_at(square(), 4, 4) == 300
}

test "the ground runs level from the outer centers to the edge" {
  expect ground_at(square(), 0, 0) == 0 and ground_at(square(), 7, 7) == 1600
  expect ground_at(square(), 0, 4) == -400
}

test "there's no ground between a hole and the centers around it" {
  strip = terrain_of(4, 1, (column, _) => [5, 5, hole, 5][column])
  expect ground_at(strip, 5, 2) == 5 and ground_at(strip, 14, 2) == 5
  expect ground_at(strip, each(6..14), 2) is none
}

test "a point belongs to the cell that it's inside" {
  expect Point { x: one_cell - 1, y: one_cell }.cell() == Cell { column: 0, row: 1 }
}
