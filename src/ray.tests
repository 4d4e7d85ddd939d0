import math { pi }
import ./terrain { Cell }

const middle = Point { x: 5 * one_cell / 2, y: 5 * one_cell / 2 }

test "bearings go clockwise from north" {
  cells =
    [0.0, 0.5, 1.0, 1.5].map(half_turns => Ray.toward(middle, half_turns * pi).point(8).cell())
  expect cells.map(cell => (cell.column, cell.row)) == [(2, 0), (4, 2), (2, 4), (0, 2)]
}

test "a ray is on the grid until its exit" (degrees: u16, x: u32, y: u32) {
  origin = Point { x: Int(x) * 7, y: Int(y) * 3 }
  ray = Ray.toward(origin, F64(degrees).to_radians())
  exit = ray.exit(7, 3)
  for step in 0..=exit {
    is_on_grid = 0 <= ray.x_at(step) < 7 * one_cell and 0 <= ray.y_at(step) < 3 * one_cell
    expect is_on_grid == (step < exit)
  }
}

test "a ray crosses the largest grid from corner to corner" {
  ray = Ray.toward(Point { x: 0, y: 0 }, 0.75 * pi)
  expect ray.point(ray.exit(32_768, 32_768) - 1).cell() == Cell { column: 32_767, row: 32_767 }
}

expect Ray { origin: Point { x: 7 * one_cell, y: 0 }, x: -1, y: 0 }.exit(7, 3) == 0
