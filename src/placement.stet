// Ties the grid to the map, whose coordinates are meters east and north.
import ./terrain { Coordinate, Point, Side, one_cell }

pub type CellSize = F64 where 0.1 <= it <= 1000.0, "has to be from 0.1 to 1000 meters"
pub type Meters = F64 where -1e9 <= it <= 1e9, "has to be within a billion meters of 0"

pub data Position { east: F64, north: F64 }

// Lengths that are this close count as equal, so that the noise of rounding never settles a tie.
pub const micrometer = 1e-6

// A half rounds up.
pub fn whole_meters(meters: F64) -> F64 { (meters + 0.5 + micrometer).floor() }

// west and south are the grid's outer edges. It's saved in pictures.
pub data Placement { columns: Side, rows: Side, west: Meters, south: Meters, cell_size: CellSize }

// Returns none for a position that's off the grid. Its edges are on it.
pub fn Placement.point(self, position: Position) -> Point? {
  claim if result is some(point) and position.east.abs() <= 1e9 and position.north.abs() <= 1e9 {
    (@position(point).east - position.east).abs() <= 0.001
      and (@position(point).north - position.north).abs() <= 0.001
  }

  // All that the grid covers is on it, up to and including each edge.
  claim if @west <= position.east <= @west + F64(@columns) * @cell_size
      and @south <= position.north <= @south + F64(@rows) * @cell_size {
    result is not none
  }

  x = try @to_coordinate((position.east - @west) / @cell_size, @columns)
  y = try @to_coordinate(F64(@rows) - (position.north - @south) / @cell_size, @rows)
  Point { x, y }
}

pub fn Placement.position(self, point: Point) -> Position {
  Position {
    east: @west + F64(point.x) / F64(one_cell) * @cell_size,
    north: @south + (F64(@rows) - F64(point.y) / F64(one_cell)) * @cell_size,
  }
}

// Describes the area that the grid covers, for a message.
pub fn Placement.extent(self) -> Text {
  east = @west + F64(@columns) * @cell_size
  north = @south + F64(@rows) * @cell_size
  "{@west.to_fixed(1)} to {east.to_fixed(1)} east, and {@south.to_fixed(1)} to {north.to_fixed(1)} north"
}

// A coordinate stops just short of the grid's far edge, so its last one stands for that edge.
fn Placement.to_coordinate(self, cells: F64, side: Side) -> Coordinate? {
  claim if result is some(coordinate) {
    (F64(coordinate) / F64(one_cell) - cells).abs() * @cell_size <= 10.0 * micrometer
  }

  slack = micrometer / @cell_size
  if not (-slack <= cells <= F64(side) + slack) { return none }
  (cells * F64(one_cell)).floor().to_int_clamped(0, side * one_cell - 1)
}
