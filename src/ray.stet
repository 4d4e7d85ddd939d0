// The two halves of a line of sight: a Ray is its track across the grid, and a Sight its altitude.
// Both are measured in steps from the lookout.
import math { tau }
import ./placement { CellSize }
import ./terrain { Point, Side, centimeter, max_height, one_cell }

pub const steps_per_cell = 4
pub const step_length = one_cell / steps_per_cell

// This is more than the diagonal of the largest grid.
pub const max_steps = 1 << 18

pub type Step = Int where 0 <= it <= max_steps
pub type Step32 = i32 where 0 <= it <= max_steps
type Stride = Int where -step_length <= it <= step_length
pub type Stride32 = i32 where -step_length <= it <= step_length

// Returns how many meters a step is from the lookout, across the map.
pub fn distance_at(cell_size: CellSize, step: Step) -> F64 {
  F64(step) * cell_size / F64(steps_per_cell)
}

// This is clockwise from north.
pub type Bearing = F64 where 0.0 <= it <= 360.0, "has to be from 0 to 360 degrees"

// Each step moves the ray by x and y. The oldest pictures have this saved (first_layout.stet).
pub data Ray { origin: Point, x: Stride, y: Stride }

// The bearing is in radians, clockwise from north.
pub fn Ray.toward(origin: Point, bearing: F64) -> Ray {
  Ray { origin, x: to_stride(bearing.sin()), y: to_stride(-bearing.cos()) }
}

// The ray of one column in a picture of the full circle. The middle of column 0 is due north.
pub fn Ray.of_column(origin: Point, x: Int, width: Int) -> Ray {
  claim result.origin == origin

  Ray.toward(origin, tau * F64(x) / F64(width))
}

fn to_stride(share: F64) -> Stride {
  (share * F64(step_length)).round().to_int(-step_length, step_length)
    else panic("a bearing is finite")
}

pub fn Ray.x_at(self, step: Step) -> Int { @origin.x + @x * step }
pub fn Ray.y_at(self, step: Step) -> Int { @origin.y + @y * step }
pub fn Ray.point(self, step: Step) -> Point { Point { x: @x_at(step), y: @y_at(step) } }

// Returns the first step that's off a grid of this size.
pub fn Ray.exit(self, columns: Side, rows: Side) -> Step {
  claim every step in 0..result {
    0 <= @origin.x + @x * step < columns * one_cell and 0 <= @origin.y + @y * step < rows * one_cell
  }

  claim if @origin.x < columns * one_cell and @origin.y < rows * one_cell {
    every step in result..max_steps {
      not (0 <= @origin.x + @x * step < columns * one_cell
        and 0 <= @origin.y + @y * step < rows * one_cell)
    }
  }

  min(steps_within(@origin.x, @x, columns * one_cell), steps_within(@origin.y, @y, rows * one_cell))
}

fn steps_within(start: Size, stride: Stride, limit: Size) -> Step {
  if start >= limit { return 0 }
  if stride == 0 { return max_steps }
  room = if stride > 0 { limit - 1 - start } else { start }
  min(room / stride.abs() + 1, max_steps)
}

// An eye or a landmark may be as far above the ground as the ground is above the sea.
pub type Eye = Int where -max_height * centimeter <= it <= 2 * max_height * centimeter

// These allow a slope of over 60 degrees, and the Earth's curve, on the largest cells.
pub const max_slope = 1 << 40
pub const max_bend = 1 << 23
pub type Slope = Int where -max_slope <= it <= max_slope
pub type Bend = Int where 0 <= it <= max_bend

// The grid is flat, so the Earth's curve shows as a line of sight that bends upward.
pub data Sight { eye: Eye, slope: Slope, bend: Bend }

pub fn Sight.altitude(self, step: Step) -> Int { @eye + @slope * step + @bend * (step * step) }

// Returns an altitude that the line doesn't go below, from the first step to the last.
pub fn Sight.floor(self, first: Step, last: Step) -> Int {
  claim every step in first..=last { result <= @eye + @slope * step + @bend * (step * step) }

  @eye + min(@slope * first, @slope * last) + @bend * (first * first)
}

// Whether each line starts at least as high as those before it, and is at least as steep.
pub spec fn are_rising(sights: [Sight]) -> Bool {
  every high in 0..sights.size {
    every low in 0..high {
      sights[low].eye <= sights[high].eye
        and sights[low].bend == sights[high].bend
        and sights[low].slope <= sights[high].slope
    }
  }
}
