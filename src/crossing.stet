// Finds where a second lookout's bearing crosses ours.
import ./placement { Position, micrometer }
import ./ray { Bearing }

// A lookout may be off the map. This only keeps the arithmetic from overflowing.
pub type Anywhere = F64 where it.abs() <= 1e300, "has to be within 1e300 meters of 0"

// Bearings that are closer than this to parallel give no useful crossing. It's a hair under 5
// degrees, since floats put 8.2 a little less than that from 3.2.
const min_degrees_apart = 5.0 - 1e-11

// A bearing, and where it was taken from.
pub data Heading { from: Position, bearing: Bearing }

pub fn Heading.position_at(self, distance: F64) -> Position {
  radians = @bearing.to_radians()
  Position {
    east: @from.east + distance * radians.sin(),
    north: @from.north + distance * radians.cos(),
  }
}

// Returns how many meters along this heading the other crosses it. It's none unless that's ahead of
// both lookouts.
pub fn Heading.crossing(self, other: Heading) -> F64? {
  turn = @bearing - other.bearing
  apart = turn.floor_mod(180.0)
  if min(apart, 180.0 - apart) < min_degrees_apart { return none }

  sine = turn.to_radians().sin()
  ours = -other.offset_of(@from) / sine
  theirs = @offset_of(other.from) / sine
  if ours > micrometer and theirs > micrometer { ours } else { none }
}

// How many meters to the right of this heading a position is.
fn Heading.offset_of(self, position: Position) -> F64 {
  radians = @bearing.to_radians()
  (position.east - @from.east) * radians.cos() - (position.north - @from.north) * radians.sin()
}
