// Where the lookout stands, and what all of its lines of sight have in common. This is where meters
// and degrees become the march's fixed point.
import ./placement { Placement, Position }
import ./ray { Bend, Eye, Sight, steps_per_cell }
import ./rounding { rounded }
import ./terrain { Point, Terrain, centimeter }

const earth_radius = 6_371_000.0

// Air bends light downward, which undoes this share of the Earth's curve. It's the usual figure in
// surveying.
const refraction = 0.13

pub const meter = 100 * centimeter

// A height above the ground.
pub type Clearance = F64 where 0.0 <= it <= 12_000.0, "has to be from 0 to 12000 meters"

// A step is at most a quarter of the largest cell.
type StepMeters = F64 where 0.0 < it <= 250.0

pub type Misplaced = off_map | on_hole

// position is as it was given, and origin is the grid's point for it. eye is an altitude, and bend
// is the Earth's curve.
pub data Station {
  position: Position,
  origin: Point,
  step_meters: StepMeters,
  eye: Eye,
  bend: Bend,
}

pub fn Station.new(
  terrain: Terrain,
  placement: Placement,
  position: Position,
  eye: Clearance,
) -> Station fails Misplaced {
  claim if succeeds {
    placement.point(position) == result.origin
      and terrain.surface(result.origin.x, result.origin.y) is some(ground)
      and result.eye == ground + to_altitude(eye)
  }

  origin = placement.point(position) else fail :off_map
  ground = terrain.ground(origin) else fail :on_hole
  step_meters = placement.cell_size / F64(steps_per_cell)
  Station {
    position,
    origin,
    step_meters,
    eye: ground + to_altitude(eye),
    bend: to_altitude(step_meters * step_meters * (1.0 - refraction) / (2.0 * earth_radius)),
  }
}

// Returns the line of sight that's this far above level.
pub fn Station.sight(self, degrees: F64) -> Sight {
  Sight { eye: @eye, slope: to_altitude(@step_meters * degrees.to_radians().tan()), bend: @bend }
}

pub fn to_altitude(meters: F64) -> Int {
  claim if meters.abs() <= 12_000.0 {
    (F64(result) - meters * 100.0 * F64(centimeter)).abs() <= 2.0
  }

  rounded(meters * F64(meter))
}
