// Says where the fire under a smoke can be, from what a fire finder reads.
import ./camera { Station }
import ./panorama { Spot, to_decimal }
import ./peaks { Peaks }
import ./placement { Placement, Position }
import ./ray { Bearing, Ray, Step }
import ./stretch { Bound, Stretch }

pub type Angle = F64 where -45.0 <= it <= 45.0, "has to be from -45 to 45 degrees"
pub type AngleError = F64 where 0.0 <= it <= 5.0, "has to be from 0 to 5 degrees"

// angle is that of the lowest smoke in sight, and error is how far that may be out.
pub data Reading { bearing: Bearing, angle: Angle, error: AngleError }

// The ground along a reading's bearing that the fire can be on.
pub data Search { placement: Placement, ray: Ray, stretch: Stretch }

pub fn Search.new(
  peaks: Peaks,
  placement: Placement,
  station: Station,
  reading: Reading,
) -> Search {
  ray = Ray.toward(station.origin, reading.bearing.to_radians())
  low = station.sight(reading.angle - reading.error)
  high = station.sight(reading.angle + reading.error)
  Search { placement, ray, stretch: Stretch(peaks, ray, low, high) }
}

// Returns lines of a name and a value.
pub fn Search.describe(self) -> Text {
  "nearest   {@describe_bound(@stretch.nearest)}\n"
    + "farthest  {@describe_bound(@stretch.farthest)}\n"
}

fn Search.describe_bound(self, bound: Bound) -> Text {
  @place(bound.step).describe() + (bound.beyond.map(edge => ", or beyond {edge.text}") else "")
}

// A position on the bearing, and how many meters it is from the lookout.
data Place { distance: F64, position: Position }

fn Search.place(self, step: Step) -> Place {
  spot = Spot(@placement, @ray, step)
  Place { distance: spot.distance, position: @placement.position(spot.point) }
}

fn Place.describe(self) -> Text {
  (east, north) = (to_decimal(@position.east, 1), to_decimal(@position.north, 1))
  "{@distance.to_fixed(1)} m at {east} east, {north} north"
}
