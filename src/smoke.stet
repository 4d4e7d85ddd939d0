// Says where the fire under a smoke can be, from what a fire finder reads.
import ./crossing { Heading }
import ./directions
import ./landmarks { Landmark }
import ./peaks { Peaks }
import ./placement { Placement, Position, whole_meters }
import ./ray { Bearing, Ray, Step, distance_at }
import ./ridges { Ridge, hides, is_hidden, met_step_is_in_view }
import ./rounding { to_decimal }
import ./station { Station }
import ./stretch { Bound, Stretch, is_known, shows_between }

pub type Angle = F64 where -45.0 <= it <= 45.0, "has to be from -45 to 45 degrees"
pub type AngleError = F64 where 0.0 <= it <= 5.0, "has to be from 0 to 5 degrees"

// The degrees that an angle is taken to be out by, unless --error is given.
pub const default_error = 0.2

// angle is that of the lowest smoke in sight, and error is how far that may be out.
pub data Sighting { bearing: Bearing, angle: Angle, error: AngleError }

// The ground along a sighting's bearing that the fire can be on. heading is that bearing on the
// map, and ray is the same on the grid.
pub data Search {
  placement: Placement,
  heading: Heading,
  ray: Ray,
  stretch: Stretch,
  ridges: List<Ridge>,
}

pub fn Search.new(
  peaks: Peaks,
  placement: Placement,
  station: Station,
  sighting: Sighting,
) -> Search {
  // The fire is never left out.
  claim every tick: Int {
    if shows_between(
      peaks.terrain,
      result.ray,
      station.sight(sighting.angle - sighting.error),
      station.sight(sighting.angle + sighting.error),
      tick,
    ) {
      result.stretch.has(tick)
    }
  }

  // Every ridge given is in view, and all that it's said to hide is hidden.
  claim every ridge in result.ridges {
    hides(peaks.terrain, station, result.ray, ridge.crest, ridge.hides_to)
  }

  // Each is in the stretch, and what it hides is given to its end.
  claim every ridge in result.ridges {
    result.stretch.nearest.step <= ridge.crest < result.stretch.farthest.step
      and is_known(peaks.terrain, result.ray, ridge.hides_to)
      and not (is_known(peaks.terrain, result.ray, ridge.hides_to + 1)
        and is_hidden(peaks.terrain, station, result.ray, ridge.hides_to + 1))
  }

  // No ridge in the stretch is left out.
  claim every crest in result.stretch.nearest.step..result.stretch.farthest.step {
    if is_known(peaks.terrain, result.ray, crest + 4)
        and hides(peaks.terrain, station, result.ray, crest, crest + 4) {
      any ridge in result.ridges { ridge.crest == crest }
    }
  }

  ray = Ray.toward(station.origin, sighting.bearing.to_radians())
  low = station.sight(sighting.angle - sighting.error)
  high = station.sight(sighting.angle + sighting.error)
  stretch = Stretch(peaks, ray, low, high)

  // The farthest step is in view or the last that's known, so no ridge before it hides past it.
  proof met_step_is_in_view(peaks.terrain, station, ray, high, stretch.farthest.step)
  found = ridges.find(peaks.terrain, station, ray, stretch.nearest.step, stretch.farthest.step)
  heading = Heading { from: station.position, bearing: sighting.bearing }
  Search { placement, heading, ray, stretch, ridges: found }
}

// Returns lines of a name and a value. second is another lookout's bearing to the smoke.
pub fn Search.describe(self, second: Heading?, marks: [Landmark]) -> Text {
  var lines = "nearest   {@describe_bound(@stretch.nearest)}\n"
  lines.add("farthest  {@describe_bound(@stretch.farthest)}\n")
  for ridge in @ridges {
    place = @place(ridge.crest)
    end = distance_at(@placement.cell_size, ridge.hides_to).to_fixed(1)
    lines.add("ridge     {place.describe()}, hides to {end} m{place.directions(marks)}\n")
  }

  if second is some(theirs) { lines.add("crossing  {@describe_crossing(theirs, marks)}\n") }
  lines
}

fn Search.describe_bound(self, bound: Bound) -> Text {
  @place(bound.step).describe() + (bound.beyond.map(edge => ", or beyond {edge.text}") else "")
}

fn Search.describe_crossing(self, theirs: Heading, marks: [Landmark]) -> Text {
  distance = @heading.crossing(theirs) else return "none"
  place = Place { distance, position: @heading.position_at(distance) }
  "{place.describe()}, {@describe_fit(distance)}{place.directions(marks)}"
}

fn Search.describe_fit(self, distance: F64) -> Text {
  short_by = whole_meters(@place(@stretch.nearest.step).distance - distance)
  past_by = whole_meters(distance - @place(@stretch.farthest.step).distance)
  if short_by > 0.0 { return "{short_by.to_fixed(0)} m too near" }
  if past_by > 0.0 and @stretch.farthest.beyond is none { return "{past_by.to_fixed(0)} m too far" }
  "fits"
}

// A position on the bearing, and how many meters it is from the lookout.
data Place { distance: F64, position: Position }

fn Search.place(self, step: Step) -> Place {
  position = @placement.position(@ray.point(step))
  Place { distance: distance_at(@placement.cell_size, step), position }
}

fn Place.describe(self) -> Text {
  (east, north) = (to_decimal(@position.east, 1), to_decimal(@position.north, 1))
  "{@distance.to_fixed(1)} m at {east} east, {north} north"
}

fn Place.directions(self, marks: [Landmark]) -> Text {
  directions.describe(marks, @position).map(words => ", {words}") else ""
}
