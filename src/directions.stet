// Gives a position as a crew would, by its distance and direction from the closest landmark.
import math { tau }
import printf
import ./compass { points }
import ./landmarks { Landmark }
import ./placement { Position, micrometer, whole_meters }

// Returns words such as "320 m NE of Elk Knob", or none if there are no landmarks.
pub fn describe(marks: [Landmark], position: Position) -> Text? {
  distances = marks.map(mark => (position.east - mark.east).hypot(position.north - mark.north))
  least = try distances.min()
  closest = distances.find_where(distance => distance <= least + micrometer)
    else panic("the least is one of them")

  (mark, meters) = (marks[closest], whole_meters(distances[closest]))
  point = if meters == 0.0 { "N" } else { compass_point(mark.position(), position) }
  "{meters.to_fixed(0)} m {point} of {printf.replace_control_chars(mark.name)}"
}

fn compass_point(from: Position, to: Position) -> Str {
  eighths = (to.east - from.east).atan2(to.north - from.north) / tau * 8.0
  points[(eighths.round().to_int() else panic("positions are finite")).floor_mod(8)]
}
