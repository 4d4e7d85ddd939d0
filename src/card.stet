// The card that a fire finder is checked against: a CSV of the landmarks in view, by bearing.
import ./landmarks { Seen }
import ./placement { micrometer }
import ./rounding { to_decimal }

const heading = "name,east,north,height,bearing,angle,distance\n"

pub fn text(seen: [Seen]) -> Text { heading + lines(seen).join("") }

fn lines(seen: [Seen]) -> List<Text> {
  // Each landmark has its line, and there's no other.
  claim is_permutation(result, seen.map(one => line(one)))

  seen.sorted_by(one => written_bearing(one)).map(one => line(one))
}

// This is in hundredths of a degree.
fn written_bearing(seen: Seen) -> Int {
  ((seen.aim.bearing() * 100.0).round().to_int() else panic("a bearing is finite")) % 36_000
}

fn line(seen: Seen) -> Text {
  Seen { mark, aim } = seen
  bearing = written_bearing(seen)

  // The distance comes from the grid's fixed point, so an exact half can be a hair short. This
  // makes it round up.
  distance = aim.distance + micrometer
  cells = [
    quoted(mark.name),
    to_decimal(mark.east, 1),
    to_decimal(mark.north, 1),
    to_decimal(mark.height else 0.0, 1),
    "{bearing / 100}.{(bearing % 100).zero_pad(2)}",
    to_decimal(aim.angle(), 2),
    to_decimal(distance, 1),
  ]

  cells.join(",") + "\n"
}

const needs_quotes = ascii_set(",\"\r\n")

// A csv.Writer would also quote a name that begins with a byte-order mark.
fn quoted(name: Str) -> Text {
  if name.find_in(needs_quotes) is none { name } else { "\"" + name.replace("\"", "\"\"") + "\"" }
}
