import ./landscapes { mark }

fn from_knob(east: F64, north: F64) -> Text? {
  describe([mark("Knob", 1000.0, 2000.0)], Position { east: 1000.0 + east, north: 2000.0 + north })
}

test "a position is given from the landmark, in whole meters and the closest compass point" {
  for (east, north, expected) in [
    (0.0, 100.0, "100 m N"),
    (100.0, 100.0, "141 m NE"),
    (100.0, 0.0, "100 m E"),
    (100.0, -100.0, "141 m SE"),
    (0.0, -100.0, "100 m S"),
    (-100.0, -100.0, "141 m SW"),
    (-100.0, 0.0, "100 m W"),
    (-100.0, 100.0, "141 m NW"),

    // The points change over at 22.5 degrees, which is 41.4 m aside in 100.
    (41.0, 100.0, "108 m N"),
    (42.0, 100.0, "108 m NE"),
    (-41.0, 100.0, "108 m N"),
    (-42.0, 100.0, "108 m NW"),
    (-41.0, -100.0, "108 m S"),
    (41.0, -100.0, "108 m S"),

    (0.0, 0.0, "0 m N"),
    (0.0, -0.49, "0 m N"),
    (0.0, -0.5, "1 m S"),
  ] {
    expect from_knob(east, north) == "{expected} of Knob"
  }
}

test "the closest landmark is chosen before rounding, and the first on a tie" {
  here = Position { east: 0.3, north: 0.0 }
  (west, east) = (mark("West", -100.1, 0.0), mark("East", 100.7, 0.0))
  expect describe([west, east], here) == "100 m E of West"
  expect describe([east, west], here) == "100 m W of East"
  expect describe([west, east, mark("North", 0.3, 100.39)], here) == "100 m S of North"
  expect describe([], here) is none
}

test "a name can't add a line" {
  words = describe([mark("Knob\nridge", 0.0, 0.0)], Position { east: 0.0, north: 0.0 })
  expect words is some(text) and text.lines().size == 1
}
