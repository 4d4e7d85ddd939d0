import random

fn heading(east: F64, north: F64, bearing: F64) -> Heading {
  Heading { from: Position { east, north }, bearing }
}

// Our lookout is at (0, 0). Returns the distance to the crossing, in whole meters.
fn crossed(ours: F64, east: F64, north: F64, theirs: F64) -> Int? {
  meters = try heading(0.0, 0.0, ours).crossing(heading(east, north, theirs))
  meters.round().to_int()
}

test crossed {
  90.0, 300.0, 400.0, 180.0   => 300
  0.0, 300.0, 400.0, 270.0    => 400
  360.0, -300.0, 100.0, 45.0  => 400

  // These cross behind us, behind them, and behind both.
  270.0, 300.0, 400.0, 180.0  => none
  90.0, 300.0, 400.0, 0.0     => none
  270.0, 300.0, 400.0, 0.0    => none

  // Five degrees from parallel is just enough, side by side, face to face or across north.
  90.0, 0.0, 100.0, 95.0      => 1143
  90.0, 0.0, 100.0, 94.99     => none
  90.0, 2000.0, 100.0, 265.0  => 857
  90.0, 2000.0, 100.0, 265.01 => none
  0.0, 100.0, 0.0, 355.0      => 1143
  0.0, 100.0, 0.0, 355.01     => none
  90.0, 2000.0, 0.0, 270.0    => none
}

test "a crossing at either lookout isn't ahead of it" {
  for eighth in 0..8 {
    (east, north) = [(0, 1), (1, 1), (1, 0), (1, -1), (0, -1), (-1, -1), (-1, 0), (-1, 1)][eighth]
    toward_other = heading(512_015.0, 4_411_985.0, 45.0 * F64(eighth))
    for bearing in 0..=360 {
      other = heading(512_015.0 + 9e3 * F64(east), 4_411_985.0 + 9e3 * F64(north), F64(bearing))
      expect toward_other.crossing(other) is none and other.crossing(toward_other) is none
    }
  }
}

test "bearings that are written five degrees apart always cross" {
  for hundredths in 0..=35_500 {
    ours = heading(0.0, 0.0, F64(hundredths) / 100.0)
    left = Heading { ..ours, bearing: (ours.bearing + 270.0).floor_mod(360.0) }.position_at(100.0)
    expect ours.crossing(Heading { from: left, bearing: F64(hundredths + 500) / 100.0 }) is not none
  }
}

test "two lookouts that sight one fire cross at it" (seed: u64) {
  var rng = random.new(seed)
  (east, north) = (9e4 * rng.float() - 4e4, 9e4 * rng.float() - 4e4)
  sightings = List.filled_by(2, _ => {
    (x, y) = (9e4 * rng.float() - 4e4, 9e4 * rng.float() - 4e4)
    heading(x, y, (east - x).atan2(north - y).to_degrees().floor_mod(360.0))
  })

  (ours, theirs) = (sightings[0], sightings[1])
  if (ours.bearing - theirs.bearing).to_radians().sin().abs() < 5.0.to_radians().sin() {
    expect ours.crossing(theirs) is none
  } else {
    expect ours.crossing(theirs) is some(distance)
      and distance.is_near((east - ours.from.east).hypot(north - ours.from.north), 0.001)
      and ours.position_at(distance).east.is_near(east, 0.001)
      and ours.position_at(distance).north.is_near(north, 0.001)
  }
}
