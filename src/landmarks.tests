import math { tau }
import random
import ./landscapes {
  Look, ModelLine, blend_slack, camera_of, model_drop, model_ground, placement_of, random_terrain,
  terrain_of,
}
import ./terrain { hole }

fn judge_from(terrain: Terrain, cell_size: F64, position: Position, landmark: Landmark) -> Verdict {
  placement = placement_of(terrain, cell_size)
  judge(Peaks(terrain), placement, camera_of(terrain, placement, position), landmark)
}

// Looks east along a row of 100 m cells, from 10 m above the center of the first. Returns why a
// landmark that's this far away isn't seen, or none if it is.
fn reason_at(centimeters: [Int], distance: F64, height: F64) -> Reason? {
  terrain = terrain_of(centimeters.size, 1, (column, _) => centimeters[column])
  landmark = Landmark { name: "mast", east: 1050.0 + distance, north: 2050.0, height }
  match judge_from(terrain, 100.0, Position { east: 1050.0, north: 2050.0 }, landmark) {
    :seen(_) => none
    :unseen(reason) => reason
  }
}

test reason_at {
  // Over a ridge that's 20 m above the eye, the line of sight is 50 m up at twice the distance.
  [0, 0, 3000, 0, 0], 400.0, 49.9  => :hidden
  [0, 0, 3000, 0, 0], 400.0, 50.1  => none
  [0, 0, 3000, 0, 0], 200.0, 0.0   => none
  [0, 0, 3000, 0, 0], 230.0, 0.0   => :hidden
  [0, 0, 0, 0, 9000], 200.0, 0.0   => none
  [0, 0, hole, 0, 0], 400.0, 100.0 => :behind_hole
  [0, 0, hole, 0, 0], 200.0, 0.0   => :on_hole
  [0, 0, 0], 250.0, 0.0            => none
  [0, 0, 0], 250.1, 0.0            => :off_map
  [0, 0, 0], 100.0, 50.0           => :out_of_frame
  [0, 0, 0], 20.0, 0.0             => :out_of_frame
  [0, 0, 0], 0.0, 10.0             => :out_of_frame
}

test "a crest that's between two steps hides a landmark" {
  // The crest is 187.5 m away and 20 m above the eye, so 9 km away it hides all below 975 m. The
  // steps on either side of it find ground that's 3.75 m lower.
  terrain = terrain_of(100, 1, (column, _) => if column == 2 { 3000 } else { 0 })
  from = Position { east: 1062.5, north: 2050.0 }
  peak = Landmark { name: "peak", east: 10_062.5, north: 2050.0, height: each(850.0, 975.0) }
  expect judge_from(terrain, 100.0, from, peak) == :unseen(:hidden)
  expect judge_from(terrain, 100.0, from, Landmark { ..peak, height: 976.0 }) is :seen(_)
}

test "so does the corner of a hole" {
  // The ground is unknown to the south-east of (1250, 2250). The line cuts 3 m across that corner.
  terrain = terrain_of(5, 5, (column, row) => if column == 3 and row == 3 { hole } else { 0 })
  mast = Landmark { name: "mast", east: 1452.0, north: 2450.0, height: 10.0 }
  expect judge_from(terrain, 100.0, Position { east: 1052.0, north: 2050.0 }, mast)
    == :unseen(:behind_hole)
}

test "an eye that's on the ground isn't hidden by its own footing" {
  terrain = terrain_of(3, 3, (column, row) => if column == 1 and row == 1 { 2000 } else { 0 })
  placement = placement_of(terrain, 100.0)
  camera =
    camera_of(terrain, placement, Position { east: 1150.0, north: 2150.0 }, Look { eye: 0.0 })
  (east, north) = (each(1010.0, 1150.0, 1290.0), each(2010.0, 2290.0))
  barn = Landmark { name: "barn", east, north, height: 0.0 }
  expect judge(Peaks(terrain), placement, camera, barn) is :seen(_)
}

test "the Earth's curve hides a low landmark on a plain" {
  // The horizon is 12.1 km away, and hides 21.9 m at 30 km.
  plain = List.filled(400, 0)
  expect reason_at(plain, 30_000.0, 21.5) == :hidden and reason_at(plain, 30_000.0, 22.3) is none
}

test "a landmark's angle allows for the Earth's curve" {
  // This top is level with the eye on the map, but has fallen away by 6.8 m at 10 km.
  plain = terrain_of(101, 1, (_, _) => 0)
  mast = Landmark { name: "mast", east: 11_050.0, north: 2050.0, height: 10.0 }
  expected = (-model_drop(10_000.0) / 10_000.0).atan().to_degrees()
  expect judge_from(plain, 100.0, Position { east: 1050.0, north: 2050.0 }, mast) is :seen(aim)
    and (aim.angle() - expected).abs() < 1e-5
}

test "a landmark is seen just when it clears the nearer ground, in floats" (seed: u64) {
  var rng = random.new(seed)
  terrain = random_terrain(edit rng, 60)
  placement = placement_of(terrain, 30.0)
  (across, down) = (30.0 * F64(terrain.columns), 30.0 * F64(terrain.rows))
  from = Position { east: 1000.0 + rng.float() * across, north: 2000.0 + rng.float() * down }
  eye = 10.0 + (model_ground(terrain, placement, from.east, from.north) else return)
  for _ in 0..12 {
    (east, north) = (1000.0 + rng.float() * across, 2000.0 + rng.float() * down)
    height = F64(rng.below(2) * rng.below(40))
    top = height + (model_ground(terrain, placement, east, north) else continue)
    (to_east, to_north) = (east - from.east, north - from.north)
    distance = (to_east * to_east + to_north * to_north).sqrt()
    rise = (top - model_drop(distance) - eye) / distance

    line = ModelLine { from, east: to_east / distance, north: to_north / distance, eye, rise }
    (worst, unknown) = line.passage(terrain, placement, 30.0 / 64.0, distance - 30.0 / 8.0)

    match judge_from(terrain, 30.0, from, Landmark { name: "mast", east, north, height }) {
      :seen(aim) => {
        expect worst < blend_slack and unknown < 2.0 * 30.0 / 4096.0
        expect (aim.distance - distance).abs() < 0.001
        bearing = F64(aim.x).to_radians()
        expect (bearing.sin() * to_east + bearing.cos() * to_north) / distance
          >= (0.501).to_radians().cos()
        expect ((20.5 - F64(aim.y)) * tau / 360.0 - rise).abs()
          <= tau / 720.0 + blend_slack / distance

        heading = aim.bearing().to_radians()
        expect 0.0 <= aim.bearing() < 360.0
        expect (distance * heading.sin() - to_east).hypot(distance * heading.cos() - to_north)
          < 0.001
        expect (aim.angle().to_radians().tan() - rise).abs() <= blend_slack / distance
      }
      :unseen(:hidden) => expect worst > -blend_slack
      :unseen(:behind_hole) => expect unknown > 0.0
      :unseen(reason) =>
        expect reason == :out_of_frame and rise.abs() > 0.36 - blend_slack / distance
    }
  }
}

test "at any distance over a centimeter, a landmark on a plain is seen just if it's in the picture" (
  seed: u64,
) {
  var rng = random.new(seed)
  plain = terrain_of(5, 5, (_, _) => 0)
  cell_size = [0.1, 3.0, 90.0, 1000.0][rng.below(4)]
  from = Position { east: 1000.0 + 2.5 * cell_size, north: 2000.0 + 2.5 * cell_size }
  for _ in 0..20 {
    // Each tenfold range of distances is as likely as another, up to two cells.
    distance = 0.01001 * (199.0 * cell_size).pow(rng.float())
    (bearing, rise) = (tau * rng.float(), rng.float() - 0.5)
    (east, north) = (from.east + distance * bearing.sin(), from.north + distance * bearing.cos())
    height = 10.0 + rise * distance + model_drop(distance)
    if height < 0.1 { continue }

    // The picture has 21 rows each way, and a position is good to a micrometer.
    (edge, slack) = (21.0 * tau / 360.0, 1e-4)
    match judge_from(plain, cell_size, from, Landmark { name: "mast", east, north, height }) {
      :seen(aim) => {
        expect rise.abs() < edge + slack and (aim.angle().to_radians().tan() - rise).abs() < slack
        expect (aim.bearing().to_radians() - bearing).cos() > slack.cos()
        expect (aim.distance - distance).abs() < 1e-6
        expect ((20.5 - F64(aim.y)) * tau / 360.0 - rise).abs() < tau / 720.0 + slack
      }
      :unseen(reason) => expect reason == :out_of_frame and rise.abs() > edge - slack
    }
  }
}

test "a landmark within a centimeter is at the lookout, whatever the cells' size" {
  (plain, cell_size) = (terrain_of(3, 3, (_, _) => 0), each(0.1, 30.0, 1000.0))
  from = Position { east: 1000.15, north: 2000.15 }
  (east, north) = each((1.0, 0.0), (0.0, -1.0), (-0.6, 0.8))
  meters = each(0.0, 0.005, 0.01, 0.0101)
  mast = Landmark {
    name: "mast",
    east: from.east + meters * east,
    north: from.north + meters * north,
    height: 10.0,
  }

  verdict = judge_from(plain, cell_size, from, mast)
  expect if meters <= 0.01 { verdict == :unseen(:out_of_frame) } else { verdict is :seen(_) }

  // This is about the steepest line that there can be.
  expect judge_from(plain, cell_size, from, Landmark { ..mast, height: 12_000.0 })
    == :unseen(:out_of_frame)
}

test "a list is read by its columns' names, and heights may be left out" {
  expect parse("north,name,east\n2,\"Knob, Little\", 1.5\n")
    == [Landmark { name: "Knob, Little", east: 1.5, north: 2.0, height: none }]
  expect parse("name,east,north,height\nA,1,2,\nB,1,2,30").map(mark => mark.height) == [none, 30.0]
  expect parse(
    "name,east,north,height\n{each("A,x,2,", "A,1,2,-1", " ,1,2,", "A,1e99,2,")}"
  ) fails csv.RecordError { line: 2, .. }
}

test "a column of heights that's headed Height isn't ignored" {
  expect parse("name,east,north,Height\nMast,1,2,30") fails csv.RecordError { line: 1, .. }
}

test "however a heading is dressed, its column is read or the list is refused" {
  var headings: List<Text> = ["name", "east", "north", "height"]
  column = each(0..4)
  plain = copy headings[column]
  cased = each(copy plain, plain.upper_ascii(), plain[..1].upper_ascii() + plain[1..])
  headings[column] = "{each("", " ")}{cased}{each("", " ", "s", "_m", " (m)")}"
  text = "{each("", "\u{feff}", "\n")}{headings.reversed().join(",")},id\n30,2,1,Mast,7"
  marks = parse(text) catch csv.RecordError(_) {
    expect headings[column].trim() != plain
    return
  }

  expect marks == [Landmark { name: "Mast", east: 1.0, north: 2.0, height: 30.0 }]
}
