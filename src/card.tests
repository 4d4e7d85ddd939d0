import ./landmarks { Landmark, judge }
import ./landscapes { camera_of, mark, placement_of, terrain_of }
import ./peaks { Peaks }
import ./placement { Placement, Position }

// The lookout is at (0, 0), with its eye 10 m above a plain of 100 m cells.
fn card_of(marks: [Landmark]) -> Text {
  plain = terrain_of(21, 21, (_, _) => 0)
  placement = Placement { ..placement_of(plain, 100.0), west: -1030.0, south: -1030.0 }
  camera = camera_of(plain, placement, Position { east: 0.0, north: 0.0 })
  peaks = Peaks(plain)
  text(marks.map(listed => {
    :seen(aim) = judge(peaks, placement, camera, listed) else panic("nothing is in the way")
    Seen { mark: listed, aim }
  }))
}

fn line_of(landmark: Landmark) -> Text { card_of([landmark]).trim_prefix(heading) }

expect card_of([]) == "name,east,north,height,bearing,angle,distance\n"

test "a line gives the place as listed, and the sighting of the top" {
  for (east, north, height, expected) in [
    (300.0, 400.0, 0.0, "300.0,400.0,0.0,36.87,-1.15,500.0"),
    (300.0, -400.0, 60.0, "300.0,-400.0,60.0,143.13,5.71,500.0"),
    (-300.0, -400.0, 12.34, "-300.0,-400.0,12.3,216.87,0.27,500.0"),
    (-300.0, 400.0, 0.0, "-300.0,400.0,0.0,323.13,-1.15,500.0"),
    (0.0, -500.0, 0.0, "0.0,-500.0,0.0,180.00,-1.15,500.0"),

    // The bearing rounds to 360.00 from 0.0436 m west of north.
    (-0.05, 500.0, 0.0, "-0.1,500.0,0.0,359.99,-1.15,500.0"),
    (-0.04, 500.0, -0.0, "0.0,500.0,0.0,0.00,-1.15,500.0"),

    // The curve puts this top 0.002 degrees below level.
    (500.0, -0.04, 10.0, "500.0,0.0,10.0,90.00,0.00,500.0"),
  ] {
    expect line_of(Landmark { name: "A", east, north, height }) == "A,{expected}\n"
  }
}

test "a distance's half rounds up, as a position's does" {
  meters = each(100..125)
  expect line_of(mark("A", F64(meters) + 0.25, 0.0)).ends_with(",{meters}.3\n")
}

test "a name is quoted only for a comma, a quote or a line break" {
  for (name, expected) in [
    ("Cañon butte", "Cañon butte"),
    ("=A1; it's\tB", "=A1; it's\tB"),
    ("\u{feff}Knob", "\u{feff}Knob"),
    ("Knob, Little", "\"Knob, Little\""),
    ("\"Old\" Mast", "\"\"\"Old\"\" Mast\""),
    ("Elk\nKnob", "\"Elk\nKnob\""),
    ("Elk\rKnob", "\"Elk\rKnob\""),
  ] {
    expect line_of(mark(name, 300.0, 400.0)) == "{expected},300.0,400.0,0.0,36.87,-1.15,500.0\n"
  }
}

test "lines are in order of the bearing as written, and in the list's order on a tie" {
  marks = [
    mark("359.99", -0.1, 500.0),
    mark("100.00", 492.4, -86.82),
    mark("0.003", 0.026, 500.0),
    mark("90.004", 500.0, -0.035),
    mark("359.997", -0.026, 500.0),
    mark("89.996", 500.0, 0.035),
    mark("0.000", 0.0, 500.0),
    mark("9.00", 78.2, 493.8),
  ]

  expect landmarks.parse(card_of(marks)).map(one => one.name).join(" ")
    == "0.003 359.997 0.000 9.00 90.004 89.996 100.00 359.99"
}

test "a card reads back as a list, whatever is in a name" (middle: Text) {
  name = "A{middle}{each("", ",", "\"", "\r", "\r\n")}z"
  listed = Landmark { name, east: 300.5, north: -400.0, height: 12.5 }
  expect landmarks.parse(card_of([listed, listed])) == [listed, listed]
}
