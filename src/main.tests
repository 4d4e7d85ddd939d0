// These tests run the real main on a simulated machine.
import server/scenarios {
  CommandResult, check_all_or_nothing, check_concurrent, read_file, read_file_bytes, run_command,
  write_file,
}
import ./commands/inputs {
  Inputs, crest, draw_hill, draw_range, grid, hill, range, smoke_crest, smoke_range, wide_plain,
}
import ./compass { ink, paper }
import ./decoding { decode_png }
import ./font
import ./picture { Color, Picture }

// Gives a command these options, in place of any that it has with the same names.
fn changed(command: Str, options: Str) -> Text {
  var kept = List<Str>(), is_kept = true
  for word in command.words() {
    if word.starts_with("--") or word == "-o" { is_kept = not options.words().has(word) }
    if is_kept { kept.push(word) }
  }

  kept.join(" ") + " " + options
}

fn with_inputs(inputs: Inputs, scene: fn()) {
  scenarios.run(
    main,
    autostart: false,
    files: [("h.asc", inputs.heights), ("c.ppm", inputs.colors), ("l.csv", inputs.marks)],
    scene,
  )
}

fn printed(lines: [Str]) -> CommandResult {
  CommandResult { stdout: lines.map(line => "{line}\n").join("") }
}

fn refused(message: Str) -> CommandResult {
  CommandResult { exit_code: 1, stderr: "lookout: {message}\n" }
}

fn drawn_picture() -> Picture {
  decode_png(read_file_bytes("v.png") else panic("it was drawn"))
}

test "draw --flat paints each cell's color" with scenarios {
  with_inputs(hill, () => {
    expect run_command("{draw_hill} --flat") == printed([])
    picture = drawn_picture()
    expect picture.width == 360 and picture.height == 31 + 29  // The compass is below the view.
    expect picture.get(90, 0) == Color { red: 4, green: 1, blue: 99 }
    expect picture.get(0, 15) == Color { red: 1, green: 0, blue: 99 }
    expect picture.get(270, 0) == Color { red: 204, green: 220, blue: 235 }
  })
}

test "draw says when holes cut the view short" with scenarios {
  with_inputs(hill, () => {
    // A ray's 17th step is the first that's near enough, and only within 13.6 degrees of east.
    write_file("h.asc", hill.heights.replace("60 0 0", "0 0 -9999"))
    expect run_command(draw_hill) == CommandResult {
      stderr: "lookout: in 27 of 360 columns, the view ends at cells with no height\n",
    }

    expect run_command(changed(draw_hill, "--at 5650 8150"))
      == refused("--at is in or beside a cell with no height")
  })
}

test "draw never overwrites an input" with scenarios {
  with_inputs(hill, () => {
    input = each("h.asc", "c.ppm", "l.csv")
    before = read_file_bytes(input)
    expect run_command(changed(draw_hill, "--landmarks l.csv -o ./{input}"))
      == refused("{input}: it's an input, so it can't be the output too")
    expect read_file_bytes(input) == before
  })
}

test "draw refuses bad input, and writes nothing" with scenarios {
  with_inputs(hill, () => {
    expect run_command(changed(draw_hill, "--at 4999 8150")) == refused(
      "--at is off the map, which covers 5000.0 to 5700.0 east, and 8000.0 to 8300.0 north"
    )
    expect run_command(draw_hill.replace("c.ppm", "x")) == refused("x: no such file or folder")
    expect run_command(changed(draw_hill, "--width 359")).exit_code == 2
    expect run_command("{draw_hill} --up 46").exit_code == 2

    write_file("l.csv", "name,east,north\nKnob,5450,up\n")
    expect run_command("{draw_hill} --landmarks l.csv")
      == refused("l.csv: north: must be a number, on line 2")
    write_file("c.ppm", "P6 1 1 255 abc")
    expect run_command(draw_hill) == refused("c.ppm: it's 1 by 1, but the grid is 7 by 3")
    write_file("c.ppm", "GIF89a")
    expect run_command(draw_hill) == refused("c.ppm: it isn't a binary PPM (P6)")
    write_file("h.asc", "{hill.heights} 0")
    expect run_command(draw_hill) == refused("h.asc: it should have 21 heights, but has 22")
    expect read_file("v.png") is none
  })
}

test "locate names the ground at a pixel, with only the picture to go on" with scenarios {
  with_inputs(hill, () => {
    _ = run_command(draw_hill)
    write_file("h.asc", "")
    expect run_command("locate v.png 90 0") == printed([
      "cell      column 4, row 1",
      "bearing   90.00 degrees",
      "angle     9.41 degrees",
      "error     1.00 degrees",
      "distance  300.0 m",
      "position  5450.0 east, 8150.0 north",
    ])

    expect run_command("locate v.png 180 15") == printed([
      "cell      column 1, row 2",
      "bearing   180.00 degrees",
      "angle     -5.48 degrees",
      "error     1.00 degrees",
      "distance  125.0 m",
      "position  5150.0 east, 8025.0 north",
    ])
  })
}

test "locate names no cell for sky, and points to the skyline" with scenarios {
  with_inputs(hill, () => {
    _ = run_command(draw_hill)
    expect run_command("locate v.png 270 13") == printed([
      "cell      none (sky)",
      "bearing   270.00 degrees",
      "angle     -3.50 degrees",
      "error     1.00 degrees",
      "skyline   pixel 270 14",
    ])

    // From the map's west edge, there's no ground at all to the west.
    _ = run_command(changed(draw_hill, "--at 5000 8150"))
    expect run_command("locate v.png 270 30") == printed([
      "cell      none (sky)",
      "bearing   270.00 degrees",
      "angle     -19.69 degrees",
      "error     1.00 degrees",
    ])
  })
}

test "an angle that rounds to zero has no sign" with scenarios {
  with_inputs(hill, () => {
    // Level is between rows 99 and 100, whose middles are just under 0.005 degrees from it.
    _ = run_command(changed(draw_hill, "--flat --width 36000 --up 1 --down 1"))
    expect run_command("locate v.png 0 100").stdout.contains("\nangle     0.00 degrees\n")
    expect run_command("locate v.png 0 101").stdout.contains("\nangle     -0.01 degrees\n")
  })
}

test "locate refuses a pixel outside the view, or another file" with scenarios {
  with_inputs(hill, () => {
    _ = run_command(draw_hill)
    pixel = each("360 0", "-1 0", "0 31", "0 -1")
    expect run_command("locate v.png {pixel}")
      == refused("v.png: pixel {pixel} isn't in the view, where x is 0 to 359 and y is 0 to 30")
    expect run_command("locate c.ppm 0 0") == refused("c.ppm: it isn't a PNG")
  })
}

test "only the landmark that's seen is labeled, and locate allows for the labels" with scenarios {
  with_inputs(hill, () => {
    expect run_command("{draw_hill} --flat --up 15 --landmarks l.csv") == printed([
      "Barn: hidden by nearer ground",
      "Knob: labeled at pixel 90 27",
      "Town: off the map",
    ])

    picture = drawn_picture()
    expect picture.get(90, 26) == Color { red: 200, green: 30, blue: 30 }
    expect picture.get(90, 27) == Color { red: 4, green: 1, blue: 99 }
    expect run_command("locate v.png 90 27").stdout.starts_with("cell      column 4, row 1\n")
    expect run_command("locate v.png 90 27").stdout.contains("\nangle     9.41 degrees\n")
    expect run_command("locate v.png 90 26").stdout.ends_with("skyline   pixel 90 27\n")
    expect run_command("locate v.png 90 21")
      == refused("v.png: pixel 90 21 isn't in the view, where x is 0 to 359 and y is 22 to 57")

    write_file("l.csv", "name,east,north\nKnob,5450,8150")
    _ = run_command("{draw_hill} --flat --up 15 --landmarks l.csv")
    expect drawn_picture() == picture
  })
}

test "a label gives its landmark's name and distance, beside its pole" with scenarios {
  with_inputs(hill, () => {
    _ = run_command("{draw_hill} --flat --up 15 --landmarks l.csv")
    var band = Picture(360, 0, 22)
    band.fill(0, 0, 360, 22, paper)
    band.fill(90, 4, 1, 18, Color { red: 200, green: 30, blue: 30 })
    font.write(edit band, "KNOB 0.3 KM", 94, 4, ink)
    picture = drawn_picture()
    for y in 0..22 {
      for x in 0..360 { expect picture.get(x, y) == band.get(x, y) }
    }
  })
}

test "whatever fails while it's redrawn, the picture is the old one or the new one" with scenarios {
  with_inputs(hill, () => {
    _ = run_command("{draw_hill} --flat --up 1 --down 1")
    check_all_or_nothing("{draw_hill} --flat --up 2 --down 1", reads: ["locate v.png 90 2"])
  })
}

test "a picture can be located while it's being redrawn" with scenarios {
  with_inputs(hill, () => {
    _ = run_command("{draw_hill} --flat --up 1 --down 1")
    check_concurrent("{draw_hill} --flat --up 2 --down 1", "locate v.png 90 2")
  })
}

// The last releases to write the first layout, and to save no angles, drew these with
// --flat --up 1 --down 2.
const first_layout_picture: [u8] = embed "first_layout.png"
const picture_without_angles: [u8] = embed "without_angles.png"

test "a picture from an earlier version is located as a new one is, but with no angle or error"
    with scenarios {
  with_inputs(hill, () => {
    write_file("old.png", each(first_layout_picture, picture_without_angles))
    _ = run_command("{draw_hill} --flat --up 1 --down 2")
    for pixel in ["90 0", "90 2", "270 1", "100 2", "360 0", "0 3"] {
      (before, now) = (run_command("locate old.png {pixel}"), run_command("locate v.png {pixel}"))
      kept = now.stdout.lines()
        .filter(line => not (line.starts_with("angle ") or line.starts_with("error ")))
      expect before.stdout == kept.map(line => "{line}\n").join("")
      expect before.stderr.replace("old.png", "v.png") == now.stderr
    }

    expect run_command("locate old.png 90 0").stdout.starts_with("cell      column 3, row 1\n")
  })
}

test "smoke gives the ground at the angle minus and plus the error, and the ridges between"
    with scenarios {
  with_inputs(range, () => {
    expect run_command("{smoke_range} --angle -4") == printed([
      "nearest   475.0 m at 1525.0 east, 5150.0 north",
      "farthest  1200.0 m at 2250.0 east, 5150.0 north",
      "ridge     500.0 m at 1550.0 east, 5150.0 north, hides to 1150.0 m",
    ])

    expect run_command("{smoke_range} --angle -4 --error 0") == printed([
      "nearest   1150.0 m at 2200.0 east, 5150.0 north",
      "farthest  1175.0 m at 2225.0 east, 5150.0 north",
    ])
  })
}

test "smoke says what a line that meets no ground goes beyond" with scenarios {
  with_inputs(range, () => {
    expect run_command("{smoke_range} --angle -0.5 --cross 4000 9000 180") == printed([
      "nearest   1675.0 m at 2725.0 east, 5150.0 north",
      "farthest  1925.0 m at 2975.0 east, 5150.0 north, or beyond the map",
      "ridge     1700.0 m at 2750.0 east, 5150.0 north, hides to 1925.0 m",
      "crossing  2950.0 m at 4000.0 east, 5150.0 north, fits",
    ])

    expect run_command("smoke h.asc --at 1000 5150 --bearing 270 --angle -45") == printed([
      "nearest   0.0 m at 1000.0 east, 5150.0 north, or beyond the map",
      "farthest  0.0 m at 1000.0 east, 5150.0 north, or beyond the map",
    ])

    write_file("h.asc", range.heights.replace("380 400 450", "380 -9999 450"))
    uncrossed = "--cross 2000 6000 20 --landmarks l.csv"
    expect run_command(changed(smoke_range, "--at 1060 5150 --angle -2 {uncrossed}")) == printed([
      "nearest   1375.0 m at 2435.0 east, 5150.0 north, or beyond cells with no height",
      "farthest  1375.0 m at 2435.0 east, 5150.0 north, or beyond cells with no height",
      "crossing  none",
    ])

    expect run_command("smoke h.asc --at 2440 5150 --bearing 90 --angle -2") == printed([
      "nearest   0.0 m at 2440.0 east, 5150.0 north, or beyond cells with no height",
      "farthest  0.0 m at 2440.0 east, 5150.0 north, or beyond cells with no height",
    ])
  })
}

test "a fire isn't left out behind a crest that's between two steps" with scenarios {
  with_inputs(crest, () => {
    expect run_command("{smoke_crest} --cross 500 -400 0") == printed([
      "nearest   175.0 m at 237.0 east, 50.0 north",
      "farthest  725.0 m at 787.0 east, 50.0 north, or beyond the map",
      "ridge     175.0 m at 237.0 east, 50.0 north, hides to 725.0 m",
      "crossing  438.0 m at 500.0 east, 50.0 north, fits",
    ])
  })
}

test "nor is one in plain view that's between two steps" with scenarios {
  with_inputs(wide_plain, () => {
    sighting = "--at 500 500 --eye 100 --bearing 90 --angle -10.49"
    expect run_command("smoke h.asc {sighting} --cross 1040 0 0") == printed([
      "nearest   500.0 m at 1000.0 east, 500.0 north",
      "farthest  750.0 m at 1250.0 east, 500.0 north",
      "crossing  540.0 m at 1040.0 east, 500.0 north, fits",
    ])
  })
}

test "nearest is short of a line that meets the ground at a step, and may be the lookout"
    with scenarios {
  // The crest only touches the level line, and these cells are too small for any curve.
  with_inputs(grid(["0 0 15 0"], cell_size: 0.125), () => {
    expect run_command("smoke h.asc --at 0.0625 0.1 --bearing 90 --angle 0 --error 0") == printed([
      "nearest   0.2 m at 0.3 east, 0.1 north",
      "farthest  0.3 m at 0.3 east, 0.1 north",
    ])

    write_file("h.asc", wide_plain.heights)
    expect run_command("smoke h.asc --at 500 500 --bearing 90 --angle -10") == printed([
      "nearest   0.0 m at 500.0 east, 500.0 north",
      "farthest  250.0 m at 750.0 east, 500.0 north",
    ])
  })
}

test "an eye on the ground is stopped by a crest at its feet, but not by its footing"
    with scenarios {
  with_inputs(crest, () => {
    looking = "--eye 0 --bearing 90 --angle 10"
    expect run_command("smoke h.asc --at 249 50 {looking}").stdout.starts_with("nearest   0.0 m")
    expect run_command("smoke h.asc --at 251 50 {looking}").stdout.starts_with("nearest   525.0 m")
  })
}

test "unknown ground between two known steps counts as met" with scenarios {
  // The ground is unknown to the south-east of (250, 250). The line cuts 3 m across that corner.
  level = "0 0 0 0 0"
  with_inputs(grid([level, level, level, "0 0 0 -9999 0", level]), () => {
    expect run_command("smoke h.asc --at 52 50 --bearing 45 --angle 1") == printed([
      "nearest   275.0 m at 246.5 east, 244.5 north",
      "farthest  625.0 m at 493.9 east, 491.9 north, or beyond the map",
    ])
  })
}

test "ground that's met past the last known step is only beyond it" with scenarios {
  with_inputs(wide_plain, () => {
    // The line lands 2,400 m away, and the map ends 100 m after that.
    sighting = "--at 500 500 --eye 100 --bearing 90 --angle -2.4 --error 0"
    expect run_command("smoke h.asc {sighting}") == printed([
      "nearest   2250.0 m at 2750.0 east, 500.0 north, or beyond the map",
      "farthest  2250.0 m at 2750.0 east, 500.0 north, or beyond the map",
    ])
  })
}

test "what a ridge hides ends at a hole" with scenarios {
  with_inputs(range, () => {
    write_file("h.asc", range.heights.replace("380 380", "380 -9999"))
    expect run_command("smoke h.asc --at 1050 5150 --bearing 90 --angle -4") == printed([
      "nearest   475.0 m at 1525.0 east, 5150.0 north",
      "farthest  775.0 m at 1825.0 east, 5150.0 north, or beyond cells with no height",
      "ridge     500.0 m at 1550.0 east, 5150.0 north, hides to 775.0 m",
    ])
  })
}

// Returns what's said of the crossing, from the range's west end.
fn crossing_for(options: Str) -> Text {
  lines = run_command("{smoke_range} {options}").stdout.lines().map(line => "{line}")
  expect lines.last() is some(last) and last.starts_with("crossing  ")
  lines[lines.size - 1].trim_prefix("crossing  ")
}

test "a crossing fits unless it's a whole meter outside the stretch" with scenarios {
  with_inputs(range, () => {
    for (options, expected) in [
      ("-4 --cross 1515 9000 180", "465.0 m at 1515.0 east, 5150.0 north, 10 m too near"),
      ("-4 --cross 1524.5 9000 180", "474.5 m at 1524.5 east, 5150.0 north, 1 m too near"),
      ("-4 --cross 1524.6 9000 180", "474.6 m at 1524.6 east, 5150.0 north, fits"),
      ("-4 --cross 2250.4 -9000 0", "1200.4 m at 2250.4 east, 5150.0 north, fits"),
      ("-4 --cross 2250.5 -9000 360", "1200.5 m at 2250.5 east, 5150.0 north, 1 m too far"),
      ("-4 --cross 2000 6000 20", "none"),

      // Nothing is too far for a line that meets no ground, but it can still be too near.
      ("-0.5 --cross 4000 9000 180", "2950.0 m at 4000.0 east, 5150.0 north, fits"),
      ("9 --cross 2000 9000 180", "950.0 m at 2000.0 east, 5150.0 north, 975 m too near"),
    ] {
      expect crossing_for("--angle {options}") == expected
    }

    // This is 1e300 times 1 + tan(5 degrees).
    farthest = crossing_for("--angle -4 --cross 1e300 1e300 175")
    expect farthest.starts_with("1087488663") and farthest.ends_with(" m too far")
  })
}

test "smoke looks along any bearing, from any eye" with scenarios {
  slope = List.filled_by(8, row => List.filled_by(8, k => "{475 - 5 * k - 20 * row}").join(" "))
  with_inputs(grid(slope.map(row => row[..]), west: 1000, south: 5000), () => {
    sighting = "--at 1650 5150 --bearing 330 --angle 4 --error 1 --eye 30"
    expect run_command("smoke h.asc {sighting} --cross 1000 5700 90") == printed([
      "nearest   200.0 m at 1550.0 east, 5323.2 north",
      "farthest  275.0 m at 1512.5 east, 5388.2 north",
      "crossing  635.1 m at 1332.5 east, 5700.0 north, 360 m too far",
    ])
  })
}

test "ridges and crossings are given from the closest landmark" with scenarios {
  with_inputs(range, () => {
    expect run_command("{smoke_range} --angle -4 --landmarks l.csv") == printed([
      "nearest   475.0 m at 1525.0 east, 5150.0 north",
      "farthest  1200.0 m at 2250.0 east, 5150.0 north",
      "ridge     500.0 m at 1550.0 east, 5150.0 north, hides to 1150.0 m, 318 m NE of Elk Knob",
    ])

    crossed = "{smoke_range} --angle -3.9 --error 0.4 --cross 900 4150 45"
    expect run_command("{crossed} --landmarks l.csv") == printed([
      "nearest   475.0 m at 1525.0 east, 5150.0 north",
      "farthest  1550.0 m at 2600.0 east, 5150.0 north",
      "ridge     500.0 m at 1550.0 east, 5150.0 north, hides to 1150.0 m, 318 m NE of Elk Knob",
      "ridge     1200.0 m at 2250.0 east, 5150.0 north, hides to 1525.0 m, 104 m E of Ranger Station",
      "crossing  850.0 m at 1900.0 east, 5150.0 north, fits, 252 m W of Ranger Station",
    ])

    write_file("l.csv", "name,east,north\n")
    expect run_command("{crossed} --landmarks l.csv") == run_command(crossed)
  })
}

test "a lookout's rounding doesn't settle a tie between landmarks" with scenarios {
  with_inputs(range, () => {
    // 1060 east isn't exact in the march's fixed point.
    (rows, ending) = each(
      ("West,1460,5150\nEast,1660,5150", ", 100 m E of West\n"),
      ("East,1660,5150\nWest,1460,5150", ", 100 m W of East\n"),
    )

    write_file("l.csv", "name,east,north\n{rows}")
    answer =
      run_command(changed(smoke_range, "--at 1060 5150 --angle -4.2 --error 0.4 --landmarks l.csv"))
    expect answer.stdout.contains(ending)
  })
}

test "smoke takes its options up to their limits, and no further" with scenarios {
  with_inputs(range, () => {
    for good in ["--angle -45 --error 5", "--angle 45 --error 5", "--bearing 0", "--bearing 360"] {
      expect run_command(changed("{smoke_range} --angle 0", good)).exit_code == 0
    }

    for (option, values) in [
      ("--angle", ["-45.01", "45.01", "nan"]),
      ("--error", ["-0.01", "6", "nan"]),
      ("--bearing", ["-0.01", "360.01", "nan"]),
      ("--cross", ["0 0 -0.01", "0 0 360.01", "0 0 nan", "nan 0 0", "0 inf 0", "0 2e300 0", "0 0"]),
      ("--eye", ["-0.01", "12001", "nan"]),
    ] {
      for value in values {
        answer = run_command(changed("{smoke_range} --angle -4", "{option} {value}"))
        expect answer.exit_code == 2 and answer.stdout == "" and answer.stderr.contains(option)
      }
    }

    expect run_command(smoke_range).exit_code == 2
  })
}

test "smoke refuses the inputs that draw does" with scenarios {
  with_inputs(hill, () => {
    (heights, options) = each(
      (hill.heights, "--at 4999 8150"),
      (hill.heights.replace("60", "-9999"), "--at 5450 8150"),
      ("{hill.heights} 0", "--at 5150 8150"),
      (hill.heights, "--at 5150 8150 --landmarks missing.csv"),
      ("{hill.heights} 0", "--at 5150 8150 --landmarks h.asc"),
    )

    write_file("h.asc", heights)
    answer = run_command("smoke h.asc --bearing 90 --angle 0 {options}")
    expect answer.exit_code == 1 and answer == run_command(changed(draw_hill, options))
  })
}

test "a pixel can serve as a sighting" with scenarios {
  with_inputs(range, () => {
    expect run_command("draw h.asc c.ppm --at 1050 5150 --landmarks l.csv -o v.png") == printed([
      "Elk Knob: off the map",
      "Bald Peak: labeled at pixel 900 124",
      "Ranger Station: hidden by nearer ground",
    ])

    expect run_command("locate v.png 900 163") == printed([
      "cell      column 5, row 1",
      "bearing   90.00 degrees",
      "angle     -4.04 degrees",
      "distance  500.0 m",
      "position  1550.0 east, 5150.0 north",
    ])

    expect run_command("{smoke_range} --angle -4.04").stdout.starts_with("nearest   475.0 m")
  })
}

test "a narrow picture gives the error that its pixels need, for ground or sky" with scenarios {
  with_inputs(crest, () => {
    expect run_command("draw h.asc c.ppm --at 50 50 --width 720 -o v.png") == printed([])
    expect run_command("locate v.png 180 12") == printed([
      "cell      column 2, row 0",
      "bearing   90.00 degrees",
      "angle     3.74 degrees",
      "error     0.50 degrees",
      "distance  200.0 m",
      "position  250.0 east, 50.0 north",
    ])

    expect run_command("locate v.png 180 10") == printed([
      "cell      none (sky)",
      "bearing   90.00 degrees",
      "angle     4.74 degrees",
      "error     0.50 degrees",
      "skyline   pixel 180 11",
    ])
  })
}

test "the error is rounded up to a hundredth, and only given under 1,800 wide" with scenarios {
  with_inputs(crest, () => {
    (width, expected) =
      each((361, "1.00"), (719, "0.51"), (1200, "0.30"), (1799, "0.21"), (1800, ""))
    _ = run_command("draw h.asc c.ppm --at 50 50 --width {width} --up 1 --down 1 -o v.png")
    errors =
      run_command("locate v.png 0 0").stdout.lines().filter(line => line.starts_with("error"))
    expect errors.join("") == if expected == "" { "" } else { "error     {expected} degrees" }
  })
}

test "a landmark that's a small part of a cell away is labeled, and on the card" with scenarios {
  with_inputs(wide_plain, () => {
    write_file(
      "l.csv",
      "name,east,north,height\nMast,620,500,10\nWell,500,480,0\nTower,500,500,15\n",
    )
    expect run_command("draw h.asc c.ppm --at 500 500 --landmarks l.csv -o v.png --card card.csv")
      == printed([
        "Mast: labeled at pixel 900 146",
        "Well: above or below the picture",
        "Tower: above or below the picture",
      ])

    expect read_file("card.csv")
      == "name,east,north,height,bearing,angle,distance\nMast,620.0,500.0,10.0,90.00,-2.39,120.0\n"
  })
}

test "a lookout and landmarks can be on the map's south and east edges" with scenarios {
  with_inputs(grid(["0 0 0"; 3]), () => {
    write_file(
      "l.csv",
      "name,east,north,height\nGate,300,0,10\nCairn,300,300,10\nMill,300.1,150,10\n",
    )
    expect run_command("draw h.asc c.ppm --at 0 0 --landmarks l.csv -o v.png") == printed([
      "Gate: labeled at pixel 900 132",
      "Cairn: labeled at pixel 450 129",
      "Mill: off the map",
    ])

    expect run_command("locate v.png 900 170").stdout.ends_with("position  200.0 east, 0.0 north\n")
    expect run_command("smoke h.asc --at 300 0 --bearing 0 --angle -4.5") == printed([
      "nearest   175.0 m at 300.0 east, 175.0 north",
      "farthest  200.0 m at 300.0 east, 200.0 north",
    ])

    // A line of sight still leaves the map at those edges.
    expect run_command("smoke h.asc --at 0 0 --bearing 90 --angle 1").stdout
      .ends_with("farthest  275.0 m at 275.0 east, 0.0 north, or beyond the map\n")
    expect run_command("smoke h.asc --at 0 300 --bearing 180 --angle 1").stdout
      .ends_with("farthest  275.0 m at 0.0 east, 25.0 north, or beyond the map\n")
  })
}

const card_range = Inputs {
  ..range,
  marks: """
    name,east,north,height
    Bald Peak,2750,5130,10
    Ranger Station,2150,5120,
    "Cañon ""Old"" Mast, West",1550,5190,12.5
    County Seat,9000,5000,
    North Cairn,1049.995,5280,

    """,
}

const range_card = """
  name,east,north,height,bearing,angle,distance
  North Cairn,1050.0,5280.0,0.0,0.00,-6.58,130.0
  "Cañon ""Old"" Mast, West",1550.0,5190.0,12.5,85.43,-2.57,501.6
  Bald Peak,2750.0,5130.0,10.0,90.67,-0.18,1700.1

  """

const card_command = "{draw_range} --landmarks l.csv -o view.png --card card.csv"
const smoke_from_card = "{smoke_range} --angle -4 --cross 2140 4150 0 --landmarks card.csv"

test "the card has the labeled landmarks, and serves as a list for either command" with scenarios {
  with_inputs(card_range, () => {
    expect run_command(card_command) == printed([
      "Bald Peak: labeled at pixel 907 146",
      "Ranger Station: hidden by nearer ground",
      "Cañon \"Old\" Mast, West: labeled at pixel 854 170",
      "County Seat: off the map",
      "North Cairn: labeled at pixel 0 211",
    ])

    expect read_file("card.csv") == range_card
    expect run_command(smoke_from_card) == printed([
      "nearest   475.0 m at 1525.0 east, 5150.0 north",
      "farthest  1200.0 m at 2250.0 east, 5150.0 north",
      "ridge     500.0 m at 1550.0 east, 5150.0 north, hides to 1150.0 m, 40 m S of Cañon \"Old\" Mast, West",
      "crossing  1090.0 m at 2140.0 east, 5150.0 north, fits, 591 m E of Cañon \"Old\" Mast, West",
    ])

    expect run_command("{draw_range} --landmarks card.csv -o again.png") == printed([
      "North Cairn: labeled at pixel 0 211",
      "Cañon \"Old\" Mast, West: labeled at pixel 854 170",
      "Bald Peak: labeled at pixel 907 146",
    ])
  })
}

test "a card replaces the last, and is only a heading if nothing is labeled" with scenarios {
  with_inputs(card_range, () => {
    write_file("card.csv", range_card)
    write_file("l.csv", "name,east,north\nRanger Station,2150,5120\nCounty Seat,9000,5000\n")
    expect run_command(card_command)
      == printed(["Ranger Station: hidden by nearer ground", "County Seat: off the map"])
    expect read_file("card.csv") == "name,east,north,height,bearing,angle,distance\n"
    expect run_command(smoke_from_card) == printed([
      "nearest   475.0 m at 1525.0 east, 5150.0 north",
      "farthest  1200.0 m at 2250.0 east, 5150.0 north",
      "ridge     500.0 m at 1550.0 east, 5150.0 north, hides to 1150.0 m",
      "crossing  1090.0 m at 2140.0 east, 5150.0 north, fits",
    ])
  })
}

test "a card changes neither the picture nor the lines, and follows the labels" with scenarios {
  with_inputs(card_range, () => {
    // The narrower views leave out the cairn, and then the mast.
    (down, labeled) = each((20, 3), (5, 2), (1, 1))
    command = "{draw_range} --width 360 --down {down} --landmarks l.csv"
    without = run_command("{command} -o without.png")
    expect run_command("{command} -o with.png --card card.csv") == without
    expect read_file_bytes("with.png") == read_file_bytes("without.png")

    expect without.stdout.count(": labeled at") == labeled
    lines = range_card.lines()
    expect read_file("card.csv") == printed([lines[0]] + lines.last_items(labeled)).stdout
  })
}

test "--card is a wrong option without --landmarks" with scenarios {
  with_inputs(card_range, () => {
    answer = run_command("{draw_range} -o view.png --card card.csv")
    expect answer.exit_code == 2 and answer.stdout == "" and answer.stderr.contains("--landmarks")
    expect read_file_bytes("view.png") is none and read_file("card.csv") is none
  })
}

test "draw fails for a card that can't be saved as it does for a picture" with scenarios {
  with_inputs(card_range, () => {
    expected = refused("missing/card.csv: no such file or folder")
    expect run_command(changed(card_command, "-o missing/card.csv")) == expected
    expect read_file("card.csv") is none
    expect run_command(changed(card_command, "--card missing/card.csv")) == expected
  })
}

test "a card never overwrites an input" with scenarios {
  with_inputs(card_range, () => {
    input = each("h.asc", "c.ppm", "l.csv")
    before = read_file_bytes(input)
    expect run_command(changed(card_command, "--card ./{input}"))
      == refused("{input}: it's an input, so it can't be the card too")
    expect read_file_bytes(input) == before and read_file_bytes("view.png") is none
  })
}

test "a card never takes the picture's place, whether or not there is one yet" with scenarios {
  with_inputs(card_range, () => {
    if each(false, true) { write_file("view.png", "an old picture") }
    before = read_file_bytes("view.png")
    name = each("view.png", "./view.png")
    expect run_command(changed(card_command, "--card {name}"))
      == refused("{name}: it's the picture, so it can't be the card too")
    expect read_file_bytes("view.png") == before
  })
}

const small_card_command = "{card_command} --flat --width 360 --up 1 --down 3"

test "whatever fails while it's made again, the card is the old one or the new one" with scenarios {
  with_inputs(card_range, () => {
    write_file("card.csv", "name,east,north\nOld Mast,1,2\n")
    check_all_or_nothing(small_card_command, reads: [smoke_from_card])
  })
}

test "a card can be read while it's being made again" with scenarios {
  with_inputs(card_range, () => {
    write_file("card.csv", "name,east,north\nOld Mast,1,2\n")
    check_concurrent(small_card_command, smoke_from_card)
  })
}

fn is_refused_as_repeated(answer: CommandResult, option: Str) -> Bool {
  answer.exit_code == 2
    and answer.stdout == ""
    and answer.stderr.contains("{option} was given twice")
}

test "a second report doesn't silently replace the first" with scenarios {
  with_inputs(crest, () => {
    answer = run_command("{smoke_crest} --cross 100 -400 0 --cross 500 -400 0")
    expect is_refused_as_repeated(answer, "--cross")
  })
}

test "a second list doesn't let the card replace the first" with scenarios {
  with_inputs(crest, () => {
    first = "name,east,north,height\nBarn,600,50,5\n"
    write_file("a.csv", first)
    write_file("b.csv", "name,east,north,height\nKnob,250,50,5\n")
    lists = "--landmarks a.csv --landmarks b.csv --card a.csv"
    answer = run_command("draw h.asc c.ppm --at 50 50 {lists} -o v.png")
    expect is_refused_as_repeated(answer, "--landmarks")
    expect read_file("a.csv") == first and read_file_bytes("v.png") is none
  })
}

test "any option is refused if it's given twice, however it's spelled" with scenarios {
  with_inputs(card_range, () => {
    for command in [
      "{small_card_command} --eye 9",
      "{smoke_range} --angle -4 --error 1 --eye 9 --cross 900 4150 45 --landmarks l.csv",
    ] {
      for option in command.replace(" -o ", " --out ").split_text(" --").list()[1..] {
        (name, value) = option.cut(' ')
        expect is_refused_as_repeated(run_command("{command} --{option}"), "--{name}")
        if value is some(one) and not one.contains(" ") {
          expect is_refused_as_repeated(run_command("{command} --{name}={one}"), "--{name}")
        }
      }
    }

    expect is_refused_as_repeated(run_command("{small_card_command} -oview.png"), "--out")
    expect read_file_bytes("view.png") is none and read_file("card.csv") is none
  })
}

test "a file that's named like an option doesn't repeat it" with scenarios {
  with_inputs(hill, () => {
    write_file("--flat", hill.heights)
    expect run_command("draw --flat --at 5150 8150 --width 360 -o v.png -- --flat c.ppm")
      == printed([])
  })
}
