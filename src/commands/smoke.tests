// Tests of smoke.
import server/scenarios { run_command, write_file }
import ../main { changed, printed, refused, with_inputs }
import ./inputs {
  crest, draw_hill, grid, hill, lakeside, range, smoke_crest, smoke_range, wide_plain,
}

test "smoke gives the ground at the angle minus and plus the error, and the ridges between"
    with scenarios {
  with_inputs(range, () => {
    expect run_command("{smoke_range} --angle -4") == printed([
      "nearest   475.0 m at 1525.0 east, 5150.0 north",
      "farthest  1200.0 m at 2250.0 east, 5150.0 north",
      "ridge     500.0 m at 1550.0 east, 5150.0 north, hides to 1150.0 m",
    ])

    expect run_command("{smoke_range} --angle -4 --error 0") == printed([
      "nearest   1150.0 m at 2200.0 east, 5150.0 north",
      "farthest  1175.0 m at 2225.0 east, 5150.0 north",
    ])
  })
}

test "smoke looks along any bearing, from any eye" with scenarios {
  slope = List.filled_by(8, row => List.filled_by(8, k => "{475 - 5 * k - 20 * row}").join(" "))
  with_inputs(grid(slope.map(row => row[..]), west: 1000, south: 5000), () => {
    sighting = "--at 1650 5150 --bearing 330 --angle 4 --error 1 --eye 30"
    expect run_command("smoke h.asc {sighting} --cross 1000 5700 90") == printed([
      "nearest   200.0 m at 1550.0 east, 5323.2 north",
      "farthest  275.0 m at 1512.5 east, 5388.2 north",
      "crossing  635.1 m at 1332.5 east, 5700.0 north, 360 m too far",
    ])
  })
}

test "smoke says what a line that meets no ground goes beyond" with scenarios {
  with_inputs(range, () => {
    expect run_command("{smoke_range} --angle -0.5 --cross 4000 9000 180") == printed([
      "nearest   1675.0 m at 2725.0 east, 5150.0 north",
      "farthest  1925.0 m at 2975.0 east, 5150.0 north, or beyond the map",
      "ridge     1700.0 m at 2750.0 east, 5150.0 north, hides to 1925.0 m",
      "crossing  2950.0 m at 4000.0 east, 5150.0 north, fits",
    ])

    expect run_command("smoke h.asc --at 1000 5150 --bearing 270 --angle -45") == printed([
      "nearest   0.0 m at 1000.0 east, 5150.0 north, or beyond the map",
      "farthest  0.0 m at 1000.0 east, 5150.0 north, or beyond the map",
    ])

    write_file("h.asc", range.heights.replace("380 400 450", "380 -9999 450"))
    uncrossed = "--cross 2000 6000 20 --landmarks l.csv"
    expect run_command(changed(smoke_range, "--at 1060 5150 --angle -2 {uncrossed}")) == printed([
      "nearest   1375.0 m at 2435.0 east, 5150.0 north, or beyond cells with no height",
      "farthest  1375.0 m at 2435.0 east, 5150.0 north, or beyond cells with no height",
      "crossing  none",
    ])

    expect run_command("smoke h.asc --at 2440 5150 --bearing 90 --angle -2") == printed([
      "nearest   0.0 m at 2440.0 east, 5150.0 north, or beyond cells with no height",
      "farthest  0.0 m at 2440.0 east, 5150.0 north, or beyond cells with no height",
    ])
  })
}

test "from the south edge, a step that's exactly on the north edge doesn't count" with scenarios {
  with_inputs(grid(["0 0 0"; 3]), () => {
    expect run_command("smoke h.asc --at 0 0 --bearing 0 --angle 1") == printed([
      "nearest   275.0 m at 0.0 east, 275.0 north, or beyond the map",
      "farthest  275.0 m at 0.0 east, 275.0 north, or beyond the map",
    ])
  })
}

test "what a ridge hides ends at a hole" with scenarios {
  with_inputs(range, () => {
    write_file("h.asc", range.heights.replace("380 380", "380 -9999"))
    expect run_command("smoke h.asc --at 1050 5150 --bearing 90 --angle -4") == printed([
      "nearest   475.0 m at 1525.0 east, 5150.0 north",
      "farthest  775.0 m at 1825.0 east, 5150.0 north, or beyond cells with no height",
      "ridge     500.0 m at 1550.0 east, 5150.0 north, hides to 775.0 m",
    ])
  })
}

test "ground that's met past the last known step is only beyond it" with scenarios {
  with_inputs(wide_plain, () => {
    // The line lands 2,400 m away, and the map ends 100 m after that.
    sighting = "--at 500 500 --eye 100 --bearing 90 --angle -2.4 --error 0"
    expect run_command("smoke h.asc {sighting}") == printed([
      "nearest   2250.0 m at 2750.0 east, 500.0 north, or beyond the map",
      "farthest  2250.0 m at 2750.0 east, 500.0 north, or beyond the map",
    ])
  })
}

test "a fire isn't left out behind a crest that's between two steps" with scenarios {
  with_inputs(crest, () => {
    expect run_command("{smoke_crest} --cross 500 -400 0") == printed([
      "nearest   175.0 m at 237.0 east, 50.0 north",
      "farthest  725.0 m at 787.0 east, 50.0 north, or beyond the map",
      "ridge     175.0 m at 237.0 east, 50.0 north, hides to 725.0 m",
      "crossing  438.0 m at 500.0 east, 50.0 north, fits",
    ])
  })
}

test "nor is one in plain view that's between two steps" with scenarios {
  with_inputs(wide_plain, () => {
    sighting = "--at 500 500 --eye 100 --bearing 90 --angle -10.49"
    expect run_command("smoke h.asc {sighting} --cross 1040 0 0") == printed([
      "nearest   500.0 m at 1000.0 east, 500.0 north",
      "farthest  750.0 m at 1250.0 east, 500.0 north",
      "crossing  540.0 m at 1040.0 east, 500.0 north, fits",
    ])
  })
}

test "nearest is short of a line that meets the ground at a step, and may be the lookout"
    with scenarios {
  // The crest only touches the level line, and these cells are too small for any curve.
  with_inputs(grid(["0 0 15 0"], cell_size: 0.125), () => {
    expect run_command("smoke h.asc --at 0.0625 0.1 --bearing 90 --angle 0 --error 0") == printed([
      "nearest   0.2 m at 0.3 east, 0.1 north",
      "farthest  0.3 m at 0.3 east, 0.1 north",
    ])

    write_file("h.asc", wide_plain.heights)
    expect run_command("smoke h.asc --at 500 500 --bearing 90 --angle -10") == printed([
      "nearest   0.0 m at 500.0 east, 500.0 north",
      "farthest  250.0 m at 750.0 east, 500.0 north",
    ])
  })
}

test "an eye on the ground is stopped by a crest at its feet, but not by its footing"
    with scenarios {
  with_inputs(crest, () => {
    looking = "--eye 0 --bearing 90 --angle 10"
    expect run_command("smoke h.asc --at 249 50 {looking}").stdout.starts_with("nearest   0.0 m")
    expect run_command("smoke h.asc --at 251 50 {looking}").stdout.starts_with("nearest   525.0 m")
  })
}

test "unknown ground between two known steps counts as met" with scenarios {
  // The ground is unknown to the south-east of (250, 250). The line cuts 3 m across that corner.
  level = "0 0 0 0 0"
  with_inputs(grid([level, level, level, "0 0 0 -9999 0", level]), () => {
    expect run_command("smoke h.asc --at 52 50 --bearing 45 --angle 1") == printed([
      "nearest   275.0 m at 246.5 east, 244.5 north",
      "farthest  625.0 m at 493.9 east, 491.9 north, or beyond the map",
    ])
  })
}

// Returns what's said of the crossing, from the range's west end.
fn crossing_for(options: Str) -> Text {
  lines = run_command("{smoke_range} {options}").stdout.lines().map(line => "{line}")
  expect lines.last() is some(last) and last.starts_with("crossing  ")
  lines[lines.size - 1].trim_prefix("crossing  ")
}

test "a crossing fits unless it's a whole meter outside the stretch" with scenarios {
  with_inputs(range, () => {
    for (options, expected) in [
      ("-4 --cross 1515 9000 180", "465.0 m at 1515.0 east, 5150.0 north, 10 m too near"),
      ("-4 --cross 1524.5 9000 180", "474.5 m at 1524.5 east, 5150.0 north, 1 m too near"),
      ("-4 --cross 1524.6 9000 180", "474.6 m at 1524.6 east, 5150.0 north, fits"),
      ("-4 --cross 2250.4 -9000 0", "1200.4 m at 2250.4 east, 5150.0 north, fits"),
      ("-4 --cross 2250.5 -9000 360", "1200.5 m at 2250.5 east, 5150.0 north, 1 m too far"),
      ("-4 --cross 2000 6000 20", "none"),

      // Nothing is too far for a line that meets no ground, but it can still be too near.
      ("-0.5 --cross 4000 9000 180", "2950.0 m at 4000.0 east, 5150.0 north, fits"),
      ("9 --cross 2000 9000 180", "950.0 m at 2000.0 east, 5150.0 north, 975 m too near"),
    ] {
      expect crossing_for("--angle {options}") == expected
    }

    // This is 1e300 times 1 + tan(5 degrees).
    farthest = crossing_for("--angle -4 --cross 1e300 1e300 175")
    expect farthest.starts_with("1087488663") and farthest.ends_with(" m too far")
  })
}

test "ridges and crossings are given from the closest landmark" with scenarios {
  with_inputs(range, () => {
    expect run_command("{smoke_range} --angle -4 --landmarks l.csv") == printed([
      "nearest   475.0 m at 1525.0 east, 5150.0 north",
      "farthest  1200.0 m at 2250.0 east, 5150.0 north",
      "ridge     500.0 m at 1550.0 east, 5150.0 north, hides to 1150.0 m, 318 m NE of Elk Knob",
    ])

    crossed = "{smoke_range} --angle -3.9 --error 0.4 --cross 900 4150 45"
    expect run_command("{crossed} --landmarks l.csv") == printed([
      "nearest   475.0 m at 1525.0 east, 5150.0 north",
      "farthest  1550.0 m at 2600.0 east, 5150.0 north",
      "ridge     500.0 m at 1550.0 east, 5150.0 north, hides to 1150.0 m, 318 m NE of Elk Knob",
      "ridge     1200.0 m at 2250.0 east, 5150.0 north, hides to 1525.0 m, 104 m E of Ranger Station",
      "crossing  850.0 m at 1900.0 east, 5150.0 north, fits, 252 m W of Ranger Station",
    ])

    write_file("l.csv", "name,east,north\n")
    expect run_command("{crossed} --landmarks l.csv") == run_command(crossed)
  })
}

test "a crossing can be too near though the stretch runs on past a hole" with scenarios {
  with_inputs(lakeside, () => {
    sighting = "--at 1060 5140 --bearing 90 --angle 4 --error 0.3"
    expect run_command("smoke h.asc {sighting} --cross 1200 4000 0 --landmarks l.csv") == printed([
      "nearest   250.0 m at 1310.0 east, 5140.0 north",
      "farthest  475.0 m at 1535.0 east, 5140.0 north, or beyond cells with no height",
      "ridge     300.0 m at 1360.0 east, 5140.0 north, hides to 475.0 m, 28 m SE of Knob",
      "crossing  140.0 m at 1200.0 east, 5140.0 north, 110 m too near, 140 m E of Shed",
    ])
  })
}

test "a lookout's rounding doesn't settle a tie between landmarks" with scenarios {
  with_inputs(range, () => {
    // 1060 east isn't exact in the march's fixed point.
    (rows, ending) = each(
      ("West,1460,5150\nEast,1660,5150", ", 100 m E of West\n"),
      ("East,1660,5150\nWest,1460,5150", ", 100 m W of East\n"),
    )

    write_file("l.csv", "name,east,north\n{rows}")
    answer =
      run_command(changed(smoke_range, "--at 1060 5150 --angle -4.2 --error 0.4 --landmarks l.csv"))
    expect answer.stdout.contains(ending)
  })
}

test "smoke takes its options up to their limits, and no further" with scenarios {
  with_inputs(range, () => {
    for good in ["--angle -45 --error 5", "--angle 45 --error 5", "--bearing 0", "--bearing 360"] {
      expect run_command(changed("{smoke_range} --angle 0", good)).exit_code == 0
    }

    for (option, values) in [
      ("--angle", ["-45.01", "45.01", "nan"]),
      ("--error", ["-0.01", "6", "nan"]),
      ("--bearing", ["-0.01", "360.01", "nan"]),
      ("--cross", ["0 0 -0.01", "0 0 360.01", "0 0 nan", "nan 0 0", "0 inf 0", "0 2e300 0", "0 0"]),
      ("--eye", ["-0.01", "12001", "nan"]),
    ] {
      for value in values {
        answer = run_command(changed("{smoke_range} --angle -4", "{option} {value}"))
        expect answer.exit_code == 2 and answer.stdout == "" and answer.stderr.contains(option)
      }
    }

    expect run_command(smoke_range).exit_code == 2
  })
}

test "smoke refuses a lookout that's beside a hole" with scenarios {
  with_inputs(lakeside, () => {
    expect run_command("smoke h.asc --at 1600 5140 --bearing 270 --angle 0")
      == refused("--at is in or beside a cell with no height")
  })
}

test "smoke refuses the inputs that draw does" with scenarios {
  with_inputs(hill, () => {
    (heights, options) = each(
      (hill.heights, "--at 4999 8150"),
      (hill.heights.replace("60", "-9999"), "--at 5450 8150"),
      ("{hill.heights} 0", "--at 5150 8150"),
      (hill.heights, "--at 5150 8150 --landmarks missing.csv"),
      ("{hill.heights} 0", "--at 5150 8150 --landmarks h.asc"),
    )

    write_file("h.asc", heights)
    answer = run_command("smoke h.asc --bearing 90 --angle 0 {options}")
    expect answer.exit_code == 1 and answer == run_command(changed(draw_hill, options))
  })
}
