// Tests of locate.
import server/scenarios { run_command, write_file }
import ../main { changed, printed, refused, with_inputs }
import ./inputs { crest, draw_hill, draw_lakeside, hill, lakeside, range, smoke_range }

test "locate names the ground at a pixel, with only the picture to go on" with scenarios {
  with_inputs(hill, () => {
    _ = run_command(draw_hill)
    write_file("h.asc", "")
    expect run_command("locate v.png 90 0") == printed([
      "cell      column 4, row 1",
      "bearing   90.00 degrees",
      "angle     9.41 degrees",
      "error     1.00 degrees",
      "distance  300.0 m",
      "position  5450.0 east, 8150.0 north",
    ])

    expect run_command("locate v.png 180 15") == printed([
      "cell      column 1, row 2",
      "bearing   180.00 degrees",
      "angle     -5.48 degrees",
      "error     1.00 degrees",
      "distance  125.0 m",
      "position  5150.0 east, 8025.0 north",
    ])
  })
}

test "locate names no cell for sky, and points to the skyline" with scenarios {
  with_inputs(hill, () => {
    _ = run_command(draw_hill)
    expect run_command("locate v.png 270 13") == printed([
      "cell      none (sky)",
      "bearing   270.00 degrees",
      "angle     -3.50 degrees",
      "error     1.00 degrees",
      "skyline   pixel 270 14",
    ])

    // From the map's west edge, there's no ground at all to the west.
    _ = run_command(changed(draw_hill, "--at 5000 8150"))
    expect run_command("locate v.png 270 30") == printed([
      "cell      none (sky)",
      "bearing   270.00 degrees",
      "angle     -19.69 degrees",
      "error     1.00 degrees",
    ])
  })
}

test "locate counts rows from the top of the labels, but refuses a pixel among them"
    with scenarios {
  with_inputs(lakeside, () => {
    _ = run_command(draw_lakeside)
    expect run_command("locate v.png 300 32") == printed([
      "cell      none (sky)",
      "bearing   90.00 degrees",
      "angle     7.01 degrees",
      "error     0.30 degrees",
      "skyline   pixel 300 43",
    ])

    expect run_command("locate v.png 300 21")
      == refused("v.png: pixel 300 21 isn't in the view, where x is 0 to 1199 and y is 22 to 125")
  })
}

test "an angle that rounds to zero has no sign" with scenarios {
  with_inputs(hill, () => {
    // Level is between rows 99 and 100, whose middles are just under 0.005 degrees from it.
    _ = run_command(changed(draw_hill, "--flat --width 36000 --up 1 --down 1"))
    expect run_command("locate v.png 0 100").stdout.contains("\nangle     0.00 degrees\n")
    expect run_command("locate v.png 0 101").stdout.contains("\nangle     -0.01 degrees\n")
  })
}

test "a pixel can serve as a sighting" with scenarios {
  with_inputs(range, () => {
    expect run_command("draw h.asc c.ppm --at 1050 5150 --landmarks l.csv -o v.png") == printed([
      "Elk Knob: off the map",
      "Bald Peak: labeled at pixel 900 124",
      "Ranger Station: hidden by nearer ground",
    ])

    expect run_command("locate v.png 900 163") == printed([
      "cell      column 5, row 1",
      "bearing   90.00 degrees",
      "angle     -4.04 degrees",
      "distance  500.0 m",
      "position  1550.0 east, 5150.0 north",
    ])

    expect run_command("{smoke_range} --angle -4.04").stdout.starts_with("nearest   475.0 m")
  })
}

test "a narrow picture gives the error that its pixels need, for ground or sky" with scenarios {
  with_inputs(crest, () => {
    expect run_command("draw h.asc c.ppm --at 50 50 --width 720 -o v.png") == printed([])
    expect run_command("locate v.png 180 12") == printed([
      "cell      column 2, row 0",
      "bearing   90.00 degrees",
      "angle     3.74 degrees",
      "error     0.50 degrees",
      "distance  200.0 m",
      "position  250.0 east, 50.0 north",
    ])

    expect run_command("locate v.png 180 10") == printed([
      "cell      none (sky)",
      "bearing   90.00 degrees",
      "angle     4.74 degrees",
      "error     0.50 degrees",
      "skyline   pixel 180 11",
    ])
  })
}

test "the error is rounded up to a hundredth, and only given under 1,800 wide" with scenarios {
  with_inputs(crest, () => {
    (width, expected) =
      each((361, "1.00"), (719, "0.51"), (1200, "0.30"), (1799, "0.21"), (1800, ""))
    _ = run_command("draw h.asc c.ppm --at 50 50 --width {width} --up 1 --down 1 -o v.png")
    errors =
      run_command("locate v.png 0 0").stdout.lines().filter(line => line.starts_with("error"))
    expect errors.join("") == if expected == "" { "" } else { "error     {expected} degrees" }
  })
}

test "locate refuses a pixel outside the view, or another file" with scenarios {
  with_inputs(hill, () => {
    _ = run_command(draw_hill)
    pixel = each("360 0", "-1 0", "0 31", "0 -1")
    expect run_command("locate v.png {pixel}")
      == refused("v.png: pixel {pixel} isn't in the view, where x is 0 to 359 and y is 0 to 30")
    expect run_command("locate c.ppm 0 0") == refused("c.ppm: it isn't a PNG")
  })
}

// The last releases to write the first layout, and to save no angles, drew these with
// --flat --up 1 --down 2.
const first_layout_picture: [u8] = embed "first_layout.png"
const picture_without_angles: [u8] = embed "without_angles.png"

test "a picture from an earlier version is located as a new one is, but with no angle or error"
    with scenarios {
  with_inputs(hill, () => {
    write_file("old.png", each(first_layout_picture, picture_without_angles))
    _ = run_command("{draw_hill} --flat --up 1 --down 2")
    for pixel in ["90 0", "90 2", "270 1", "100 2", "360 0", "0 3"] {
      (before, now) = (run_command("locate old.png {pixel}"), run_command("locate v.png {pixel}"))
      kept = now.stdout.lines()
        .filter(line => not (line.starts_with("angle ") or line.starts_with("error ")))
      expect before.stdout == kept.map(line => "{line}\n").join("")
      expect before.stderr.replace("old.png", "v.png") == now.stderr
    }

    expect run_command("locate old.png 90 0").stdout.starts_with("cell      column 3, row 1\n")
  })
}
