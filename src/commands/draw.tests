// Tests of draw, apart from its card.
import server/scenarios {
  CommandResult, check_all_or_nothing, check_concurrent, read_file, read_file_bytes, run_command,
  write_file,
}
import ../compass { ink, paper }
import ../decoding { decode_png }
import ../font
import ../main { changed, printed, refused, with_inputs }
import ../picture { Color, Picture }
import ./inputs { draw_hill, draw_lakeside, grid, hill, lakeside }

fn drawn_picture() -> Picture {
  decode_png(read_file_bytes("v.png") else panic("it was drawn"))
}

test "draw --flat paints each cell's color" with scenarios {
  with_inputs(hill, () => {
    expect run_command("{draw_hill} --flat") == printed([])
    picture = drawn_picture()
    expect picture.width == 360 and picture.height == 31 + 29  // The compass is below the view.
    expect picture.get(90, 0) == Color { red: 4, green: 1, blue: 99 }
    expect picture.get(0, 15) == Color { red: 1, green: 0, blue: 99 }
    expect picture.get(270, 0) == Color { red: 204, green: 220, blue: 235 }
  })
}

test "draw says when holes cut the view short" with scenarios {
  with_inputs(hill, () => {
    // A ray's 17th step is the first that's near enough, and only within 13.6 degrees of east.
    write_file("h.asc", hill.heights.replace("60 0 0", "0 0 -9999"))
    expect run_command(draw_hill) == CommandResult {
      stderr: "lookout: in 27 of 360 columns, the view ends at cells with no height\n",
    }

    expect run_command(changed(draw_hill, "--at 5650 8150"))
      == refused("--at is in or beside a cell with no height")
  })
}

test "only the landmark that's seen is labeled, and locate allows for the labels" with scenarios {
  with_inputs(hill, () => {
    expect run_command("{draw_hill} --flat --up 15 --landmarks l.csv") == printed([
      "Barn: hidden by nearer ground",
      "Knob: labeled at pixel 90 27",
      "Town: off the map",
    ])

    picture = drawn_picture()
    expect picture.get(90, 26) == Color { red: 200, green: 30, blue: 30 }
    expect picture.get(90, 27) == Color { red: 4, green: 1, blue: 99 }
    expect run_command("locate v.png 90 27").stdout.starts_with("cell      column 4, row 1\n")
    expect run_command("locate v.png 90 27").stdout.contains("\nangle     9.41 degrees\n")
    expect run_command("locate v.png 90 26").stdout.ends_with("skyline   pixel 90 27\n")
    expect run_command("locate v.png 90 21")
      == refused("v.png: pixel 90 21 isn't in the view, where x is 0 to 359 and y is 22 to 57")

    write_file("l.csv", "name,east,north\nKnob,5450,8150")
    _ = run_command("{draw_hill} --flat --up 15 --landmarks l.csv")
    expect drawn_picture() == picture
  })
}

test "draw says why each landmark isn't labeled" with scenarios {
  with_inputs(lakeside, () => {
    answer = run_command(draw_lakeside)
    expect answer.stderr.contains(" of 1200 columns, the view ends at cells with no height\n")
    expect CommandResult { ..answer, stderr: "" } == printed([
      "Knob: labeled at pixel 286 38",
      "Barn: hidden by nearer ground",
      "Jetty: in or beside a cell with no height",
      "Mast: behind cells with no height",
      "Shed: above or below the picture",
    ])
  })
}

test "a label gives its landmark's name and distance, beside its pole" with scenarios {
  with_inputs(hill, () => {
    _ = run_command("{draw_hill} --flat --up 15 --landmarks l.csv")
    var band = Picture(360, 0, 22)
    band.fill(0, 0, 360, 22, paper)
    band.fill(90, 4, 1, 18, Color { red: 200, green: 30, blue: 30 })
    font.write(edit band, "KNOB 0.3 KM", 94, 4, ink)
    picture = drawn_picture()
    for y in 0..22 {
      for x in 0..360 { expect picture.get(x, y) == band.get(x, y) }
    }
  })
}

test "a lookout and landmarks can be on the map's south and east edges" with scenarios {
  with_inputs(grid(["0 0 0"; 3]), () => {
    write_file(
      "l.csv",
      "name,east,north,height\nGate,300,0,10\nCairn,300,300,10\nMill,300.1,150,10\n",
    )
    expect run_command("draw h.asc c.ppm --at 0 0 --landmarks l.csv -o v.png") == printed([
      "Gate: labeled at pixel 900 132",
      "Cairn: labeled at pixel 450 129",
      "Mill: off the map",
    ])

    expect run_command("locate v.png 900 170").stdout.ends_with("position  200.0 east, 0.0 north\n")
    expect run_command("smoke h.asc --at 300 0 --bearing 0 --angle -4.5") == printed([
      "nearest   175.0 m at 300.0 east, 175.0 north",
      "farthest  200.0 m at 300.0 east, 200.0 north",
    ])

    // A line of sight still leaves the map at those edges.
    expect run_command("smoke h.asc --at 0 0 --bearing 90 --angle 1").stdout
      .ends_with("farthest  275.0 m at 275.0 east, 0.0 north, or beyond the map\n")
    expect run_command("smoke h.asc --at 0 300 --bearing 180 --angle 1").stdout
      .ends_with("farthest  275.0 m at 0.0 east, 25.0 north, or beyond the map\n")
  })
}

test "draw refuses bad input, and writes nothing" with scenarios {
  with_inputs(hill, () => {
    expect run_command(changed(draw_hill, "--at 4999 8150")) == refused(
      "--at is off the map, which covers 5000.0 to 5700.0 east, and 8000.0 to 8300.0 north"
    )
    expect run_command(draw_hill.replace("c.ppm", "x")) == refused("x: no such file or folder")
    expect run_command(changed(draw_hill, "--width 359")).exit_code == 2
    expect run_command("{draw_hill} --up 46").exit_code == 2

    write_file("l.csv", "name,east,north\nKnob,5450,up\n")
    expect run_command("{draw_hill} --landmarks l.csv")
      == refused("l.csv: north: must be a number, on line 2")
    write_file("c.ppm", "P6 1 1 255 abc")
    expect run_command(draw_hill) == refused("c.ppm: it's 1 by 1, but the grid is 7 by 3")
    write_file("c.ppm", "GIF89a")
    expect run_command(draw_hill) == refused("c.ppm: it isn't a binary PPM (P6)")
    write_file("h.asc", "{hill.heights} 0")
    expect run_command(draw_hill) == refused("h.asc: it should have 21 heights, but has 22")
    expect read_file("v.png") is none
  })
}

test "of several faults, draw gives the first" with scenarios {
  with_inputs(hill, () => {
    write_file("bad", "x")
    for (operands, options, start) in [
      ("h.asc c.ppm", "-o c.ppm --card h.asc", "h.asc: it's an input, so it can't be the card"),
      ("h.asc c.ppm", "-o l.csv --card c.ppm", "c.ppm: it's an input, so it can't be the card"),
      ("h.asc c.ppm", "--landmarks bad -o bad", "bad: it's an input"),
      ("h.asc c.ppm", "--landmarks bad --card v.png", "bad: "),
      ("bad c.ppm", "--card v.png", "v.png: it's the picture"),
      ("bad missing", "--at 0 0", "bad: "),
      ("h.asc missing", "--at 0 0", "--at is off the map"),
    ] {
      command = draw_hill.replace("h.asc c.ppm", operands) + " --landmarks l.csv"
      answer = run_command(changed(command, options))
      expect answer.exit_code == 1 and answer.stderr.starts_with("lookout: {start}")
    }
  })
}

test "draw never overwrites an input" with scenarios {
  with_inputs(hill, () => {
    input = each("h.asc", "c.ppm", "l.csv")
    before = read_file_bytes(input)
    expect run_command(changed(draw_hill, "--landmarks l.csv -o ./{input}"))
      == refused("{input}: it's an input, so it can't be the output too")
    expect read_file_bytes(input) == before
  })
}

test "whatever fails while it's redrawn, the picture is the old one or the new one" with scenarios {
  with_inputs(hill, () => {
    _ = run_command("{draw_hill} --flat --up 1 --down 1")
    check_all_or_nothing("{draw_hill} --flat --up 2 --down 1", reads: ["locate v.png 90 2"])
  })
}

test "a picture can be located while it's being redrawn" with scenarios {
  with_inputs(hill, () => {
    _ = run_command("{draw_hill} --flat --up 1 --down 1")
    check_concurrent("{draw_hill} --flat --up 2 --down 1", "locate v.png 90 2")
  })
}
