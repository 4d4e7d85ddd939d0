// Tests of draw --card.
import server/scenarios {
  check_all_or_nothing, check_concurrent, read_file, read_file_bytes, run_command, write_file,
}
import ../main { changed, printed, refused, with_inputs }
import ./inputs { Inputs, draw_lakeside, draw_range, lakeside, range, smoke_range, wide_plain }

const card_range = Inputs {
  ..range,
  marks: """
    name,east,north,height
    Bald Peak,2750,5130,10
    Ranger Station,2150,5120,
    "Cañon ""Old"" Mast, West",1550,5190,12.5
    County Seat,9000,5000,
    North Cairn,1049.995,5280,

    """,
}

const range_card = """
  name,east,north,height,bearing,angle,distance
  North Cairn,1050.0,5280.0,0.0,0.00,-6.58,130.0
  "Cañon ""Old"" Mast, West",1550.0,5190.0,12.5,85.43,-2.57,501.6
  Bald Peak,2750.0,5130.0,10.0,90.67,-0.18,1700.1

  """

const card_command = "{draw_range} --landmarks l.csv -o view.png --card card.csv"
const smoke_from_card = "{smoke_range} --angle -4 --cross 2140 4150 0 --landmarks card.csv"
const small_card_command = "{card_command} --flat --width 360 --up 1 --down 3"

test "the card has the labeled landmarks, and serves as a list for either command" with scenarios {
  with_inputs(card_range, () => {
    expect run_command(card_command) == printed([
      "Bald Peak: labeled at pixel 907 146",
      "Ranger Station: hidden by nearer ground",
      "Cañon \"Old\" Mast, West: labeled at pixel 854 170",
      "County Seat: off the map",
      "North Cairn: labeled at pixel 0 211",
    ])

    expect read_file("card.csv") == range_card
    expect run_command(smoke_from_card) == printed([
      "nearest   475.0 m at 1525.0 east, 5150.0 north",
      "farthest  1200.0 m at 2250.0 east, 5150.0 north",
      "ridge     500.0 m at 1550.0 east, 5150.0 north, hides to 1150.0 m, 40 m S of Cañon \"Old\" Mast, West",
      "crossing  1090.0 m at 2140.0 east, 5150.0 north, fits, 591 m E of Cañon \"Old\" Mast, West",
    ])

    expect run_command("{draw_range} --landmarks card.csv -o again.png") == printed([
      "North Cairn: labeled at pixel 0 211",
      "Cañon \"Old\" Mast, West: labeled at pixel 854 170",
      "Bald Peak: labeled at pixel 907 146",
    ])
  })
}

test "a card replaces the last, and is only a heading if nothing is labeled" with scenarios {
  with_inputs(card_range, () => {
    write_file("card.csv", range_card)
    write_file("l.csv", "name,east,north\nRanger Station,2150,5120\nCounty Seat,9000,5000\n")
    expect run_command(card_command)
      == printed(["Ranger Station: hidden by nearer ground", "County Seat: off the map"])
    expect read_file("card.csv") == "name,east,north,height,bearing,angle,distance\n"
    expect run_command(smoke_from_card) == printed([
      "nearest   475.0 m at 1525.0 east, 5150.0 north",
      "farthest  1200.0 m at 2250.0 east, 5150.0 north",
      "ridge     500.0 m at 1550.0 east, 5150.0 north, hides to 1150.0 m",
      "crossing  1090.0 m at 2140.0 east, 5150.0 north, fits",
    ])
  })
}

test "a card changes neither the picture nor the lines, and follows the labels" with scenarios {
  with_inputs(card_range, () => {
    // The narrower views leave out the cairn, and then the mast.
    (down, labeled) = each((20, 3), (5, 2), (1, 1))
    command = "{draw_range} --width 360 --down {down} --landmarks l.csv"
    without = run_command("{command} -o without.png")
    expect run_command("{command} -o with.png --card card.csv") == without
    expect read_file_bytes("with.png") == read_file_bytes("without.png")

    expect without.stdout.count(": labeled at") == labeled
    lines = range_card.lines()
    expect read_file("card.csv") == printed([lines[0]] + lines.last_items(labeled)).stdout
  })
}

test "a landmark that's a small part of a cell away is labeled, and on the card" with scenarios {
  with_inputs(wide_plain, () => {
    write_file(
      "l.csv",
      "name,east,north,height\nMast,620,500,10\nWell,500,480,0\nTower,500,500,15\n",
    )
    expect run_command("draw h.asc c.ppm --at 500 500 --landmarks l.csv -o v.png --card card.csv")
      == printed([
        "Mast: labeled at pixel 900 146",
        "Well: above or below the picture",
        "Tower: above or below the picture",
      ])

    expect read_file("card.csv")
      == "name,east,north,height,bearing,angle,distance\nMast,620.0,500.0,10.0,90.00,-2.39,120.0\n"
  })
}

test "--card is a wrong option without --landmarks" with scenarios {
  with_inputs(card_range, () => {
    answer = run_command("{draw_range} -o view.png --card card.csv")
    expect answer.exit_code == 2 and answer.stdout == "" and answer.stderr.contains("--landmarks")
    expect read_file_bytes("view.png") is none and read_file("card.csv") is none
  })
}

test "draw fails for a card that can't be saved as it does for a picture" with scenarios {
  with_inputs(card_range, () => {
    expected = refused("missing/card.csv: no such file or folder")
    expect run_command(changed(card_command, "-o missing/card.csv")) == expected
    expect read_file("card.csv") is none
    expect run_command(changed(card_command, "--card missing/card.csv")) == expected
  })
}

test "a card never overwrites an input" with scenarios {
  with_inputs(card_range, () => {
    input = each("h.asc", "c.ppm", "l.csv")
    before = read_file_bytes(input)
    expect run_command(changed(card_command, "--card ./{input}"))
      == refused("{input}: it's an input, so it can't be the card too")
    expect read_file_bytes(input) == before and read_file_bytes("view.png") is none
  })
}

test "a card doesn't overwrite its list when the picture is redrawn" with scenarios {
  with_inputs(lakeside, () => {
    _ = run_command(draw_lakeside)
    expect run_command("{draw_lakeside} --card ./l.csv")
      == refused("l.csv: it's an input, so it can't be the card too")
    expect read_file("l.csv") == lakeside.marks
  })
}

test "a card never takes the picture's place, whether or not there is one yet" with scenarios {
  with_inputs(card_range, () => {
    if each(false, true) { write_file("view.png", "an old picture") }
    before = read_file_bytes("view.png")
    name = each("view.png", "./view.png")
    expect run_command(changed(card_command, "--card {name}"))
      == refused("{name}: it's the picture, so it can't be the card too")
    expect read_file_bytes("view.png") == before
  })
}

test "whatever fails while it's made again, the card is the old one or the new one" with scenarios {
  with_inputs(card_range, () => {
    write_file("card.csv", "name,east,north\nOld Mast,1,2\n")
    check_all_or_nothing(small_card_command, reads: [smoke_from_card])
  })
}

test "a card can be read while it's being made again" with scenarios {
  with_inputs(card_range, () => {
    write_file("card.csv", "name,east,north\nOld Mast,1,2\n")
    check_concurrent(small_card_command, smoke_from_card)
  })
}
