const green = Color { red: 0, green: 99, blue: 0 }

// Labels a green view that has this many rows.
fn labeled(rows: Size, labels: [Label]) -> Picture {
  flags = Flags(labels, 360)
  var picture = Picture(360, 0, flags.band_height + rows)
  picture.fill(0, flags.band_height, 360, rows, green)
  flags.draw(edit picture)
  picture
}

test "with no labels, there's no band" {
  var view = Picture(360, 0, 5)
  view.fill(0, 0, 360, 5, green)
  expect labeled(5, []) == view
}

test "a pole stops just above its landmark, and covers nothing else" {
  picture = labeled(5, [Label { text: "A", x: 7, y: 3 }])
  expect picture.height == lane_height + 5
  for y in 0..5 {
    for x in 0..360 {
      expect picture.get(x, lane_height + y) == if x == 7 and y < 3 { pole_color } else { green }
    }
  }
}

test "every name is inside the picture, and none covers another" (marks: List<(u16, u8)>) {
  labels = marks.map(((x, letters)) => Label {
    text: "W".repeat(Int(letters) % 40),
    x: Int(x) % 360,
    y: 0,
  })

  flags = arrange(labels, 360)
  expect flags.size == labels.size
  for index, flag in flags {
    expect flag.left + flag.width <= 360
    for other in flags[..index] {
      expect other.lane != flag.lane or flag.left + flag.width < other.left
    }
  }
}

test "a name that's wider than the picture is cut off" {
  expect labeled(1, [Label { text: "W".repeat(30) + "IIII", x: 9, y: 0 }])
    == labeled(1, [Label { text: "W".repeat(30) + "O", x: 9, y: 0 }])
}
