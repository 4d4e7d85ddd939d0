const green = Color { red: 0, green: 99, blue: 0 }

test "with no labels, there's no band" {
  view = Picture.blank(360, 5, green)
  expect add_labels(view, []) == view
}

test "a pole stops just above its landmark, and covers nothing else" {
  picture = add_labels(Picture.blank(360, 5, green), [Label { text: "A", x: 7, y: 3 }])
  expect picture.height == lane_height + 5
  for y in 0..5 {
    for x in 0..360 {
      expect picture.get(x, lane_height + y) == if x == 7 and y < 3 { pole_color } else { green }
    }
  }
}

test "every name is inside the picture, and none covers another" (marks: List<(u16, u8)>) {
  labels = marks.map(((x, letters)) => Label {
    text: "W".repeat(Int(letters) % 40),
    x: Int(x) % 360,
    y: 0,
  })

  flags = arrange(labels, 360)
  expect flags.size == labels.size
  for index, flag in flags {
    expect flag.left + flag.width <= 360
    for other in flags[..index] {
      expect other.lane != flag.lane or flag.left + flag.width < other.left
    }
  }
}

test "a name that's wider than the picture is cut off" {
  view = Picture.blank(360, 1, green)
  expect add_labels(view, [Label { text: "W".repeat(30) + "IIII", x: 9, y: 0 }])
    == add_labels(view, [Label { text: "W".repeat(30) + "O", x: 9, y: 0 }])
}
