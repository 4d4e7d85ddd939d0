test "a letter is drawn as it is on the sheet" {
  var picture = Picture(12, 0, 14)
  write(edit picture, "l", 0, 0, Color { red: 1, green: 0, blue: 0 })
  rows = List.filled_by(7, y => List.filled_by(6, x => "{picture.get(2 * x, 2 * y).red}").join(""))
  expect rows == ["100000", "100000", "100000", "100000", "100000", "100000", "111110"]
}

test "any name can be spelled" {
  expect spell("Cañón d’Été") == spell("CANON D'ETE")
  expect spell("富士 5") == spell("?? 5")
  expect spell(" ") == [0]
  expect text_width("") == 0 and text_width("NE") == 22
}

test "no two characters look alike" { expect Set.of(glyphs.values()).size == glyphs.size }
