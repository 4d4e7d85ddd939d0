pub data Color { red: u8, green: u8, blue: u8 }

// Three bytes for each pixel, row by row from the top.
pub data Picture { width: Size, height: Size, rgb: List<u8> } where rgb.size == 3 * width * height

pub fn Picture.get(self, x: Size, y: Size) -> Color {
  require x < @width, y < @height

  at = 3 * (y * @width + x)
  Color { red: @rgb[at], green: @rgb[at + 1], blue: @rgb[at + 2] }
}
