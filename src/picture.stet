import parallel

pub data Color { red: u8, green: u8, blue: u8 }

pub fn Color.scaled(self, factor: F64) -> Color { @combined(factor, self, 0.0) }

// share is how much of the other color there is, from 0 to 1.
pub fn Color.mixed(self, other: Color, share: F64) -> Color { @combined(1.0 - share, other, share) }

inline fn Color.combined(self, weight: F64, other: Color, other_weight: F64) -> Color {
  Color {
    red: to_channel(F64(@red) * weight + F64(other.red) * other_weight),
    green: to_channel(F64(@green) * weight + F64(other.green) * other_weight),
    blue: to_channel(F64(@blue) * weight + F64(other.blue) * other_weight),
  }
}

fn to_channel(value: F64) -> u8 { u8((value + 0.5).to_int_clamped(0, 255)) }

// Three bytes for each pixel, row by row from the top.
pub data Picture { width: Size, height: Size, rgb: List<u8> } where rgb.size == 3 * width * height

// Works out each pixel once, on all cores.
pub inline fn Picture.filled_by(
  width: Size,
  height: Size,
  color_at: pure fn(Size, Size) -> Color,
) -> Picture {
  var rgb = List.filled(3 * width * height, u8(0))
  parallel.each_index(height, y => {
    edit row = rgb.chunk(y, 3 * width)
    for x in 0..width {
      color = color_at(x, y)
      row[3 * x..3 * x + 3].copy_from([color.red, color.green, color.blue])
    }
  })

  Picture { width, height, rgb }
}

pub fn Picture.get(self, x: Size, y: Size) -> Color {
  require x < @width, y < @height

  at = 3 * (y * @width + x)
  Color { red: @rgb[at], green: @rgb[at + 1], blue: @rgb[at + 2] }
}

pub fn Picture.blank(width: Size, height: Size, color: Color) -> Picture {
  Picture.filled_by(width, height, (_, _) => color)
}

// Fills a rectangle.
pub fn Picture.fill(edit self, left: Size, top: Size, width: Size, height: Size, color: Color) {
  require left + width <= @width, top + height <= @height

  for y in top..top + height {
    for x in left..left + width {
      at = 3 * (y * @width + x)
      @rgb[at..at + 3].copy_from([color.red, color.green, color.blue])
    }
  }
}

pub fn Picture.add_below(edit self, lower: Picture) {
  require lower.width == @width

  @rgb.extend(lower.rgb)
  @height += lower.height
}
