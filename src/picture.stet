pub data Color { red: u8, green: u8, blue: u8 }

pub fn Color.channels(self) -> [u8; 3] { [@red, @green, @blue] }

pub fn Color.scaled(self, factor: F64) -> Color { @combined(factor, self, 0.0) }

// share is how much of the other color there is, from 0 to 1.
pub fn Color.mixed(self, other: Color, share: F64) -> Color { @combined(1.0 - share, other, share) }

inline fn Color.combined(self, weight: F64, other: Color, other_weight: F64) -> Color {
  Color {
    red: mix(@red, weight, other.red, other_weight),
    green: mix(@green, weight, other.green, other_weight),
    blue: mix(@blue, weight, other.blue, other_weight),
  }
}

pub fn mix(value: u8, weight: F64, other: u8, other_weight: F64) -> u8 {
  u8((F64(value) * weight + F64(other) * other_weight + 0.5).to_int_clamped(0, 255))
}

// The zeros before each line, which are what a PNG's filter finds to the left of the first pixel.
pub const margin = 64

// A line has room for a whole number of strips, so vector code can run past the last pixel.
pub const line_multiple = 128

// Some neighboring pixels of one row.
pub data Strip {
  reds: [u8; line_multiple] = [0; line_multiple],
  greens: [u8; line_multiple] = [0; line_multiple],
  blues: [u8; line_multiple] = [0; line_multiple],
}

pub inline fn Strip.filled(color: Color) -> Strip {
  Strip {
    reds: [color.red; line_multiple],
    greens: [color.green; line_multiple],
    blues: [color.blue; line_multiple],
  }
}

pub spec fn Strip.at(self, x: Int) -> Color {
  require 0 <= x < line_multiple

  Color { red: @reds[x], green: @greens[x], blue: @blues[x] }
}

pub inline fn Strip.set(edit self, x: Size, color: Color) {
  (@reds[x], @greens[x], @blues[x]) = (color.red, color.green, color.blue)
}

// Some whole rows of a larger picture, starting at its row top. Each row is three lines of bytes,
// for red, green and blue.
pub type Picture {
  pub readonly width: Size,
  pub readonly top: Size,
  pub readonly height: Size,
  line_size: Size,
  bytes: List<u8>,
} where bytes.size == 3 * line_size * height, line_size >= margin + width

// It starts out black.
pub fn Picture.new(width: Size, top: Size, height: Size) -> Picture {
  claim result.width == width and result.top == top and result.height == height

  line_size = margin + width.round_up(line_multiple)
  Picture { width, top, height, line_size, bytes: List.filled(3 * line_size * height, u8(0)) }
}

pub fn Picture.bottom(self) -> Int { @top + @height }

// Here the rows count from this picture's first. The line includes its margin.
pub inline fn Picture.line(self, row: Size, channel: Size) -> edit [u8] {
  @bytes.chunk(3 * row + channel, @line_size)
}

// A pixel, for claims.
pub spec fn Picture.at(self, x: Int, y: Int) -> Color {
  opaque
  line = 3 * (y - @top)
  Color { red: @byte(line, x), green: @byte(line + 1, x), blue: @byte(line + 2, x) }
}

spec fn Picture.byte(self, line: Int, x: Int) -> u8 {
  @bytes.get(line * @line_size + margin + x) else 0
}

pub inline fn Picture.put(edit self, left: Size, y: Size, strip: Strip) {
  claim every x in 0..@width {
    every row in @top..@bottom() {
      @at(x, row)
        == if row == y and left <= x < left + line_multiple {
          strip.at(x - left)
        } else {
          (old self).at(x, row)
        }
    }
  }

  @put_line(3 * (y - @top), left, strip.reds)
  @put_line(3 * (y - @top) + 1, left, strip.greens)
  @put_line(3 * (y - @top) + 2, left, strip.blues)
}

inline fn Picture.put_line(edit self, line: Size, left: Size, values: [u8; line_multiple]) {
  claim every x in 0..@width {
    every other in 0..3 * @height {
      @byte(other, x)
        == if other == line and left <= x < left + line_multiple {
          values[x - left]
        } else {
          (old self).byte(other, x)
        }
    }
  }

  @bytes.chunk(line, @line_size)[margin + left..][..line_multiple].copy_from(values)
}

pub fn Picture.get(self, x: Size, y: Size) -> Color {
  require x < @width, @top <= y < @bottom()
  claim result == @at(x, y)

  (row, at) = (y - @top, margin + x)
  Color { red: @line(row, 0)[at], green: @line(row, 1)[at], blue: @line(row, 2)[at] }
}

pub fn Picture.set(edit self, x: Size, y: Size, color: Color) {
  require x < @width, @top <= y < @bottom()

  for channel, value in color.channels() { @line(y - @top, channel)[margin + x] = value }
}

// Whether only pixels in the rows from first to end can differ from an earlier picture's.
pub spec fn Picture.keeps_rows(self, earlier: Picture, first: Int, end: Int) -> Bool {
  every x in 0..@width {
    every y in @top..@bottom() { first <= y < end or @at(x, y) == earlier.at(x, y) }
  }
}

// Fills as much of a rectangle as is in these rows.
pub fn Picture.fill(edit self, left: Size, top: Size, width: Size, height: Size, color: Color) {
  require left + width <= @width
  claim @is_filled(old self, left, width, top, top + height, color)

  for y in max(top, @top)..min(top + height, @bottom()) {
    invariant @is_filled(old self, left, width, top, y, color)

    @fill_line(3 * (y - @top), left, width, color.red)
    @fill_line(3 * (y - @top) + 1, left, width, color.green)
    @fill_line(3 * (y - @top) + 2, left, width, color.blue)
  }
}

pub spec fn Picture.is_filled(
  self,
  earlier: Picture,
  left: Int,
  width: Int,
  top: Int,
  bottom: Int,
  color: Color,
) -> Bool {
  every x in 0..@width {
    every y in @top..@bottom() {
      @at(x, y)
        == if left <= x < left + width and top <= y < bottom { color } else { earlier.at(x, y) }
    }
  }
}

inline fn Picture.fill_line(edit self, line: Size, left: Size, width: Size, value: u8) {
  claim every x in 0..@width {
    every other in 0..3 * @height {
      @byte(other, x)
        == if other == line and left <= x < left + width {
          value
        } else {
          (old self).byte(other, x)
        }
    }
  }

  @bytes.chunk(line, @line_size)[margin + left..][..width].fill(value)
}
