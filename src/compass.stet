// The scale of bearings that runs under the view.
import ./font { text_height, text_width }
import ./picture { Color, Picture }

pub const paper = Color { red: 250, green: 247, blue: 238 }
pub const ink = Color { red: 40, green: 40, blue: 48 }

const long_tick = 9
const short_tick = 4
const padding = 3

pub const points = ["N", "NE", "E", "SE", "S", "SW", "W", "NW"]

pub const compass_height = long_tick + text_height + 2 * padding

// Draws as much of it as is in the picture's rows.
pub fn draw_compass(edit picture: Picture, top: Size) {
  claim picture.keeps_rows(old picture, top, top + compass_height)

  if top >= picture.bottom() { return }
  width = picture.width
  picture.fill(0, top, width, compass_height, paper)
  (tick_every, name_every) = spacing(width)
  for tick in 0..360 / tick_every {
    degrees = tick * tick_every
    x = (degrees * width + 180) / 360
    is_named = degrees % name_every == 0
    picture.fill(x, top, 1, if is_named { long_tick } else { short_tick }, ink)
    if is_named {
      name = if degrees % 45 == 0 { "{points[degrees / 45]}" } else { "{degrees}" }

      // North is at the very edge, where a centered letter would be cut in two.
      left = max(x - text_width(name) / 2, 0)
      font.write(edit picture, name, left, top + long_tick + padding, ink)
    }
  }
}

// The degrees between ticks and between names, so that neither is crowded.
table spacing(width: Size) -> (Int, Int) {
  0..=1439    => (5, 45)
  1440..=7199 => (1, 15)
  else        => (1, 5)
}
