// Names the landmarks that are seen. Each name is a flag in a band above the view, on a pole that
// stands on its landmark, so no name covers any ground.
import ./aim { Aim }
import ./compass { ink, paper }
import ./font { text_height, text_width }
import ./picture { Color, Picture }

const pole_color = Color { red: 200, green: 30, blue: 30 }
const padding = 4
const lane_height = text_height + 2 * padding

// x and y are the landmark's pixel in the view.
pub data Label { text: Text, x: Size, y: Size }

pub fn Label.new(name: Str, aim: Aim) -> Label {
  claim result.is_for(name, aim)

  Label { text: "{name} {(aim.distance / 1000.0).to_fixed(1)} km", x: aim.x, y: aim.y }
}

// Whether it gives this name, at the pixel that's aimed at.
pub spec fn Label.is_for(self, name: Str, aim: Aim) -> Bool {
  @text.starts_with(name) and @x == aim.x and @y == aim.y
}

// Lanes count up from the view.
data Flag { label: Label, left: Size, width: Size, lane: Size }

// The band has as many lanes as the names need.
pub type Flags { flags: List<Flag>, pub readonly band_height: Size }
  claim every flag in @flags { lane_height * (flag.lane + 1) <= @band_height }

pub fn Flags.new(labels: [Label], picture_width: Size) -> Flags {
  claim is_permutation(result.labels(), labels)

  flags = arrange(labels, picture_width)
  band_height = lane_height * (flags.map(flag => flag.lane + 1).max() else 0)
  Flags { flags, band_height }
}

pub spec fn Flags.labels(self) -> [Label] { @flags.map(flag => flag.label) }

// Whether a pixel of the view is under a label's pole.
pub spec fn Flags.covers(self, x: Int, y: Int) -> Bool {
  any flag in @flags { x == flag.label.x and y < flag.label.y }
}

// Whether the poles are all that have changed below the band.
spec fn Flags.spares_view(self, picture: Picture, earlier: Picture) -> Bool {
  every x in 0..picture.width {
    every y in max(picture.top, @band_height)..picture.bottom() {
      picture.at(x, y) == earlier.at(x, y) or @covers(x, y - @band_height)
    }
  }
}

// Draws as much as is in the picture's rows, over a view that's already painted.
pub fn Flags.draw(self, edit picture: Picture) {
  claim @spares_view(picture, old picture)

  picture.fill(0, 0, picture.width, @band_height, paper)
  for flag in @flags {
    picture.fill(flag.label.x, @top(flag), 1, @band_height + flag.label.y - @top(flag), pole_color)
  }

  // The names go on last, in front of any pole that passes through their lane.
  for flag in @flags {
    picture.fill(flag.left, @top(flag) - 1, flag.width, text_height + 2, paper)
    font.write(edit picture, flag.label.text, flag.left, @top(flag), ink)
  }
}

fn Flags.top(self, flag: Flag) -> Size { @band_height - lane_height * (flag.lane + 1) + padding }

// Puts each flag in the lowest lane that has room. Going from right to left, a flag that's in the
// way of a pole is one that's placed later, and so is usually above that pole's top.
fn arrange(labels: [Label], picture_width: Size) -> List<Flag> {
  claim is_permutation(result.map(flag => flag.label), labels)

  var flags = List<Flag>(), taken_from = List<Int>()
  sorted = labels.sorted_by(label => -label.x)
  for index, label in sorted {
    invariant flags.map(flag => flag.label) == sorted[..index]

    width = min(text_width(label.text), picture_width)
    fits_on_right = label.x + padding + width <= picture_width
    left = if fits_on_right { label.x + padding } else { max(label.x - padding - width, 0) }

    lane = taken_from.find_where(edge => left + width + 4 * padding <= edge) else taken_from.size
    taken_from.grow_to(lane + 1, 0)
    taken_from[lane] = left
    flags.push(Flag { label, left, width, lane })
  }

  flags
}
