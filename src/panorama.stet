// A drawn picture carries its view inside it. So a pixel is looked up in what was really painted,
// and can't be located with the wrong grid or options.
import bytes { Bytes }
import ./png
import ./view { View }

// top is the picture's row at which the view begins, below the labels.
pub data Panorama { view: View, top: u32 }

Panorama is Bytes { is_saved = true }

pub fn Panorama.decode(file: [u8]) -> Panorama fails png.Unreadable {
  bytes.try_decode<Panorama>(png.read_note(file)) else fail :damaged
}

// Says which pixels can be located, for a message.
pub fn Panorama.extent(self) -> Text {
  "the view, where x is 0 to {@view.width() - 1} and y is {@top} to {@top + @view.height - 1}"
}

// Says what a pixel shows, in lines of a name and a value. Returns none if it's outside the view.
pub fn Panorama.describe(self, x: Int, y: Int) -> Text? {
  if not (0 <= x < @view.width() and @top <= y < @top + @view.height) { return none }
  bearing = "bearing   {@view.bearing(x).to_fixed(2)} degrees\n"
  spot = @view.spot(x, y - @top) else return "cell      none (sky)\n{bearing}{@describe_skyline(x)}"

  cell = spot.point.cell()
  position = @view.placement.position(spot.point)
  "cell      column {cell.column}, row {cell.row}\n"
    + bearing
    + "distance  {spot.distance.to_fixed(1)} m\n"
    + "position  {position.east.to_fixed(1)} east, {position.north.to_fixed(1)} north\n"
}

// Smoke against the sky is rising behind the skyline, so that's the pixel to ask about next.
fn Panorama.describe_skyline(self, x: Size) -> Text {
  y = @view.skyline(x) else return ""
  "skyline   pixel {x} {@top + y}\n"
}
