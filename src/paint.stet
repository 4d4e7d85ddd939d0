// Turns a view into colors.
import ./picture { Color, Picture }
import ./view { View }

const sky = Color { red: 204, green: 220, blue: 235 }

// colors has a pixel for each cell of the grid.
pub fn paint(view: View, colors: Picture) -> Picture {
  Picture.filled_by(view.width(), view.height, (x, y) => {
    spot = view.spot(x, y) else return sky
    cell = spot.point.cell()
    colors.get(cell.column, cell.row)
  })
}
