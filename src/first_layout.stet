// The note of a picture that was drawn before views were kept as wedges. It's only read now.
//
// These types are saved in such pictures, so they mustn't change. Nor may the Ray, Point and
// Placement inside them.
import bytes { Bytes }
import ./locating { Frame }
import ./placement { Placement }
import ./png { Note, Unreadable }
import ./ray { Ray }
import ./view { PixelColumn }

data Panorama { view: View, top: u32 }

Panorama is Bytes { is_saved = true }

// This checks that it only names ground that's on the map.
data View { placement: Placement, height: Size, columns: List<Column> }
  where columns.all(column => fits(column, placement, height))

// steps has the step of each ground pixel, from the bottom up. ends_at_hole is never used.
data Column { ray: Ray, steps: List<u32>, ends_at_hole: Bool }

fn fits(column: Column, placement: Placement, height: Size) -> Bool {
  exit = column.ray.exit(placement.columns, placement.rows)
  column.steps.size <= height and column.steps.all(step => step < exit)
}

// Returns the view's frame, and what column x shows if the view has one.
pub fn look_up(note: Note, x: Int) -> (Frame, PixelColumn?) {
  drawn = bytes.try_decode<Panorama>(note.read(0, note.size)) else fail Unreadable.damaged
  view = drawn.view
  frame = Frame {
    placement: view.placement,
    width: view.columns.size,
    height: view.height,
    top: drawn.top,
    rows_up: none,
  }

  (frame, view.columns.get(x).map(column => PixelColumn { ray: column.ray, steps: column.steps }))
}
