// The note of a picture that was drawn before views were kept as wedges. It's only read now.
import bytes { Bytes }
import ./march { Column }
import ./placement { Placement }

pub data Panorama { view: View, top: u32 }

Panorama is Bytes { is_saved = true }

// This checks that it only names ground that's on the map.
pub data View { placement: Placement, height: Size, columns: List<Column> }
  where columns.all(column => fits(column, placement, height))

fn fits(column: Column, placement: Placement, height: Size) -> Bool {
  exit = column.ray.exit(placement.columns, placement.rows)
  column.steps.size <= height and column.steps.all(step => step < exit)
}

pub fn decode(note: [u8]) -> Panorama? { bytes.try_decode<Panorama>(note) }
