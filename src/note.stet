// A drawn picture carries its view inside it. So a pixel is looked up in what was really painted,
// and can't be located with the wrong grid or options.
//
// The note is a tag, the size of a Head, that Head, and then each wedge's runs. Only one wedge has
// to be decoded to locate a pixel.
import bytes { Bytes }
import ./camera { Width }
import ./first_layout
import ./panorama { Frame, Sightings }
import ./placement { Placement }
import ./png { Note, Unreadable }
import ./ray { Ray }
import ./terrain { Point }
import ./view { View }
import ./wedge { read_column, wedge_width }

const tag = "wedges\n"

data Head {
  placement: Placement,
  origin: Point,
  width: Width,
  height: u32,
  top: u32,
  wedge_sizes: List<u32>,
} where wedge_sizes.size == width.ceil_div(wedge_width)

Head is Bytes { is_saved = true }

// Returns all that comes before the wedges' runs. top is the picture's row at which the view
// begins.
pub fn opening(view: View, top: Size) -> List<u8> {
  head = bytes.encode(Head {
    placement: view.placement,
    origin: view.origin,
    width: view.width,
    height: u32(view.height),
    top: u32(top),
    wedge_sizes: view.wedges.map(wedge => u32(wedge.runs().size)),
  })

  concat([tag, u32(head.size).be_bytes(), head])
}

// Returns the view's frame, and what column x shows if the view has one.
pub fn look_up(note: Note, x: Int) -> (Frame, Sightings?) {
  if note.size < tag.size or note.read(0, tag.size) != tag {
    return look_up_in_first_layout(note, x)
  }

  head_size = note.read(tag.size, 4).load_be32(0)
  head = bytes.try_decode<Head>(note.read(tag.size + 4, head_size)) else fail Unreadable.damaged
  frame = Frame { placement: head.placement, width: head.width, height: head.height, top: head.top }
  if not (0 <= x < head.width) { return (frame, none) }

  wedge = x / wedge_width
  start = tag.size + 4 + head_size + head.wedge_sizes[..wedge].sum(size => Int(size))
  runs = note.read(start, head.wedge_sizes[wedge])
  steps = read_column(runs, x % wedge_width) else fail Unreadable.damaged
  ray = Ray.of_column(head.origin, x, head.width)
  exit = ray.exit(frame.placement.columns, frame.placement.rows)
  if steps.size > frame.height or steps.any(step => step >= exit) { fail Unreadable.damaged }
  (frame, Sightings { ray, steps })
}

fn look_up_in_first_layout(note: Note, x: Int) -> (Frame, Sightings?) {
  drawn = first_layout.decode(note.read(0, note.size)) else fail Unreadable.damaged
  view = drawn.view
  frame = Frame {
    placement: view.placement,
    width: view.columns.size,
    height: view.height,
    top: drawn.top,
  }

  (frame, view.columns.get(x).map(column => Sightings { ray: column.ray, steps: column.steps }))
}
