// A drawn picture carries its view inside it. So a pixel is looked up in what was really painted,
// and can't be located with the wrong grid or options.
//
// The note is a tag, the size of a Head, that Head, and then each wedge's runs. Only one wedge has
// to be decoded to locate a pixel.
import bytes { Bytes }
import ./camera { Width }
import ./first_layout
import ./locating { Frame }
import ./placement { Placement }
import ./png { Note, Unreadable }
import ./ray { Ray }
import ./terrain { Point, one_cell }
import ./view { PixelColumn, View }
import ./wedge { read_column, wedge_width }

const tag = "wedges\n"

// rows_up is none in a picture that was drawn before locate gave angles.
data Head {
  placement: Placement,
  origin: Point,
  width: Width,
  height: u32,
  top: u32,
  wedge_sizes: List<u32>,
  rows_up: u32?,
} where wedge_sizes.size == width.ceil_div(wedge_width)

Head is Bytes { is_saved = true }

// top is the picture's row at which the view begins.
fn Head.new(view: View, top: Size) -> Head {
  claim result.is_of(view) and result.top == top
  claim result.rows_up is some(rows) and rows == view.rows_up

  Head {
    placement: view.placement,
    origin: view.origin,
    width: view.width,
    height: u32(view.height),
    top: u32(top),
    wedge_sizes: view.wedges.map(wedge => u32(wedge.runs().size)),
    rows_up: u32(view.rows_up),
  }
}

spec fn Head.is_of(self, view: View) -> Bool {
  identical(@placement, view.placement)
    and @origin == view.origin
    and @width == view.width
    and @height == view.height
}

// Returns all that comes before the wedges' runs.
pub fn opening(view: View, top: Size) -> List<u8> {
  head = bytes.encode(Head(view, top))
  concat([tag, u32(head.size).be_bytes(), head])
}

// Returns the view's frame, and what column x shows if the view has one.
pub fn look_up(note: Note, x: Int) -> (Frame, PixelColumn?) {
  if note.size < tag.size or note.read(0, tag.size) != tag { return first_layout.look_up(note, x) }

  head_size = note.read(tag.size, 4).load_be32(0)
  head = bytes.try_decode<Head>(note.read(tag.size + 4, head_size)) else fail Unreadable.damaged
  frame = Frame {
    placement: head.placement,
    width: head.width,
    height: head.height,
    top: head.top,
    rows_up: head.rows_up,
  }

  if not (0 <= x < head.width) { return (frame, none) }

  wedge = x / wedge_width
  start = tag.size + 4 + head_size + head.wedge_sizes[..wedge].sum(size => Int(size))
  runs = note.read(start, head.wedge_sizes[wedge])
  (frame, head.column(runs, x) else fail Unreadable.damaged)
}

// Returns what column x shows, given the runs of its wedge. It's none if they aren't valid.
fn Head.column(self, runs: [u8], x: Size) -> PixelColumn? {
  require x < @width

  // What was saved of a view gives back that view's column, with the ray that was marched.
  claim every view: View {
    if @is_of(view) and runs == view.wedges[x / wedge_width].runs() {
      result is some(column) and view.has_column(x, column)
    }
  } by {
    reads_as_surveyed(view, x)
  }

  // Whatever the runs hold, they never name ground that's off the map.
  claim if result is some(column) {
    every step in column.steps {
      0 <= column.ray.origin.x + column.ray.x * step < @placement.columns * one_cell
        and 0 <= column.ray.origin.y + column.ray.y * step < @placement.rows * one_cell
    }
  }

  steps = try read_column(runs, x % wedge_width)
  ray = Ray.of_column(@origin, x, @width)
  exit = ray.exit(@placement.columns, @placement.rows)
  if steps.size > @height or steps.any(step => step >= exit) { return none }
  PixelColumn { ray, steps }
}

proof fn reads_as_surveyed(view: View, x: Int) {
  require 0 <= x < view.width

  (wedge, ray) = (view.wedges[x / wedge_width], view.rays[x])
  claim read_column(wedge.runs(), x % wedge_width) is some(steps)
    and view.has_column(x, PixelColumn { ray, steps })
    and every step in steps { step < ray.exit(view.placement.columns, view.placement.rows) }

  if read_column(wedge.runs(), x % wedge_width) is some(steps) {
    prove steps.size <= view.height or view.step(x, view.height) != 0
    prove every row in 0..view.height { view.column(x)[row] == view.step(x, row) }
    prove every row, step in steps { view.step(x, row) == step and view.flags_ground(ray, step) }
  }
}
