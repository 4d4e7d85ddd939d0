// The files that the commands' tests start from.
import ../landscapes { ppm_of }

// These are h.asc, c.ppm and l.csv.
pub data Inputs { heights: Text, colors: List<u8>, marks: Text = "name,east,north\n" }

// rows has the heights in meters, from the north. Each cell's red is its column, and its green is
// its row.
pub fn grid(rows: [Str], cell_size: F64 = 100.0, west: Int = 0, south: Int = 0) -> Inputs {
  columns = rows[0].words().count()
  Inputs {
    heights: "ncols {columns}\nnrows {rows.size}\nxllcorner {west}\nyllcorner {south}\n"
      + "cellsize {cell_size}\n{rows.join("\n")}",
    colors: ppm_of(columns, rows.size, (column, row) => [u8(column), u8(row), 99]),
  }
}

// A plain, with a 60 m hill to the east of its middle.
pub const hill = Inputs {
  ..grid(["0 0 0 0 0 0 0", "0 0 0 0 60 0 0", "0 0 0 0 0 0 0"], west: 5000, south: 8000),
  marks: """
    name,east,north,height
    Barn,5650,8150,8
    Knob,5450,8150,
    Town,9000,8150,

    """,
}

// The picture has 10 rows above level and 21 below.
pub const draw_hill = "draw h.asc c.ppm --at 5150 8150 --eye 10 --width 360 -o v.png"

// Three rows alike. From the west end, there are crests 500, 1,200 and 1,700 m away.
pub const range = Inputs {
  ..grid([range_row; 3], west: 1000, south: 5000),
  marks: """
    name,east,north,height
    Elk Knob,1320,4930,10
    Bald Peak,2750,5150,10
    Ranger Station,2150,5120,10

    """,
}

const range_row = "500 450 420 420 450 480 440 400 380 380 400 420 438 400 380 400 450 500 480 470"

pub const draw_range = "draw h.asc c.ppm --at 1050 5150"
pub const smoke_range = "smoke h.asc --at 1050 5150 --bearing 90"

pub const crest = grid(["0 0 30 0 0 0 0 0"])

// From here, the crest's top is between two steps.
pub const smoke_crest = "smoke h.asc --at 62 50 --bearing 90 --angle 4.56"

// Its cells are so large that a step is 250 m.
pub const wide_plain = grid(["0 0 0"], cell_size: 1000.0)

// An exporter's grid, which is placed by a cell's center and has a marker of its own for holes.
// Each landmark gets a different verdict.
pub const lakeside = Inputs {
  ..grid([lakeside_row; 3]),
  heights: "ncols 9\r\nnrows 3\r\nxllcenter 1050\r\nyllcenter 5050\r\ncellsize 100\r\n"
    + "NODATA_value -1\r\n"
    + "{lakeside_row}\r\n".repeat(3),
  marks: """
    name,east,north,height
    Knob,1340,5160,5
    Barn,1500,5150,5
    Jetty,1640,5150,
    Mast,1850,5150,40
    Shed,1060,5150,0

    """,
}

const lakeside_row = "100 100 100 140 100 100 -1 100 160"

pub const draw_lakeside = "draw h.asc c.ppm --at 1060 5140 --width 1200 --landmarks l.csv -o v.png"
