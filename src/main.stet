// The command line and the files. The other modules only compute.
import cli
import io
import system
import ./ascii_grid
import ./camera { Camera, Clearance, Setup, Tilt, Width }
import ./compass { compass }
import ./paint { paint_flat, paint_shaded }
import ./panorama { Panorama }
import ./peaks { Peaks }
import ./picture { Picture }
import ./placement { Placement, Position }
import ./png
import ./ppm
import ./view { View }

// Draws the view from a fire lookout, and finds the ground that any pixel of it shows.
type Command =
  | draw(heights: cli.File, colors: cli.File, Draw)  // draw from an ESRI ASCII grid and a PPM
  | locate(picture: cli.File, x: Int, y: Int)  // find the ground at a pixel of a drawn picture

data Draw {
  at: (F64, F64),         // where the lookout is, in the grid's meters
  out: cli.File,          // the PNG to write
  eye: Clearance = 15.0,  // the eye's height above the ground
  width: Width = 3600,    // pixels in the full circle
  up: Tilt = 10.0,        // how far above level the picture reaches
  down: Tilt = 20.0,      // how far below level it reaches
  flat: Bool,             // paint exactly the cells' colors, with no light or haze
}

Command is cli.Cli

Draw is cli.Cli {
  at as "--at EAST NORTH"
  out as "-o --out FILE"
  eye as "--eye METERS"
  width as "--width PIXELS"
  up as "--up DEGREES"
  down as "--down DEGREES"
}

// A message for the user, about something that they gave.
type Refusal { message: Text }

fn main() -> u8 {
  command = cli.read<Command>("lookout") catch e { return cli.report(e) }
  run(command) catch e {
    message = match e {
      Refusal(refusal) => refusal.message
      io.Error(error) => error.unquoted()
    }

    return io.report(1, "lookout: {system.unquoted_line(message)}")
  }

  0
}

fn run(command: Command) {
  match command {
    :draw(heights, colors, options) => draw(heights, colors, options)
    :locate(picture, x, y) => locate(picture, x, y)
  }
}

fn draw(heights_file: cli.File, colors_file: cli.File, options: Draw) {
  for input in [heights_file, colors_file] {
    if io.is_same_file(input.path(), options.out.path()) {
      fail refuse(input, "it's an input, so it can't be the output too")
    }
  }

  grid = ascii_grid.parse(io.read(heights_file.path())) catch ascii_grid.Invalid(e) {
    fail refuse(heights_file, "{e}")
  }

  camera = set_up_camera(grid, options)
  colors = read_colors(colors_file, grid.placement)
  peaks = Peaks(take grid.terrain)
  view = View.survey(peaks, grid.placement, camera)
  cut_short = view.columns.count(column => column.ends_at_hole)
  var picture = if options.flat {
    paint_flat(view, colors)
  } else {
    paint_shaded(view, colors, peaks.terrain)
  }

  picture.add_below(compass(view.width()))
  io.save(options.out.path(), Panorama { view }.encode(picture))

  if cut_short > 0 {
    Log.line(
      "lookout: in {cut_short} of {options.width} columns, the view ends at cells with no height"
    )
  }
}

fn set_up_camera(grid: ascii_grid.Grid, options: Draw) -> Camera {
  position = Position { east: options.at.0, north: options.at.1 }
  setup = Setup {
    position,
    eye: options.eye,
    width: options.width,
    up: options.up,
    down: options.down,
  }

  Camera(grid.terrain, grid.placement, setup) catch e {
    fail Refusal {
      message: match e {
        :off_map => "--at is off the map, which covers {grid.placement.extent()}"
        :on_hole => "--at is in or beside a cell with no height"
      },
    }
  }
}

fn read_colors(file: cli.File, placement: Placement) -> Picture {
  colors = ppm.parse(io.read(file.path())) catch ppm.Invalid(e) { fail refuse(file, "{e}") }
  if (colors.width, colors.height) != (placement.columns, placement.rows) {
    fail refuse(
      file,
      "it's {colors.width} by {colors.height}, but the grid is {placement.columns} by {placement.rows}",
    )
  }

  colors
}

fn locate(file: cli.File, x: Int, y: Int) {
  drawn = Panorama.decode(io.read(file.path())) catch png.Unreadable(e) { fail refuse(file, "{e}") }
  answer = drawn.describe(x, y) else fail refuse(file, "pixel {x} {y} isn't in {drawn.extent()}")
  io.write_stdout(answer)
}

fn refuse(file: cli.File, reason: Str) -> Refusal { Refusal { message: "{file.text()}: {reason}" } }
