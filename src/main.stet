// Reads the command line, runs each command, and words its refusals. Only this module, saving.stet
// and source.stet use files.
import cli
import io
import system
import ./ascii_grid
import ./camera { Camera, Tilt, Width }
import ./crossing { Anywhere, Heading }
import ./drawing { Drawing }
import ./landmarks { Landmark }
import ./note
import ./peaks { Peaks }
import ./placement { Placement, Position }
import ./png
import ./ppm { Raster }
import ./ray { Bearing }
import ./saving
import ./smoke { Angle, AngleError, Search, Sighting, default_error }
import ./source { Source }
import ./station { Clearance, Station }
import ./view { View }

const default_eye = 15.0

// Draws the view from a fire lookout, and finds the ground that a pixel shows or a smoke rises
// from.
type Command =
  | draw(heights: cli.File, colors: cli.File, Draw)  // draw from an ESRI ASCII grid and a PPM
  | locate(picture: cli.File, x: Int, y: Int)  // find the ground at a pixel of a drawn picture
  | smoke(heights: cli.File, Smoke)  // say where the fire under a smoke can be

data Draw {
  at: (F64, F64),                // where the lookout is, in the grid's meters
  out: cli.File,                 // the PNG to write
  landmarks: cli.File?,          // a CSV with name, east, north and, if you like, height
  card: cli.File?,               // a CSV to write, of the labeled landmarks and their bearings
  eye: Clearance = default_eye,  // the eye's height above the ground
  width: Width = 3600,           // pixels in the full circle
  up: Tilt = 10.0,               // how far above level the picture reaches
  down: Tilt = 20.0,             // how far below level it reaches
  flat: Bool,                    // paint exactly the cells' colors, with no light or haze
} where card is none or landmarks is not none, "--card needs --landmarks"

data Smoke {
  at: (F64, F64),  // where the lookout is, in the grid's meters
  bearing: Bearing,  // toward the smoke, clockwise from the grid's north
  angle: Angle,  // of the lowest smoke in sight, negative below level
  error: AngleError = default_error,  // how far the angle may be out
  eye: Clearance = default_eye,  // the eye's height above the ground
  cross: (Anywhere, Anywhere, Bearing)?,  // a second lookout, and its bearing to the smoke
  landmarks: cli.File?,  // a CSV as for draw, to give places from the closest landmark
}

Command is cli.Cli

Draw is cli.Cli {
  at as "--at EAST NORTH"
  out as "-o --out FILE"
  landmarks as "--landmarks FILE"
  card as "--card FILE"
  eye as "--eye METERS"
  width as "--width PIXELS"
  up as "--up DEGREES"
  down as "--down DEGREES"
}

Smoke is cli.Cli {
  at as "--at EAST NORTH"
  bearing as "--bearing DEGREES"
  angle as "--angle DEGREES"
  error as "--error DEGREES"
  eye as "--eye METERS"
  cross as "--cross EAST NORTH BEARING"
  landmarks as "--landmarks FILE"
}

// A message for the user, about something that they gave.
type Refusal { message: Text }

fn main() -> u8 {
  command = read_command() catch e { return cli.report(e) }
  run(command) catch e {
    message = match e {
      Refusal(refusal) => refusal.message
      io.Error(error) => error.unquoted()
    }

    return io.report(1, "lookout: {system.unquoted_line(message)}")
  }

  0
}

fn read_command() -> Command {
  command = cli.read<Command>("lookout", reject_repeats: true)

  // reject_repeats only covers the options that take a value. All that follows "--" is an operand.
  words = Env.args()
  var names = Set<Text>()
  for word in words.split_where(word => word == "--")[0] {
    if word.starts_with("--") and not names.add(word) {
      fail cli.invalid("lookout", "{system.unquoted_line(word)} was given twice")
    }
  }

  command
}

fn run(command: Command) {
  match command {
    :draw(heights, colors, options) => draw(heights, colors, options)
    :locate(picture, x, y) => locate(picture, x, y)
    :smoke(heights, options) => find_fire(heights, options)
  }
}

fn draw(heights_file: cli.File, colors_file: cli.File, options: Draw) {
  // The picture and the card are all that's written, and never over an input.
  claim never uses files except [files.read, saving.save, saving.save_card]
  claim before saving.save(out, _) {
    io.is_same_file(heights_file.path(), out) returned false
      and io.is_same_file(colors_file.path(), out) returned false
      and if options.landmarks is some(file) { io.is_same_file(file.path(), out) returned false }
  }

  claim before saving.save_card(out, _) {
    io.is_same_file(heights_file.path(), out) returned false
      and io.is_same_file(colors_file.path(), out) returned false
      and if options.landmarks is some(file) { io.is_same_file(file.path(), out) returned false }
  }

  // The card is of the picture that was saved, and goes neither there nor among the printed lines.
  claim before saving.save_card(card, drawing) {
    last saving.save(picture, drawn) returned _
      and identical(drawn, drawing)
      and last io.is_same_file(picture, card) returned false
      and io.is_same_file(standard_output(), card) returned false
  }

  claim if succeeds and options.card is some(card) { saving.save_card(card.path(), _) returned _ }

  refuse_to_overwrite_inputs(heights_file, colors_file, options)
  marks = read_landmarks(options.landmarks)
  refuse_misplaced_card(options)

  grid = read_grid(heights_file)
  station = place_lookout(grid, options.at, options.eye)
  camera = Camera(station, options.width, options.up, options.down)
  colors_source = Source.open(colors_file.path())
  colors = open_colors(colors_file, colors_source, grid.placement)

  peaks = Peaks(take grid.terrain)
  drawing = Drawing(peaks, grid.placement, colors, camera, marks, options.flat)
  save_outputs(drawing, options)
  io.write_stdout(drawing.report)
  warn_of_holes(drawing.view())
}

fn locate(file: cli.File, x: Int, y: Int) {
  source = Source.open(file.path())
  (frame, column) = note.look_up(png.Note.open(source), x) catch png.Unreadable(e) {
    fail refuse(file, "{e}")
  }

  source.fail_if_changed()
  answer = if column is some(seen) { frame.describe(seen, x, y) } else { none }
  io.write_stdout(answer else fail refuse(file, "pixel {x} {y} isn't in {frame.extent()}"))
}

fn find_fire(heights_file: cli.File, options: Smoke) {
  claim never uses files except [files.read]

  marks = read_landmarks(options.landmarks)
  grid = read_grid(heights_file)
  station = place_lookout(grid, options.at, options.eye)
  sighting = Sighting { bearing: options.bearing, angle: options.angle, error: options.error }
  search = Search(Peaks(take grid.terrain), grid.placement, station, sighting)
  second = options.cross.map(((east, north, bearing)) => Heading {
    from: Position { east, north },
    bearing,
  })

  io.write_stdout(search.describe(second, marks))
}

fn save_outputs(drawing: Drawing, options: Draw) {
  saving.save(options.out.path(), drawing)
  card = options.card else return

  // Some names, such as a link to the picture, only lead to it now that it's there.
  refuse_misplaced_card(options)
  saving.save_card(card.path(), drawing)
}

fn warn_of_holes(view: View) {
  if view.cut_short == 0 { return }
  Log.line(
    "lookout: in {view.cut_short} of {view.width} columns, the view ends at cells with no height"
  )
}

fn refuse_to_overwrite_inputs(heights_file: cli.File, colors_file: cli.File, options: Draw) {
  refuse_to_overwrite(heights_file, options)
  refuse_to_overwrite(colors_file, options)
  if options.landmarks is some(file) { refuse_to_overwrite(file, options) }
}

fn refuse_to_overwrite(input: cli.File, options: Draw) {
  if io.is_same_file(input.path(), options.out.path()) {
    fail refuse(input, "it's an input, so it can't be the output too")
  }

  if options.card is some(card) and io.is_same_file(input.path(), card.path()) {
    fail refuse(input, "it's an input, so it can't be the card too")
  }
}

// A card that went where the picture or the printed lines go would change them.
fn refuse_misplaced_card(options: Draw) {
  card = options.card else return
  picture = options.out
  if io.is_same_file(picture.path(), card.path()) or is_same_new_file(picture.path(), card.path()) {
    fail refuse(card, "it's the picture, so it can't be the card too")
  }

  if io.is_same_file(standard_output(), card.path()) {
    fail refuse(card, "it's standard output, so it can't be the card too")
  }
}

fn standard_output() -> Path { "/dev/stdout" }

// is_same_file is false for names that lead to nothing yet.
fn is_same_new_file(first: Path, second: Path) -> Bool {
  not io.exists(first)
    and not io.exists(second)
    and io.is_within(first, second)
    and io.is_within(second, first)
}

fn read_grid(file: cli.File) -> ascii_grid.Grid {
  ascii_grid.parse(Source.open(file.path())) catch ascii_grid.Invalid(e) {
    fail refuse(file, "{e}")
  }
}

fn read_landmarks(list: cli.File?) -> List<Landmark> {
  file = list else return []
  text = io.read_text(file.path())
  landmarks.parse(text) catch e { fail refuse(file, "{e}") }
}

fn place_lookout(grid: ascii_grid.Grid, at: (F64, F64), eye: Clearance) -> Station {
  Station(grid.terrain, grid.placement, Position { east: at.0, north: at.1 }, eye) catch e {
    fail Refusal {
      message: match e {
        :off_map => "--at is off the map, which covers {grid.placement.extent()}"
        :on_hole => "--at is in or beside a cell with no height"
      },
    }
  }
}

fn open_colors(file: cli.File, source: Source, placement: Placement) -> Raster {
  colors = Raster.open(source) catch ppm.Invalid(e) { fail refuse(file, "{e}") }
  if (colors.width, colors.height) != (placement.columns, placement.rows) {
    fail refuse(
      file,
      "it's {colors.width} by {colors.height}, but the grid is {placement.columns} by {placement.rows}",
    )
  }

  colors
}

fn refuse(file: cli.File, reason: Str) -> Refusal { Refusal { message: "{file.text()}: {reason}" } }
