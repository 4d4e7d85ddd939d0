// Reads a list of landmarks, and decides which of them the lookout can see.
import csv
import printf
import ./aim { Aim }
import ./camera { Camera }
import ./peaks { Peaks }
import ./placement { Meters, Placement, Position }
import ./station { Clearance, to_altitude }
import ./terrain { Terrain }
import ./ticks { first_stop_tick, passes_tick, point_at, ticks_per_cell }

// height is that of the landmark's top, above the ground.
pub data Landmark { name: Name, east: Meters, north: Meters, height: Clearance? }

type Name = Text where not it.is_blank(), "can't be blank"

Landmark is csv.Csv

pub fn parse(text: Str) -> List<Landmark> {
  // A column such as "Height (m)" would be ignored, so then the heights may not be left out.
  headings = csv.named_reader(text, ',').names
  means_heights = headings.any(heading => heading.trim().lower_ascii().starts_with("height"))
  allow_missing: List<Str> = if means_heights { [] } else { ["height"] }
  csv.decode<Landmark>(text, ',', csv.RecordOptions { allow_missing, trim_cells: true })
}

pub type Verdict = seen(Aim) | unseen(Reason)

// A landmark that's in view, and the line of sight to its top.
pub data Seen { mark: Landmark, aim: Aim }

pub table Reason | text: Str {
  hidden         | "hidden by nearer ground"
  behind_hole    | "behind cells with no height"
  on_hole        | "in or beside a cell with no height"
  off_map        | "off the map"
  out_of_frame   | "above or below the picture"
}

pub fn Landmark.position(self) -> Position { Position { east: @east, north: @north } }

// Neither end of a line is hidden by the ground that it stands on, which reaches this many ticks.
const lookout_footing = ticks_per_cell / 64
const landmark_footing = ticks_per_cell / 8

// Whether aim is a line to the landmark's top, and passes over known ground all the way there.
pub spec fn is_in_sight(
  terrain: Terrain,
  placement: Placement,
  camera: Camera,
  landmark: Landmark,
  aim: Aim,
) -> Bool {
  point = placement.point(landmark.position()) else return false
  ground = terrain.surface(point.x, point.y) else return false
  aim.is_at(camera, point, ground + to_altitude(landmark.height else 0.0))
    and is_clear(terrain, aim)
}

spec fn is_clear(terrain: Terrain, aim: Aim) -> Bool {
  every tick in lookout_footing..=aim.ticks - landmark_footing {
    passes_tick(terrain, aim.ray, aim.sight, tick)
  }
}

// A landmark gets a line of sight of its own, so the answer doesn't depend on where pixels fall.
pub fn judge(peaks: Peaks, placement: Placement, camera: Camera, landmark: Landmark) -> Verdict {
  claim if result is :seen(aim) { is_in_sight(peaks.terrain, placement, camera, landmark, aim) }

  // And one that's on known ground and in the picture is only left out if something is in the way.
  claim if placement.point(landmark.position()) is some(point)
      and peaks.terrain.surface(point.x, point.y) is some(ground)
      and Aim.toward(camera, point, ground + to_altitude(landmark.height else 0.0)) is some(aim) {
    (result is :seen(_)) == is_clear(peaks.terrain, aim)
  }

  point = placement.point(landmark.position()) else return :unseen(:off_map)
  ground = peaks.terrain.ground(point) else return :unseen(:on_hole)
  top = ground + to_altitude(landmark.height else 0.0)
  aim = Aim.toward(camera, point, top) else return :unseen(:out_of_frame)

  last = aim.ticks - landmark_footing
  stop = first_stop_tick(peaks, aim.ray, aim.sight, lookout_footing, last) else return :seen(aim)
  :unseen(
    if peaks.terrain.ground(point_at(aim.ray, stop)) is none { :behind_hole } else { :hidden }
  )
}

// Returns a line for the user. top is the picture's row at which the view begins.
pub fn describe(landmark: Landmark, verdict: Verdict, top: Size) -> Text {
  outcome = match verdict {
    :seen(aim) => "labeled at pixel {aim.x} {top + aim.y}"
    :unseen(reason) => reason.text
  }

  "{printf.replace_control_chars(landmark.name)}: {outcome}\n"
}
