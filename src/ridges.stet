// Finds the ridges along a bearing, and the ground that each one hides.
import ./march { meets }
import ./ray { Ray, Sight, Step }
import ./station { Station }
import ./stretch { is_known }
import ./terrain { Terrain }

// Fewer hidden steps than this are only a dip in a slope.
const min_hidden_steps = 4

// The steps after crest are hidden, up to and including hides_to.
pub data Ridge { crest: Step, hides_to: Step }

// Whether a nearer step reaches the line from the eye to this step's ground.
pub spec fn is_hidden(terrain: Terrain, station: Station, ray: Ray, step: Int) -> Bool {
  any nearer in 1..step {
    rise(terrain, station, ray, nearer) * step >= rise(terrain, station, ray, step) * nearer
  }
}

// How far a known step's ground is above the level line of sight.
spec fn rise(terrain: Terrain, station: Station, ray: Ray, step: Int) -> Int {
  ground = terrain.surface(ray.origin.x + ray.x * step, ray.origin.y + ray.y * step) else 0
  ground - station.eye - station.bend * (step * step)
}

// Whether the crest is in view, and the four or more steps from there to last are all hidden.
pub spec fn hides(terrain: Terrain, station: Station, ray: Ray, crest: Int, last: Int) -> Bool {
  1 <= crest
    and crest + 4 <= last
    and not is_hidden(terrain, station, ray, crest)
    and every step in crest + 1..=last { is_hidden(terrain, station, ray, step) }
}

// Ground that hid a step would stop any line of sight that the step reaches, and sooner.
pub proof fn met_step_is_in_view(
  terrain: Terrain,
  station: Station,
  ray: Ray,
  sight: Sight,
  step: Int,
) {
  require sight.eye == station.eye, sight.bend == station.bend
  claim if meets(terrain, ray, sight, step) { not is_hidden(terrain, station, ray, step) }
}

// The line from the eye to a step's ground, whose slope is rise over step.
data Line { rise: Int, step: Step }

fn Line.to(terrain: Terrain, station: Station, ray: Ray, step: Step) -> Line {
  claim result.step == step and result.rise == rise(terrain, station, ray, step)

  ground = terrain.ground(ray.point(step)) else panic("the step is known")
  Line { rise: ground - station.eye - station.bend * (step * step), step }
}

// The slopes aren't rounded, so ground that only touches a line still hides what's on it.
fn Line.is_above(self, other: Line) -> Bool { i128(@rise) * other.step > i128(other.rise) * @step }

// Returns the ridges from first on, nearest first. It looks no farther than last.
pub fn find(terrain: Terrain, station: Station, ray: Ray, first: Step, last: Step) -> List<Ridge> {
  proved require is_known(terrain, ray, last)

  // Each is in view, and hides all that it's said to, but not the step after.
  claim every ridge in result {
    first <= ridge.crest
      and ridge.hides_to <= last
      and hides(terrain, station, ray, ridge.crest, ridge.hides_to)
      and (ridge.hides_to == last or not is_hidden(terrain, station, ray, ridge.hides_to + 1))
  }

  // None is left out.
  claim every crest in first..=last - 4 {
    if hides(terrain, station, ray, crest, crest + 4) {
      any ridge in result { ridge.crest == crest }
    }
  }

  claim every k in 1..result.size { result[k - 1].crest < result[k].crest }

  var ridges = List<Ridge>(), crest: Step = 1
  while crest < last {
    invariant every passed in first..min(crest, last - 3) {
      if hides(terrain, station, ray, passed, passed + 4) {
        any ridge in ridges { ridge.crest == passed }
      }
    }

    hides_to = last_hidden(terrain, station, ray, crest, last)
    if crest >= first and hides_to - crest >= min_hidden_steps {
      ridges.push(Ridge { crest, hides_to })
    }

    crest = hides_to + 1
  }

  ridges
}

// Returns the last of the hidden steps that follow one in view, or that step if none do.
fn last_hidden(terrain: Terrain, station: Station, ray: Ray, crest: Step, last: Step) -> Step {
  proved require 1 <= crest <= last and not is_hidden(terrain, station, ray, crest)
  claim crest <= result <= last
  claim every step in crest + 1..=result { is_hidden(terrain, station, ray, step) }
  claim result == last or not is_hidden(terrain, station, ray, result + 1)

  // The crest is above all that's nearer, so it's the only step to compare with.
  skyline = Line.to(terrain, station, ray, crest)
  for step in crest + 1..=last {
    if Line.to(terrain, station, ray, step).is_above(skyline) { return step - 1 }
  }

  last
}
