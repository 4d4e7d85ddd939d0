// Terms for the claims about what a column shows, from the march of 16 at once up to the whole
// drawing. They say what march.stet's do, but name a line of sight by its row in the picture.
import ./camera { Camera }
import ./march { Column, is_true_column, meets, passes_step }
import ./ray { Ray, Sight, max_steps }
import ./terrain { Terrain, cell_bits }
import ./tiles { tile_of }

// One column of the picture, and the ground that it crosses.
pub spec data Track { terrain: Terrain, camera: Camera, ray: Ray }

pub spec fn Track.x(self, step: Int) -> Int { @ray.origin.x + @ray.x * step }
pub spec fn Track.y(self, step: Int) -> Int { @ray.origin.y + @ray.y * step }
pub spec fn Track.ground(self, step: Int) -> Int? { @terrain.surface(@x(step), @y(step)) }

pub spec fn Track.is_on_map(self, step: Int) -> Bool { @terrain.covers(@x(step), @y(step)) }

pub spec fn Track.tile(self, step: Int) -> Int {
  tile_of(@x(step) >> cell_bits, @y(step) >> cell_bits, @terrain.columns)
}

// Whether a row's line of sight passes over known ground at this step.
pub spec fn Track.clears(self, row: Int, step: Int) -> Bool {
  opaque
  @ground(step) is some(ground) and ground < @camera.altitude(row, step)
}

pub spec fn Track.clears_all(self, row: Int, first: Int, end: Int) -> Bool {
  opaque
  every step in first..end { @clears(row, step) }
}

// Whether known ground stops a row's line at this step, and nothing from first on stopped it
// sooner.
pub spec fn Track.stops(self, row: Int, first: Int, step: Int) -> Bool {
  first <= step < max_steps
    and @ground(step) is not none
    and not @clears(row, step)
    and @clears_all(row, first, step)
}

// Whether each pixel has the step at which its line first meets the ground, or 0 if it never does.
// The column goes from the bottom up.
pub spec fn Track.is_shown_by(self, column: [Int]) -> Bool {
  opaque
  column.size == @camera.rows() and every row, step in column {
    if step != 0 {
      @stops(row, 1, step)
    } else {
      every higher in row..column.size { column[higher] == 0 }
        and every other in 1..max_steps { not @stops(row, 1, other) }
    }
  }
}

// Whether the ray is on the map until this step, and nothing can be seen from there on.
pub spec fn Track.ends_at(self, end: Int) -> Bool {
  opaque
  (end >= max_steps or @ground(end) is none) and every step in 1..end { @is_on_map(step) }
}

// Whether a march that has come to this step has filled the rows below top, and only those.
pub spec fn Track.is_marched(self, column: [Int], top: Int, end: Int, step: Int) -> Bool {
  opaque
  0 <= top <= column.size
    and column.size == @camera.rows()
    and (every row in 0..top { @stops(row, 1, column[row]) })
    and (every row in top..column.size { column[row] == 0 and @clears_all(row, 1, min(step, end)) })
    and (top == column.size or @ends_at(end))
}

// Whether the rows from start up to top are those that the steps from first to end stop.
pub spec fn Track.is_top(self, start: Int, top: Int, first: Int, end: Int) -> Bool {
  opaque
  start <= top <= max(start, @camera.rows())
    and every row in start..@camera.rows() { (row >= top) == @clears_all(row, first, end) }
}

// Whether just those rows were filled, each with the step that stops it.
pub spec fn Track.has_climbed(
  self,
  before: [Int],
  after: [Int],
  start: Int,
  top: Int,
  first: Int,
  end: Int,
) -> Bool {
  opaque
  after.size == before.size and @is_top(start, top, first, end) and every row, step in after {
    if start <= row < top { step < end and @stops(row, first, step) } else { step == before[row] }
  }
}

pub proof fn Track.higher_rows_clear(self, row: Int, first: Int, end: Int) {
  require first >= 1, @clears_all(row, first, end)
  claim every higher in row..@camera.rows() { @clears_all(higher, first, end) }
}

// Steps that the top row's line clears can be skipped, as they would fill nothing.
pub proof fn Track.skips(self, column: [Int], top: Int, first: Int, end: Int) {
  require first >= 1, top >= @camera.rows() or @clears_all(top, first, end)
  claim @has_climbed(column, column, top, top, first, end)
}

// A climb from first to next takes the march that far, or to a hole that it found on the way.
pub proof fn Track.marches_on(
  self,
  before: [Int],
  after: [Int],
  start: Int,
  top: Int,
  old_end: Int,
  end: Int,
  first: Int,
  next: Int,
) {
  require 1 <= first <= next, @is_marched(before, start, old_end, first)
  require @has_climbed(before, after, start, top, first, min(next, end))
  require end == old_end or first <= end < old_end and @ground(end) is none
  claim @is_marched(after, top, end, next)

  prove @is_top(start, top, first, min(next, end))
  prove every row in start..top {
    @clears_all(row, 1, first) and @stops(row, first, after[row])
  }
}

pub proof fn Track.march_ends(self, column: [Int], top: Int, end: Int, step: Int) {
  require 1 <= end <= step, @is_marched(column, top, end, step)
  claim @is_shown_by(column)
}

pub proof fn Track.clears_is_passes(self, row: Int) {
  require 0 <= row < @camera.rows()
  claim every step in 1..max_steps {
    @clears(row, step) == passes_step(@terrain, @ray, @camera.sight(row), step)
  }
}

pub proof fn Track.stops_is_meets(self, row: Int, step: Int) {
  require 0 <= row < @camera.rows()
  claim @stops(row, 1, step) == meets(@terrain, @ray, @camera.sight(row), step)

  @clears_is_passes(row)
}

// Only one column is true, so steps has the same as any that the plain march's claim allows.
pub proof fn Track.has_one_column(
  self,
  column: [Int],
  steps: [u32],
  plain: Column,
  sights: [Sight],
) {
  require @is_shown_by(column), steps.size <= column.size
  require every row, step in steps { step != 0 and step == column[row] }
  require steps.size == column.size or column[steps.size] == 0
  require sights.size == @camera.rows(), every row, sight in sights { sight == @camera.sight(row) }
  require plain.ray == @ray, is_true_column(plain, @terrain, sights)
  claim steps == plain.steps

  prove every row, step in plain.steps { @stops(row, 1, step) }
  prove every row, step in steps { meets(@terrain, @ray, sights[row], step) } by {
    @stops_is_meets(row, step)
  }
}
