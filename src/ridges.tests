import math { pi }
import random
import ./landscapes { random_point, random_terrain, terrain_of }
import ./placement { Position }
import ./terrain { Point, centimeter, one_cell }

// Ridges are found on the grid, so nothing that's in meters matters.
fn station_at(origin: Point, eye: Int, bend: Int) -> Station {
  Station { position: Position { east: 0.0, north: 0.0 }, origin, step_meters: 1.0, eye, bend }
}

// Looks east along one row of cells, from the center of the first, with no curve. Cell k is at step
// 4k. Returns each ridge's crest and the last step that it hides.
fn ridges_of(centimeters: [Int], eye: Int, first: Step) -> List<(Int, Int)> {
  terrain = terrain_of(centimeters.size, 1, (column, _) => centimeters[column])
  origin = Point { x: one_cell / 2, y: one_cell / 2 }
  station = station_at(origin, eye * centimeter, 0)
  find(terrain, station, Ray.toward(origin, pi / 2.0), first, 4 * (centimeters.size - 1))
    .map(ridge => (Int(ridge.crest), Int(ridge.hides_to)))
}

test ridges_of {
  [0, 0, 0, 0], 100, 1              => []
  [0, 100, 0, 0, 200, 0, 0], 100, 1 => [(4, 14), (16, 24)]

  // A ridge that's nearer than first isn't given, though it still hides.
  [0, 100, 0, 0, 200, 0, 0], 100, 4 => [(4, 14), (16, 24)]
  [0, 100, 0, 50, 0, 0, 0], 100, 5  => []

  // Four hidden steps make a ridge. A step that the line only touches is hidden.
  [0, 100, 100, 200], 100, 1        => [(4, 8)]
  [0, 100, 100], 100, 1             => [(4, 8)]
  [0, 100, 101], 100, 1             => []

  // From an eye that's on a plain, only the first step is in view.
  [0, 0, 0], 0, 1                   => [(1, 8)]
}

test "three hidden steps aren't a ridge" {
  terrain = terrain_of(3, 1, (column, _) => min(column, 1) * 100)
  origin = Point { x: one_cell / 2, y: one_cell / 2 }
  station = station_at(origin, 100 * centimeter, 0)
  expect find(terrain, station, Ray.toward(origin, pi / 2.0), 1, 7) == []
}

// Tries every nearer step for each step, and then reads the ridges off.
fn model_ridges(rises: [Int], first: Int) -> List<Ridge> {
  hidden = List.filled_by(rises.size, step => {
    any nearer in 1..step { i128(rises[nearer]) * step >= i128(rises[step]) * nearer }
  })

  var found = List<Ridge>()
  for crest in first..rises.size {
    run = hidden[crest + 1..].find(false) else (rises.size - crest - 1)
    if not hidden[crest] and run >= 4 { found.push(Ridge { crest, hides_to: crest + run }) }
  }

  found
}

test "the ridges are those that trying every pair of steps gives" (seed: u64) {
  var rng = random.new(seed)
  terrain = random_terrain(edit rng, 60)
  for _ in 0..8 {
    ray = Ray.toward(random_point(edit rng, terrain), F64(rng.below(48)) * pi / 24.0)
    eye = rng.below(2) * rng.below(8000) * centimeter
    bend = rng.below(2) * rng.below(1 << 23)
    var rises: List<Int> = [0]
    for step in 1..ray.exit(terrain.columns, terrain.rows) {
      ground = terrain.ground(ray.point(step)) else break
      rises.push(ground - eye - bend * step * step)
    }

    station = station_at(ray.origin, eye, bend)
    first = 1 + rng.below(2) * rng.below(rises.size)
    expect find(terrain, station, ray, first, rises.size - 1) == model_ridges(rises, first)
  }
}
