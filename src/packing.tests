import random
import ./landscapes { all_heights }

test "heights read back, and each block has its lowest and highest" (seed: u64) {
  var rng = random.new(seed)
  (columns, rows) = (1 + rng.below(150), 1 + rng.below(20))

  // The ground crosses a multiple of the span, and its relief may be about one span.
  base = span * (rng.below(5) - 2) - 100
  relief = [200, span, span + 1][rng.below(3)]
  outliers = [0, 1, 100][rng.below(3)]
  heights = List<Height>.filled_by(
    columns * rows,
    _ => i32(
      if rng.below(1000) < outliers {
        [-max_height, max_height, hole][rng.below(3)]
      } else {
        base + [0, rng.below(relief), relief - 1][rng.below(3)]
      }
    ),
  )

  var packed = Packed.with_room(0)
  for part in heights.chunks(1 + rng.below(200)) {
    var piece = Packed.with_room(0)
    for words in part.chunks(70) { piece.add(words) }
    packed.append(piece)
  }

  terrain = packed.into_terrain(columns, rows)
  expect all_heights(terrain) == heights

  var floors = List<Height>.filled(terrain.floors.heights.size, hole)
  var ceilings = List<Height>.filled(floors.size, -max_height)
  for at, height in heights {
    block = at / columns / 8 * columns.ceil_div(8) + at % columns / 8
    floors[block] = min(floors[block], height)
    ceilings[block] = max(ceilings[block], height)
  }

  expect terrain.floors.heights == floors and terrain.ceilings.heights == ceilings
}
