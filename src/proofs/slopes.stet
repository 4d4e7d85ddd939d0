// Lemmas that the low bits of nine cells give the rises that the ground has.
part of slopes

spec fn is_pair(terrain: Terrain, pair: u32, column: Int, row: Int) -> Bool {
  opaque
  pair % span == terrain.at(column, row).floor_mod(span)
    and pair / span == terrain.at(column + 1, row).floor_mod(span)
}

proof fn is_read_pair(terrain: Terrain, pair: u32, column: Int, row: Int) {
  require 0 <= column < terrain.columns - 1, 0 <= row < terrain.rows
  require is_at(pair, terrain.lows, 2 * (row * terrain.columns + column))
  claim is_pair(terrain, pair, column, row)
}

proof fn eastward_is_exact(terrain: Terrain, pair: u32, column: Int, row: Int) {
  difference = terrain.at(column + 1, row) - terrain.at(column, row)

  require is_pair(terrain, pair, column, row), difference.abs() <= max_difference

  claim eastward(pair) == difference
}

proof fn rise_is_exact(terrain: Terrain, from: u32, to: u32, column: Int, row: Int) {
  difference = terrain.at(column, row + 1) - terrain.at(column, row)

  require is_pair(terrain, from, column, row),
    is_pair(terrain, to, column, row + 1),
    difference.abs() <= max_difference

  claim rise(from, to) == difference
}

// Three cells in a line, along which the rise is measured.
spec data Line { before: Int, middle: Int, after: Int }

spec fn Line.inside(self, share: Int) -> Int {
  if share < half_cell { @middle - @before } else { @after - @middle }
}

spec fn Line.outside(self, share: Int) -> Int { @after - @before - @inside(share) }

// A point is share of the way across the middle cells, and sideways from one line to the next.
proof fn incline_is_rise(found: Incline, one: Line, next: Line, share: Int, sideways: Int) {
  require 0 <= share < full_weight, found.toward == min(share, full_weight - share)
  require found.near == blended(one.inside(share), next.inside(share), sideways)
  require found.change == blended(one.outside(share), next.outside(share), sideways) - found.near
  claim found.rise()
    == blended(
      blended(one.middle, one.after, share),
      blended(next.middle, next.after, share),
      sideways,
    )
      - blended(
        blended(one.before, one.middle, share),
        blended(next.before, next.middle, share),
        sideways,
      )
  claim found.rise()
    == blended(
      blended(one.middle, next.middle, sideways),
      blended(one.after, next.after, sideways),
      share,
    )
      - blended(
        blended(one.before, next.before, sideways),
        blended(one.middle, next.middle, sideways),
        share,
      )
}

proof fn eastward_is_rise(terrain: Terrain, point: Point, x: Fine, y: Fine, pairs: Pairs) {
  (column, row, north) = (Int(x >> weight_bits), Int(y >> weight_bits), inner(y))

  require x == point.x >> fine_bits, y == point.y >> fine_bits
  require is_gentle(terrain, column - 1, column + 1, row - 1, row + 1)
  require is_pair(terrain, pairs.northern, inner(x), north),
    is_pair(terrain, pairs.southern, inner(x), north + 1)
  require is_pair(terrain, pairs.beside_northern, outer(x), north),
    is_pair(terrain, pairs.beside_southern, outer(x), north + 1)

  claim pairs.inclines(x, y).0.rise() == rise_at(terrain, point, one_cell / 2, 0)

  (share, down) = (Int(x).floor_mod(full_weight), Int(weight(y)))
  eastward_is_exact(terrain, pairs.northern, inner(x), north)
  eastward_is_exact(terrain, pairs.southern, inner(x), north + 1)
  eastward_is_exact(terrain, pairs.beside_northern, outer(x), north)
  eastward_is_exact(terrain, pairs.beside_southern, outer(x), north + 1)
  terrain.blends_inside(point.x - one_cell / 2, point.y, column - 1, north, share, down)
  terrain.blends_inside(point.x + one_cell / 2, point.y, column, north, share, down)
  line = Line {
    before: terrain.at(column - 1, north),
    middle: terrain.at(column, north),
    after: terrain.at(column + 1, north),
  }

  next = Line {
    before: terrain.at(column - 1, north + 1),
    middle: terrain.at(column, north + 1),
    after: terrain.at(column + 1, north + 1),
  }

  incline_is_rise(pairs.inclines(x, y).0, line, next, share, down)
}

proof fn southward_is_rise(terrain: Terrain, point: Point, x: Fine, y: Fine, pairs: Pairs) {
  (column, row, west) = (Int(x >> weight_bits), Int(y >> weight_bits), inner(x))

  require x == point.x >> fine_bits, y == point.y >> fine_bits
  require is_gentle(terrain, column - 1, column + 1, row - 1, row + 1)
  require is_pair(terrain, pairs.northern, west, inner(y)),
    is_pair(terrain, pairs.southern, west, inner(y) + 1)
  require is_pair(terrain, pairs.beyond, west, row_beyond(y))

  claim pairs.inclines(x, y).1.rise() == rise_at(terrain, point, 0, one_cell / 2)

  (share, across) = (Int(y).floor_mod(full_weight), Int(weight(x)))
  eastward_is_exact(terrain, pairs.northern, west, inner(y))
  eastward_is_exact(terrain, pairs.southern, west, inner(y) + 1)
  eastward_is_exact(terrain, pairs.beyond, west, row_beyond(y))
  rise_is_exact(terrain, pairs.northern, pairs.southern, west, inner(y))
  if is_early(y) {
    rise_is_exact(terrain, pairs.southern, pairs.beyond, west, row)
  } else {
    rise_is_exact(terrain, pairs.beyond, pairs.northern, west, row - 1)
  }

  terrain.blends_inside(point.x, point.y - one_cell / 2, west, row - 1, across, share)
  terrain.blends_inside(point.x, point.y + one_cell / 2, west, row, across, share)
  line = Line {
    before: terrain.at(west, row - 1),
    middle: terrain.at(west, row),
    after: terrain.at(west, row + 1),
  }

  next = Line {
    before: terrain.at(west + 1, row - 1),
    middle: terrain.at(west + 1, row),
    after: terrain.at(west + 1, row + 1),
  }

  (upper, lower) = if is_early(y) {
    (pairs.southern, pairs.beyond)
  } else {
    (pairs.beyond, pairs.northern)
  }

  prove eastward(pairs.southern) - eastward(pairs.northern)
    == next.inside(share) - line.inside(share)
  prove eastward(lower) - eastward(upper) == next.outside(share) - line.outside(share)
  incline_is_rise(pairs.inclines(x, y).1, line, next, share, across)
}
