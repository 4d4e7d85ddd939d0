// Why the highest ground in a rectangle within one square is at a corner.
part of terrain

proof fn Terrain.is_straight_eastward(self, west: Int, x: Int, east: Int, y: Int, top: Int) {
  require west <= x <= east, (west + one_cell / 2) / one_cell == (east + one_cell / 2) / one_cell
  require @surface(west, y) is some(western) and western <= top
  require @surface(east, y) is some(eastern) and eastern <= top
  claim @surface(x, y) is some(ground) and ground <= top

  (left, right) = (center_before(x), center_after(x, @columns))
  (upper, lower) = (center_before(y), center_after(y, @rows))
  (a, b, c, d) = (@at(left, upper), @at(right, upper), @at(left, lower), @at(right, lower))
  blends_either_way(a, b, c, d, west, y)
  blends_either_way(a, b, c, d, x, y)
  blends_either_way(a, b, c, d, east, y)
  blend_is_straight(between(a, c, y), between(b, d, y), west, x, east)
}

proof fn Terrain.is_straight_southward(self, x: Int, north: Int, y: Int, south: Int, top: Int) {
  require north <= y <= south,
    (north + one_cell / 2) / one_cell == (south + one_cell / 2) / one_cell
  require @surface(x, north) is some(northern) and northern <= top
  require @surface(x, south) is some(southern) and southern <= top
  claim @surface(x, y) is some(ground) and ground <= top

  (left, right) = (center_before(x), center_after(x, @columns))
  (upper, lower) = (center_before(y), center_after(y, @rows))
  (a, b, c, d) = (@at(left, upper), @at(right, upper), @at(left, lower), @at(right, lower))
  blend_is_straight(between(a, b, x), between(c, d, x), north, y, south)
}

proof fn blends_either_way(a: Int, b: Int, c: Int, d: Int, x: Int, y: Int) {
  claim between(between(a, b, x), between(c, d, x), y)
    == between(between(a, c, y), between(b, d, y), x)
}

proof fn blend_is_straight(before: Int, after: Int, low: Int, middle: Int, high: Int) {
  require 0 <= low <= middle <= high,
    (low + one_cell / 2) / one_cell == (high + one_cell / 2) / one_cell
  claim between(before, after, middle)
    <= max(between(before, after, low), between(before, after, high))
}
