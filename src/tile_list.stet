// Collects the tiles of colors that a wedge shows.
import masks
import ./area { Area }
import ./lanes { both, lanes }
import ./terrain { Terrain }
import ./tiles { tile_bits, tile_of, tile_side, tiles_across }
import ./track { Track }

const slots = 1024

// A tile may be listed more than once. recent has some that are there already, to make that rare.
pub type TileList { pub readonly tiles: List<i32> = [], recent: [i32; slots] = [-1; slots] }
  claim every tile in @recent { tile == -1 or lists(@tiles, tile) }

pub fn TileList.new() -> TileList { TileList {} }

pub spec fn lists(tiles: [i32], tile: Int) -> Bool {
  opaque
  any listed in tiles { listed == tile }
}

pub spec fn lists_all(tiles: [i32], earlier: [i32]) -> Bool {
  every tile in 0..=i32.max_value() {
    if lists(earlier, tile) { lists(tiles, tile) }
  }
}

// Whether the tile under each of a column's ground pixels is listed.
pub spec fn lists_column(tiles: [i32], track: Track, column: [Int]) -> Bool {
  every step in column { step == 0 or lists_step(tiles, track, step) }
}

spec fn lists_step(tiles: [i32], track: Track, step: Int) -> Bool {
  0 <= track.tile(step) <= i32.max_value() and lists(tiles, track.tile(step))
}

pub spec fn lists_area(tiles: [i32], terrain: Terrain, area: Area, k: masks.Lane16) -> Bool {
  every column in Int(area.west[k])..=Int(area.east[k]) {
    every row in Int(area.north[k])..=Int(area.south[k]) {
      lists(tiles, tile_of(column, row, terrain.columns))
    }
  }
}

proof fn area_has_step(tiles: [i32], area: Area, k: masks.Lane16, track: Track, step: Int) {
  require lists_area(tiles, track.terrain, area, k), area.holds(k, track, step)
  require track.ground(step) is not none
  claim lists_step(tiles, track, step)
}

pub proof fn climb_is_listed(
  tiles: [i32],
  area: Area,
  k: masks.Lane16,
  track: Track,
  before: [Int],
  after: [Int],
  start: Int,
  top: Int,
  first: Int,
  end: Int,
) {
  require lists_column(tiles, track, before),
    track.has_climbed(before, after, start, top, first, end)
  require top <= start or lists_area(tiles, track.terrain, area, k)
  require every step in first..end { area.holds(k, track, step) }
  claim lists_column(tiles, track, after)

  prove every row, step in after {
    if start <= row < top { lists_step(tiles, track, step) }
  } by {
    area_has_step(tiles, area, k, track, step)
  }
}

// Adds the tiles at the corners of the chosen lanes' areas, which are all that those touch.
pub inline fn TileList.add_areas(edit self, terrain: Terrain, area: Area, chosen: u16) {
  proved require area.fits(terrain, tile_side)
  claim lists_all(@tiles, old @tiles)
  claim every k in 0..lanes {
    if has_bit(chosen, k) { lists_area(@tiles, terrain, area, k) }
  }

  across = i32(tiles_across(terrain.columns))
  var corners = [[i32(0); lanes]; 4]
  for k in 0..lanes {
    invariant every done in 0..k {
      corners[0][done] == tile_of(area.west[done], area.north[done], terrain.columns)
        and corners[1][done] == tile_of(area.east[done], area.north[done], terrain.columns)
        and corners[2][done] == tile_of(area.west[done], area.south[done], terrain.columns)
        and corners[3][done] == tile_of(area.east[done], area.south[done], terrain.columns)
    }

    (west, east) = (area.west[k] >> tile_bits, area.east[k] >> tile_bits)
    (north, south) = ((area.north[k] >> tile_bits) * across, (area.south[k] >> tile_bits) * across)
    (corners[0][k], corners[1][k]) = (north + west, north + east)
    (corners[2][k], corners[3][k]) = (south + west, south + east)
  }

  for corner, tiles in corners {
    invariant every done in 0..corner {
      every k in 0..lanes {
        if has_bit(chosen, k) { lists(@tiles, corners[done][k]) }
      }
    }

    @add(tiles, chosen)
  }
}

inline fn TileList.add(edit self, tiles: [i32; lanes], chosen: u16) {
  proved require every tile in tiles { tile >= 0 }
  claim lists_all(@tiles, old @tiles)
  claim every k in 0..lanes {
    if has_bit(chosen, k) { lists(@tiles, tiles[k]) }
  }

  var unseen = both(chosen, masks.bitmask_x16(k => @recent[tiles[k] & (slots - 1)] != tiles[k]))
  while unseen != 0 {
    invariant every k in 0..lanes {
      if has_bit(chosen, k) and not has_bit(unseen, k) { lists(@tiles, tiles[k]) }
    }

    tile = tiles[unseen.trailing_zeros()]
    unseen = both(unseen, masks.bitmask_x16(k => tiles[k] != tile))
    @push(tile)
  }
}

inline fn TileList.push(edit self, tile: i32) {
  claim lists_all(@tiles, old @tiles) and lists(@tiles, tile)

  @tiles.push(tile)

  @recent[tile & (slots - 1)] = tile
}
