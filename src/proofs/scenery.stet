// Lemmas that a pixel's color comes from its own cell.
part of scenery

// What's read for a pixel is the color of the cell that its step is in.
proof fn Scenery.reads_cell(self, group: Group, spots: Spots, cells: Words, k: masks.Lane16) {
  (ray, step) = (group.fan.ray(@origin, k), group.steps[k])

  require spots.are_of(group, self), are_read(cells, spots, @colors), @has(ray, step)

  claim @terrain.covers(ray.x_at(step), ray.y_at(step))
  claim color_of(cells[k]) == @colors.at(ray.point(step).cell())
  claim spots.tile_offset[k] % 2 == rough
    or is_gentle_tile(
      @terrain,
      ray.point(step).cell().column / tile_side,
      ray.point(step).cell().row / tile_side,
    )

  prove spots.is_of(k, group, self) and @terrain.covers(ray.x_at(step), ray.y_at(step))
  cell = ray.point(step).cell()
  prove cell.column / tile_side == spots.x[k] >> tile_shift
    and cell.row / tile_side == spots.y[k] >> tile_shift
}

proof fn Scenery.shades_rightly(
  self,
  group: Group,
  spots: Spots,
  neighbors: Neighbors,
  slopes: Slopes,
  lights: Lights,
  paints: Paints,
) {
  require not @is_flat, spots.are_of(group, self), are_read(lights.cells, spots, @colors)
  require min(@terrain.columns, @terrain.rows) <= tile_side
    or neighbors.are_around(@terrain, spots.x, spots.y)
  require slopes.are_of(neighbors, spots, Scale(@cell_size)),
    lights.are_of(slopes, group, Scale(@cell_size))
  require every k in 0..lanes { paints.is_shaded(k, group, spots, slopes, lights) }
  claim paints.are_right(group, self)

  prove every k in 0..lanes { paints.is_right(k, group, self) } by {
    (ray, step) = (group.fan.ray(@origin, k), group.steps[k])
    prove paints.is_shaded(k, group, spots, slopes, lights)
    if step != 0 and not has_bit(paints.doubts, k) and @has(ray, step) {
      @reads_cell(group, spots, lights.cells, k)
      prove spots.is_of(k, group, self) and slopes.is_of(k, neighbors, spots, Scale(@cell_size))
      inclines_are_rises(@terrain, ray.point(step), spots.x[k], spots.y[k], neighbors.pairs(k))
      (east, south) = neighbors.pairs(k).inclines(spots.x[k], spots.y[k])
      estimate_is_exact(lights.cells[k], @cell_size, east, south, step, group.above[k])
      prove @is_color(color_of(paints.rgb[k]), ray, step, group.above[k])
    }
  }
}
