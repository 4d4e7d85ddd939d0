// Follows the error of each 32-bit float from a pixel's slopes to its color. One rounding is off by
// at most 6e-8 of its result, and the 64-bit floats that they're compared with are nearly exact.
part of lighting

// How much the slope changes within a cell. Its parts may cancel, which leaves their errors.
spec fn bumpiness(incline: Incline, cell_size: CellSize) -> F64 {
  F64(incline.change).abs() * (0.01 / F64(full_weight) / cell_size)
}

proof fn slope_is_close(incline: Incline, cell_size: CellSize) {
  exact = shading.slope_of(incline.rise(), cell_size)
  bumps = bumpiness(incline, cell_size)
  claim exact.abs() <= 27_000.0 and 0.0 <= bumps <= 27_000.0
  claim is_close_slope(incline.slope(Scale(cell_size)), exact, bumps)

  sum = F32(incline.change).mul_add(F32(incline.toward) / F32(full_weight), F32(incline.near))
  (exact_sum, unit) = (F64(incline.rise()) / F64(full_weight), 0.01 / F64(full_weight) / cell_size)
  sum_is_close(incline)
  prove (exact - exact_sum * unit).abs() <= 1e-10
  scaling_is_close(sum, exact_sum, F64(incline.change).abs(), unit, exact)
}

spec fn is_close_slope(slope: F32, exact: F64, bumps: F64) -> Bool {
  (F64(slope) - exact).abs() <= 2.5e-7 * exact.abs() + 1.25e-7 * bumps + 1e-9
}

spec fn is_close_sum(sum: F32, exact: F64, change: F64) -> Bool {
  (F64(sum) - exact).abs() <= 1.22e-7 * (exact.abs() + change) + 1e-5
}

proof fn sum_is_close(incline: Incline) {
  (change, share) = (F32(incline.change), F32(incline.toward) / F32(full_weight))
  exact = F64(incline.rise()) / F64(full_weight)
  claim is_close_sum(change.mul_add(share, F32(incline.near)), exact, F64(incline.change).abs())

  portion = F64(incline.change) * F64(incline.toward) / F64(full_weight)
  prove (F64(change) * F64(share) - portion).abs() <= 1.8e-7 * portion.abs() + 1e-14
  prove (F64(incline.near) + portion - exact).abs() <= 2e-6
  addition_is_close(change, share, incline.near, portion, exact, F64(incline.change).abs())
}

proof fn addition_is_close(
  change: F32,
  share: F32,
  near: i32,
  portion: F64,
  exact: F64,
  limit: F64,
) {
  require change.abs() <= 2e9, share.abs() <= 1.0, portion.abs() <= 2e9, exact.abs() <= 2e9
  require 0.0 <= limit <= 2e9, portion.abs() <= 0.5001 * limit + 1e-15
  require (F64(change) * F64(share) - portion).abs() <= 1.8e-7 * portion.abs() + 1e-14
  require (F64(near) + portion - exact).abs() <= 2e-6
  claim is_close_sum(change.mul_add(share, F32(near)), exact, limit)

  sum = F64(change) * F64(share) + F64(F32(near))
  prove (F64(F32(near)) - F64(near)).abs() <= 6e-8 * F64(near).abs() + 1e-9
  prove F64(near).abs() <= exact.abs() + 0.501 * limit + 1e-4
  prove (sum - exact).abs() <= 6.01e-8 * exact.abs() + 1.21e-7 * limit + 5e-6
  prove (F64(change.mul_add(share, F32(near))) - sum).abs() <= 6e-8 * sum.abs() + 2e-6 by {
    cases change.mul_add(share, F32(near)) >= 0.0
  }

  prove sum.abs() <= 1.001 * exact.abs() + 0.001 * limit + 1e-4
}

proof fn scaling_is_close(sum: F32, exact_sum: F64, change: F64, unit: F64, exact: F64) {
  require sum.abs() <= 2e9, exact_sum.abs() <= 2e9, 0.0 <= change <= 2e9, 1e-9 <= unit <= 2.5e-5
  require is_close_sum(sum, exact_sum, change),
    exact.abs() <= 27_000.0,
    (exact - exact_sum * unit).abs() <= 1e-10
  claim is_close_slope(sum * F32(unit), exact, change * unit)

  prove (F64(sum * F32(unit)) - F64(sum) * unit).abs() <= 1.22e-7 * (F64(sum) * unit).abs() + 1e-15
  prove (F64(sum) * unit - exact_sum * unit).abs()
      <= 1.23e-7 * ((exact_sum * unit).abs() + change * unit) + 3e-10 by {
    cases exact_sum >= 0.0
  }

  prove (F64(sum) * unit).abs() <= 1.001 * exact.abs() + 0.001 * (change * unit) + 1e-8
  prove (exact_sum * unit).abs() <= exact.abs() + 1e-9
}

proof fn product_is_within(x: F64, y: F64, x_limit: F64, y_limit: F64) {
  require x.abs() <= x_limit, y.abs() <= y_limit, 0.0 <= x_limit <= 1e6, 0.0 <= y_limit <= 1e6
  claim (x * y).abs() <= 1.000001 * x_limit * y_limit + 1e-15
}

proof fn factor_is_within(x: F64, y: F64, limit: F64) {
  require x.abs() <= 1e6, 0.9 <= y <= 1e6, 0.0 <= limit <= 1e6, (x * y).abs() <= limit * y
  claim x.abs() <= 1.000001 * limit + 1e-15
}

// Ground faces the sun by the quotient of these two.
spec fn exact_toward_sun(east: F64, south: F64) -> F64 {
  sun_up + sun_west * east - sun_south * south
}

spec fn exact_length(east: F64, south: F64) -> F64 { (1.0 + east * east + south * south).sqrt() }

spec fn are_slopes(east: F64, south: F64) -> Bool {
  east.abs() <= 28_000.0 and south.abs() <= 28_000.0
}

// The sun's direction is about one unit long, so this is the Cauchy-Schwarz inequality.
proof fn sides_are_within_length(east: F64, south: F64) {
  require are_slopes(east, south)

  (e, s, long) = (east.abs(), south.abs(), exact_length(east, south))
  claim 0.9999 <= long <= 40_000.0 and e <= 1.0001 * long and s <= 1.0001 * long
  claim sun_up + sun_west * e + sun_south * s <= 1.001 * long and e + s <= 1.415 * long

  prove (sun_west - sun_up * e) * (sun_west - sun_up * e) >= 0.0
  prove (sun_south - sun_up * s) * (sun_south - sun_up * s) >= 0.0
  prove (sun_south * e - sun_west * s) * (sun_south * e - sun_west * s) >= 0.0
}

// This is the triangle inequality, by way of the difference of two squares.
proof fn length_is_close(east: F64, south: F64, east2: F64, south2: F64) {
  require are_slopes(east, south), are_slopes(east2, south2)

  (long, long2) = (exact_length(east, south), exact_length(east2, south2))
  (de, ds) = ((east - east2).abs(), (south - south2).abs())
  claim (long - long2).abs() <= 1.002 * (de + ds) + 2e-9

  sides_are_within_length(east, south)
  sides_are_within_length(east2, south2)
  product_is_within(east - east2, east + east2, de, 1.0002 * (long + long2))
  product_is_within(south - south2, south + south2, ds, 1.0002 * (long + long2))
  squares_differ(east, south, east2, south2)
  roots_are_close(
    long,
    long2,
    (east - east2) * (east + east2),
    (south - south2) * (south + south2),
    de,
    ds,
  )
}

proof fn squares_differ(east: F64, south: F64, east2: F64, south2: F64) {
  require are_slopes(east, south), are_slopes(east2, south2)

  (long, long2) = (exact_length(east, south), exact_length(east2, south2))
  claim (
    (long - long2) * (long + long2)
      - (east - east2) * (east + east2)
      - (south - south2) * (south + south2)
  ).abs() <= 1e-9 * (long + long2)

  sides_are_within_length(east, south)
  sides_are_within_length(east2, south2)
  square_is_close(east, south)
  square_is_close(east2, south2)
  difference_is_close(east, east2, long + long2)
  difference_is_close(south, south2, long + long2)
  difference_is_close(long, long2, long + long2)
  prove east * east <= 30_000.0 * long and south * south <= 30_000.0 * long
  prove east2 * east2 <= 30_000.0 * long2 and south2 * south2 <= 30_000.0 * long2
}

proof fn square_is_close(east: F64, south: F64) {
  require are_slopes(east, south)

  long = exact_length(east, south)
  claim (long * long - 1.0 - east * east - south * south).abs() <= 1e-10 * long
}

proof fn difference_is_close(a: F64, b: F64, limit: F64) {
  require a.abs() <= 40_000.0,
    b.abs() <= 40_000.0,
    a.abs() + b.abs() <= 1.001 * limit,
    1.0 <= limit <= 1e5
  claim ((a - b) * (a + b) - (a * a - b * b)).abs() <= 1e-10 * limit
}

proof fn roots_are_close(long: F64, long2: F64, eastward: F64, southward: F64, de: F64, ds: F64) {
  require 0.999 <= long <= 40_000.0,
    0.999 <= long2 <= 40_000.0,
    0.0 <= de <= 60_000.0,
    0.0 <= ds <= 60_000.0
  require eastward.abs() <= 1.0003 * de * (long + long2) + 1e-14,
    southward.abs() <= 1.0003 * ds * (long + long2) + 1e-14
  require ((long - long2) * (long + long2) - eastward - southward).abs() <= 1e-9 * (long + long2)
  claim (long - long2).abs() <= 1.002 * (de + ds) + 2e-9
}

// The tops differ by top_share of the first bottom, and the bottoms by bottom_share of it.
proof fn quotient_is_close(
  top: F64,
  bottom: F64,
  top2: F64,
  bottom2: F64,
  top_share: F64,
  bottom_share: F64,
) {
  require 0.999 <= bottom <= 40_000.0,
    0.9 <= bottom2 <= 41_000.0,
    top.abs() <= 1.002 * bottom,
    top2.abs() <= 50_000.0
  require 0.0 <= top_share <= 0.01, 0.0 <= bottom_share <= 0.01
  require (top - top2).abs() <= top_share * bottom,
    (bottom - bottom2).abs() <= bottom_share * bottom
  claim (top / bottom - top2 / bottom2).abs() <= 1.02 * (top_share + bottom_share) + 1e-9

  (q, q2) = (top / bottom, top2 / bottom2)
  prove q.abs() <= 1.003 and q2.abs() <= 60_000.0
  prove (q * bottom - top).abs() <= 1e-10 and (q2 * bottom2 - top2).abs() <= 1e-10
  prove bottom <= 1.0102 * bottom2
  product_is_within(q, bottom - bottom2, 1.003, bottom_share * bottom)
  prove ((q - q2) * bottom2).abs() <= 1.004 * (top_share + bottom_share) * bottom + 3e-10
  prove ((q - q2) * bottom2).abs() <= (1.015 * (top_share + bottom_share) + 4e-10) * bottom2
  factor_is_within(q - q2, bottom2, 1.015 * (top_share + bottom_share) + 4e-10)
}

proof fn facing_is_close(
  east: F32,
  south: F32,
  exact_east: F64,
  exact_south: F64,
  east_bumps: F64,
  south_bumps: F64,
) {
  require exact_east.abs() <= 27_000.0, exact_south.abs() <= 27_000.0
  require 0.0 <= east_bumps <= 27_000.0, 0.0 <= south_bumps <= 27_000.0

  require is_close_slope(east, exact_east, east_bumps)
  require is_close_slope(south, exact_south, south_bumps)
  require east.abs() <= 27_001.0, south.abs() <= 27_001.0

  exact = shading.facing_of(exact_east, exact_south)
  claim 0.0 <= exact <= 1.003
  claim (F64(facing_of(east, south)) - exact).abs() <= 1.05e-6 + 2.2e-7 * (east_bumps + south_bumps)

  (long, long2) = (exact_length(exact_east, exact_south), exact_length(F64(east), F64(south)))
  (top, top2) = (exact_toward_sun(exact_east, exact_south), exact_toward_sun(F64(east), F64(south)))
  drift = (exact_east - F64(east)).abs() + (exact_south - F64(south)).abs()
  drift_is_small(east, south, exact_east, exact_south, east_bumps, south_bumps)
  length_is_close(exact_east, exact_south, F64(east), F64(south))
  parts_are_close(east, south)
  errors_add_up(
    top,
    long,
    top2,
    long2,
    toward_sun(east, south),
    length(east, south),
    drift,
    east_bumps + south_bumps,
  )
}

proof fn drift_is_small(
  east: F32,
  south: F32,
  exact_east: F64,
  exact_south: F64,
  east_bumps: F64,
  south_bumps: F64,
) {
  require exact_east.abs() <= 27_000.0, exact_south.abs() <= 27_000.0
  require 0.0 <= east_bumps <= 27_000.0, 0.0 <= south_bumps <= 27_000.0
  require is_close_slope(east, exact_east, east_bumps),
    is_close_slope(south, exact_south, south_bumps)
  require east.abs() <= 27_001.0, south.abs() <= 27_001.0

  (top, top2) = (exact_toward_sun(exact_east, exact_south), exact_toward_sun(F64(east), F64(south)))
  long = exact_length(exact_east, exact_south)
  drift = (exact_east - F64(east)).abs() + (exact_south - F64(south)).abs()
  claim 0.9999 <= long <= 40_000.0 and top.abs() <= 1.0015 * long and top2.abs() <= 40_000.0
  claim 0.0 <= drift <= 3.565e-7 * long + 1.26e-7 * (east_bumps + south_bumps)
  claim (top - top2).abs() <= 0.661 * drift + 1e-10

  sides_are_within_length(exact_east, exact_south)
}

proof fn parts_are_close(east: F32, south: F32) {
  require east.abs() <= 27_001.0, south.abs() <= 27_001.0

  long = exact_length(F64(east), F64(south))
  claim 0.99 <= length(east, south) <= 40_000.0 and toward_sun(east, south).abs() <= 40_000.0
  claim (F64(length(east, south)) - long).abs() <= 1.3e-7 * long
  claim (F64(toward_sun(east, south)) - exact_toward_sun(F64(east), F64(south))).abs()
    <= 1.85e-7 * long
}

// The first quotient is exact. The second has slopes that are off by drift, and the third rounds.
proof fn errors_add_up(
  top: F64,
  long: F64,
  top2: F64,
  long2: F64,
  top3: F32,
  long3: F32,
  drift: F64,
  bumps: F64,
) {
  require 0.9999 <= long <= 40_000.0, 0.9999 <= long2 <= 40_000.0, 0.99 <= long3 <= 40_000.0
  require top.abs() <= 1.0015 * long, top2.abs() <= 40_000.0, top3.abs() <= 40_000.0
  require 0.0 <= bumps <= 54_001.0, 0.0 <= drift <= 3.565e-7 * long + 1.26e-7 * bumps
  require (top - top2).abs() <= 0.661 * drift + 1e-10, (long - long2).abs() <= 1.002 * drift + 2e-9
  require (F64(top3) - top2).abs() <= 1.85e-7 * long2, (F64(long3) - long2).abs() <= 1.3e-7 * long2
  claim 0.0 <= max(top / long, 0.0) <= 1.003
  claim (F64(larger(top3, 0.0) / long3) - max(top / long, 0.0)).abs() <= 1.05e-6 + 2.2e-7 * bumps

  share = 3.57e-7 + 1.27e-7 * bumps
  prove drift <= share * long
  prove long2 <= 1.008 * long
  prove (top - F64(top3)).abs() <= (0.662 * share + 1.9e-7) * long
  prove (long - F64(long3)).abs() <= (1.003 * share + 1.35e-7) * long
  quotient_is_close(
    top,
    long,
    F64(top3),
    F64(long3),
    0.662 * share + 1.9e-7,
    1.003 * share + 1.35e-7,
  )
  prove (top / long).abs() <= 1.002
  division_is_close(top3, long3, top / long, bumps)
}

proof fn division_is_close(top: F32, bottom: F32, exact: F64, bumps: F64) {
  require 0.9 <= bottom <= 41_000.0,
    top.abs() <= 50_000.0,
    exact.abs() <= 1.002,
    0.0 <= bumps <= 54_001.0
  require (exact - F64(top) / F64(bottom)).abs() <= 9.6e-7 + 2.18e-7 * bumps
  claim (F64(larger(top, 0.0) / bottom) - max(exact, 0.0)).abs() <= 1.05e-6 + 2.2e-7 * bumps
}

proof fn crest_is_exact(cell_size: CellSize, step: Step32, above: Step32) {
  require behind_by(step, above) != 0
  claim shading.is_crest(cell_size, step, above) == (behind_by(step, above) > 0)

  margin = distance_at(cell_size, above) - (1.1 * distance_at(cell_size, step) + 2.0 * cell_size)
  behind = F64(10 * above - 11 * step - 80)
  prove (40.0 * margin - behind * cell_size).abs() <= 0.001
  prove if behind >= 0.5 { behind * cell_size >= 0.04 }
  prove if behind <= -0.5 { behind * cell_size <= -0.04 }
}

proof fn light_is_close(
  cell_size: CellSize,
  east: Incline,
  south: Incline,
  step: Step32,
  above: Step32,
) {
  require behind_by(step, above) != 0

  scale = Scale(cell_size)
  bumps = bumpiness(east, cell_size) + bumpiness(south, cell_size)
  exact = shading.light_of(cell_size, east.rise(), south.rise(), step, above)
  facing = facing_of(east.slope(scale), south.slope(scale))
  claim is_close_light(light_of(facing, behind_by(step, above)), exact, bumps)

  slope_is_close(east, cell_size)
  slope_is_close(south, cell_size)
  (exact_east, exact_south) =
    (shading.slope_of(east.rise(), cell_size), shading.slope_of(south.rise(), cell_size))
  facing_is_close(
    east.slope(scale),
    south.slope(scale),
    exact_east,
    exact_south,
    bumpiness(east, cell_size),
    bumpiness(south, cell_size),
  )
  crest_is_exact(cell_size, step, above)
  sunlight_is_close(
    facing,
    shading.facing_of(exact_east, exact_south),
    behind_by(step, above),
    bumps,
  )
}

spec fn is_close_light(light: F32, exact: F64, bumps: F64) -> Bool {
  0.0 <= exact <= 1.36
    and 0.0 <= bumps <= 54_001.0
    and (F64(light) - exact).abs() <= 1.28e-6 + 2e-7 * bumps
}

proof fn sunlight_is_close(facing: F32, exact_facing: F64, behind: i32, bumps: F64) {
  require 0.0 <= exact_facing <= 1.003, 0.0 <= bumps <= 54_001.0
  require (F64(facing) - exact_facing).abs() <= 1.05e-6 + 2.2e-7 * bumps

  exact = (ambient_light + direct_light * exact_facing) * if behind > 0 { crest_light } else { 1.0 }
  claim is_close_light(light_of(facing, behind), exact, bumps)
}

spec fn is_close_haze(share: F32, exact: F64) -> Bool {
  0.0 <= exact <= 0.851 and (F64(share) - exact).abs() <= 3.2e-7
}

proof fn haze_is_close(cell_size: CellSize, step: Step32) {
  exact = shading.haze_of(distance_at(cell_size, step))
  claim is_close_haze(haze_of(step, Scale(cell_size)), exact)

  steps = haze_distance * F64(steps_per_cell) / cell_size
  share = max_haze * F64(step) / (F64(step) + steps)
  prove 0.0 <= share <= 0.8501
  prove (F64(haze_of(step, Scale(cell_size))) - share).abs() <= 3.15e-7
  prove (share - exact).abs() <= 1e-10
}

spec fn is_safe_trust(trust: F32, bumps: F64) -> Bool { F64(trust) <= 0.49957 - 5.2e-5 * bumps }

proof fn trust_is_safe(cell_size: CellSize, east: Incline, south: Incline) {
  bumps = bumpiness(east, cell_size) + bumpiness(south, cell_size)
  claim is_safe_trust(trust_of(east, south, Scale(cell_size)), bumps)

  unit = 0.01 / F64(full_weight) / cell_size
  trust_falls(
    F32(east.change).abs(),
    F32(south.change).abs(),
    F64(east.change).abs(),
    F64(south.change).abs(),
    unit,
  )
}

proof fn trust_falls(east: F32, south: F32, exact_east: F64, exact_south: F64, unit: F64) {
  require 0.0 <= exact_east <= 2e9, 0.0 <= exact_south <= 2e9, 1e-9 <= unit <= 2.5e-5
  require 0.0 <= east <= 3e9, F64(east) >= 0.999 * exact_east - 1e-9
  require 0.0 <= south <= 3e9, F64(south) >= 0.999 * exact_south - 1e-9
  claim is_safe_trust(
    (east + south).mul_add(-F32(unit) * slope_error, 0.5 - light_error),
    exact_east * unit + exact_south * unit,
  )
}

proof fn rounding_is_exact(number: F32, exact: F64) {
  require -4.0 <= number <= 260.0,
    exact.abs() <= 1000.0,
    F64(doubt_of(number)) + (F64(number) - exact).abs() <= 0.49996
  claim (exact + 0.5).to_int_clamped(0, 255) == nearest(number)

  is_within_half(number, exact, nearest(number))
}

proof fn is_within_half(number: F32, exact: F64, whole: Byte) {
  (doubt, error) = ((number - F32(whole)).abs(), (F64(number) - exact).abs())

  require -4.0 <= number <= 260.0, exact.abs() <= 1000.0, F64(doubt) + error <= 0.49996

  claim (exact + 0.5).to_int_clamped(0, 255) == whole

  prove (F64(F32(whole)) - F64(whole)).abs() <= 1.6e-5
  prove (F64(number) - F64(F32(whole))).abs() <= F64(doubt) + 1.8e-5 by {
    cases number - F32(whole) >= 0.0
  }

  prove (F64(number) - F64(F32(whole))).abs() + error <= 0.499979
  prove (exact - F64(F32(whole))).abs() <= 0.49998 by { cases F64(number) - exact >= 0.0 }
  prove (exact - F64(whole)).abs() <= 0.499999
}

proof fn lit_is_exact(value: Byte, light: F32, exact_light: F64, bumps: F64, trust: F32) {
  require is_close_light(light, exact_light, bumps), is_safe_trust(trust, bumps)

  lit = lit_of(value, light)
  claim 0.0 <= doubt_of(lit) <= 1000.0
  claim if doubt_of(lit) <= trust {
    nearest(lit) == picture.mix(u8(value), exact_light, u8(value), 0.0)
  }

  exact = F64(value) * exact_light + F64(value) * 0.0
  prove (F64(F32(value) * light) - exact).abs() <= 0.00038 + 5.15e-5 * bumps
  prove -4.0 <= lit <= 255.0 and (F64(lit) - min(exact, 255.0)).abs() <= 0.000381 + 5.16e-5 * bumps
  if doubt_of(lit) <= trust { rounding_is_exact(lit, min(exact, 255.0)) }
}

proof fn hazy_is_exact(lit: Byte, haze_value: u8, share: F32, exact_share: F64) {
  require is_close_haze(share, exact_share)

  hazy = hazy_of(lit, haze_value, share)
  claim 0.0 <= doubt_of(hazy) <= 1000.0
  claim if doubt_of(hazy) <= haze_trust {
    nearest(hazy) == picture.mix(u8(lit), 1.0 - exact_share, haze_value, exact_share)
  }

  exact = F64(lit) * (1.0 - exact_share) + F64(haze_value) * exact_share
  prove (F64(hazy) - exact).abs() <= 0.000155
  if doubt_of(hazy) <= haze_trust { rounding_is_exact(hazy, exact) }
}

proof fn channel_is_exact(
  value: Byte,
  light: F32,
  exact_light: F64,
  haze_value: u8,
  share: F32,
  exact_share: F64,
  bumps: F64,
  trust: F32,
) {
  require is_close_light(light, exact_light, bumps),
    is_safe_trust(trust, bumps),
    is_close_haze(share, exact_share)

  found = shade_channel(value, light, haze_value, share)
  claim 0.0 <= found.lit_doubt <= 1000.0 and 0.0 <= found.hazy_doubt <= 1000.0
  claim if found.lit_doubt <= trust and found.hazy_doubt <= haze_trust {
    found.value == picture.mix(
      picture.mix(u8(value), exact_light, u8(value), 0.0),
      1.0 - exact_share,
      haze_value,
      exact_share,
    )
  }

  lit_is_exact(value, light, exact_light, bumps, trust)
  hazy_is_exact(nearest(lit_of(value, light)), haze_value, share, exact_share)
}

proof fn channels_join(red: Byte, green: Byte, blue: Byte) {
  claim color_of(u32(red) | (u32(green) << 8) | (u32(blue) << 16))
    == Color { red: u8(red), green: u8(green), blue: u8(blue) }
}
