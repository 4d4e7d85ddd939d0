// Estimates one pixel's shading in 32-bit floats, and says when rounding could have changed it.
// Wherever there's no doubt, the color is proved to be exactly what shading.stet gives.
part proofs/lighting

import ./picture { Color }
import ./placement { CellSize }
import ./ray { Step32, distance_at, steps_per_cell }
import ./shading {
  ambient_light, crest_light, direct_light, haze, haze_distance, max_haze, sun_south, sun_up,
  sun_west,
}
import ./terrain { full_weight }

// A Rise in parts that fit in 32 bits. It's part of the way from one blend of cells to another.
pub data Incline {
  near: i32 where -1 << 29 <= it <= 1 << 29,
  change: i32 where -1 << 30 <= it <= 1 << 30,
  toward: i32 where 0 <= it <= full_weight / 2,
}

pub spec fn Incline.rise(self) -> Int { @near * full_weight + @change * @toward }

// What depends only on the size of a cell.
pub data Scale { slope_unit: F32, haze_steps: F32 }

pub fn Scale.new(cell_size: CellSize) -> Scale {
  Scale {
    slope_unit: F32(0.01 / F64(full_weight) / cell_size),
    haze_steps: F32(haze_distance * F64(steps_per_cell) / cell_size),
  }
}

pub inline fn Incline.slope(self, scale: Scale) -> F32 {
  F32(@change).mul_add(F32(@toward) / F32(full_weight), F32(@near)) * scale.slope_unit
}

// These bound the error of a lit channel, what each unit of change in slope adds to that, and the
// error of a hazy channel.
const light_error = F32(0.00045)
const slope_error = F32(0.000055)
const haze_error = F32(0.0002)

// Returns how far a lit channel can be rounded without any doubt.
pub inline fn trust_of(east: Incline, south: Incline, scale: Scale) -> F32 {
  (F32(east.change).abs() + F32(south.change).abs()).mul_add(
    -scale.slope_unit * slope_error,
    0.5 - light_error,
  )
}

// How squarely ground with these slopes faces the sun.
pub inline fn facing_of(east: F32, south: F32) -> F32 {
  larger(toward_sun(east, south), 0.0) / length(east, south)
}

inline fn toward_sun(east: F32, south: F32) -> F32 {
  east.mul_add(F32(sun_west), south.mul_add(-F32(sun_south), F32(sun_up)))
}

inline fn length(east: F32, south: F32) -> F32 {
  east.mul_add(east, south.mul_add(south, 1.0)).sqrt()
}

// How much of a pixel's color is haze.
pub inline fn haze_of(step: Step32, scale: Scale) -> F32 {
  F32(max_haze) * F32(step) / (F32(step) + scale.haze_steps)
}

// This is ten times the steps by which the pixel above is too far to be on the same slope.
pub inline fn behind_by(step: Step32, above: Step32) -> i32 {
  if above == 0 { 1 } else { 10 * above - 11 * step - 80 }
}

// The doubts are how far any channel was rounded, once it was lit and once it was hazy.
pub data Estimate { rgb: u32, lit_doubt: F32, hazy_doubt: F32 }

// Turns a cell's color into its pixel's. Red is in the lowest byte.
pub inline fn estimate(rgb: u32, facing: F32, behind: i32, share: F32) -> Estimate {
  light = light_of(facing, behind)
  red = shade_channel(channel_of(rgb, 0), light, haze.red, share)
  green = shade_channel(channel_of(rgb, 8), light, haze.green, share)
  blue = shade_channel(channel_of(rgb, 16), light, haze.blue, share)
  Estimate {
    rgb: u32(red.value) | (u32(green.value) << 8) | (u32(blue.value) << 16),
    lit_doubt: larger(larger(red.lit_doubt, green.lit_doubt), blue.lit_doubt),
    hazy_doubt: larger(larger(red.hazy_doubt, green.hazy_doubt), blue.hazy_doubt),
  }
}

pub const haze_trust = 0.5 - haze_error

pub spec fn color_of(rgb: u32) -> Color {
  Color { red: u8.wrap(rgb), green: u8.wrap(rgb >> 8), blue: u8.wrap(rgb >> 16) }
}

pub proof fn estimate_is_exact(
  rgb: u32,
  cell_size: CellSize,
  east: Incline,
  south: Incline,
  step: Step32,
  above: Step32,
) {
  scale = Scale(cell_size)
  facing = facing_of(east.slope(scale), south.slope(scale))
  found = estimate(rgb, facing, behind_by(step, above), haze_of(step, scale))

  require behind_by(step, above) != 0
  require not (found.lit_doubt > trust_of(east, south, scale)), not (found.hazy_doubt > haze_trust)

  claim color_of(found.rgb)
    == shading.tinted(color_of(rgb), cell_size, east.rise(), south.rise(), step, above)

  exact_light = shading.light_of(cell_size, east.rise(), south.rise(), step, above)
  light = light_of(facing, behind_by(step, above))
  (exact_share, share) = (shading.haze_of(distance_at(cell_size, step)), haze_of(step, scale))
  (bumps, trust) =
    (bumpiness(east, cell_size) + bumpiness(south, cell_size), trust_of(east, south, scale))
  light_is_close(cell_size, east, south, step, above)
  haze_is_close(cell_size, step)
  trust_is_safe(cell_size, east, south)
  channel_is_exact(
    channel_of(rgb, 0),
    light,
    exact_light,
    haze.red,
    share,
    exact_share,
    bumps,
    trust,
  )
  channel_is_exact(
    channel_of(rgb, 8),
    light,
    exact_light,
    haze.green,
    share,
    exact_share,
    bumps,
    trust,
  )
  channel_is_exact(
    channel_of(rgb, 16),
    light,
    exact_light,
    haze.blue,
    share,
    exact_share,
    bumps,
    trust,
  )
  channels_join(
    shade_channel(channel_of(rgb, 0), light, haze.red, share).value,
    shade_channel(channel_of(rgb, 8), light, haze.green, share).value,
    shade_channel(channel_of(rgb, 16), light, haze.blue, share).value,
  )
  prove channel_of(rgb, 0) == color_of(rgb).red
    and channel_of(rgb, 8) == color_of(rgb).green
    and channel_of(rgb, 16) == color_of(rgb).blue
}

inline fn light_of(facing: F32, behind: i32) -> F32 {
  facing.mul_add(F32(direct_light), F32(ambient_light))
    * if behind > 0 { F32(crest_light) } else { 1.0 }
}

// Unlike max, this takes no care over NaN, and so is one instruction.
inline fn larger(a: F32, b: F32) -> F32 {
  if a > b { a } else { b }
}

data Channel { value: Byte, lit_doubt: F32, hazy_doubt: F32 }
type Byte = i32 where 0 <= it <= 255

inline fn channel_of(rgb: u32, shift: Int) -> Byte {
  require 0 <= shift <= 16

  i32((rgb >> shift) & 0xff)
}

inline fn shade_channel(value: Byte, light: F32, haze_value: u8, share: F32) -> Channel {
  lit = lit_of(value, light)
  hazy = hazy_of(nearest(lit), haze_value, share)
  Channel { value: nearest(hazy), lit_doubt: doubt_of(lit), hazy_doubt: doubt_of(hazy) }
}

inline fn lit_of(value: Byte, light: F32) -> F32 {
  unlimited = F32(value) * light
  if unlimited < 255.0 { unlimited } else { 255.0 }
}

inline fn hazy_of(lit: Byte, haze_value: u8, share: F32) -> F32 {
  (F32(haze_value) - F32(lit)).mul_add(share, F32(lit))
}

inline fn nearest(number: F32) -> Byte { i32((number + 0.5).to_int_clamped(0, 255)) }

inline fn doubt_of(number: F32) -> F32 { (number - F32(nearest(number))).abs() }
