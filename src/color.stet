// Measures colors in a way that keeps light and shade apart from redness.

import ./picture { Format, Rgb }

// Each part is a natural logarithm, so a difference of 0.1 is about 10%, on dark and on pale skin
// alike. Shade dims all three channels by one factor, and so changes only the lightness.
pub data Color {
  // The red channel. Blood absorbs little red light, so this shows the shape of a face, its creases
  // and its lashes, and hardly shows its blotches.
  lightness: F32,
  // Red over green.
  redness: F32,
  // Green over blue.
  yellowness: F32,
}

// Blue over red.
pub inline fn Color.blueness(self) -> F32 { -(@redness + @yellowness) }

// Added to each level, so that the noise in a nearly black pixel doesn't count as a strong color.
// A larger one would make dark skin look less red in the shade, until it no longer passed for skin.
const black_offset: F32 = 4.0

// An average of pixels needs fractions, so it counts eighths of a level.
pub const fraction_bits = 3
pub const steps_per_level = 1 << fraction_bits
pub const max_fine_level = 255 * steps_per_level

pub type FineLevel = i16 where 0 <= it <= max_fine_level
pub data FineRgb { red: FineLevel, green: FineLevel, blue: FineLevel }

pub inline fn FineRgb.of(rgb: Rgb) -> FineRgb {
  FineRgb {
    red: i16(rgb.red) * steps_per_level,
    green: i16(rgb.green) * steps_per_level,
    blue: i16(rgb.blue) * steps_per_level,
  }
}

// What a channel's logarithm is taken of.
inline fn light(level: FineLevel) -> F32 { F32(level) / F32(steps_per_level) + black_offset }

const logarithms: [F32; max_fine_level + 1] = logarithm_table()

fn logarithm_table() -> [F32; max_fine_level + 1] {
  var values = [F32(0); max_fine_level + 1]
  for level in 0..=max_fine_level {
    values[level] = (light(i16(level)) / light(max_fine_level)).ln()
  }

  values
}

pub inline fn Color.of(rgb: Rgb) -> Color { Color.of_fine(FineRgb.of(rgb)) }

pub inline fn Color.of_fine(rgb: FineRgb) -> Color {
  red = logarithms[rgb.red]
  green = logarithms[rgb.green]
  Color { lightness: red, redness: red - green, yellowness: green - logarithms[rgb.blue] }
}

// A JPEG leaves a blown channel up to a few levels short of 255.
pub const lowest_blown_level = 250

// In a highlight, red stops at 255 while green goes on rising. The skin there looks paler than it
// is, and would make the clear skin around it look like a blotch. So it gets back as much red as it
// takes to have the skin's usual redness.
pub inline fn Color.of_skin(rgb: Rgb, usual_redness: F32) -> Color {
  seen = Color.of(rgb)
  if rgb.red < lowest_blown_level { return seen }
  lost = max(usual_redness - seen.redness, 0.0)
  Color { ..seen, lightness: seen.lightness + lost, redness: seen.redness + lost }
}

// Measures each pixel of a row as skin.
pub fn of_row(row: [u8], format: Format, width: Size, usual_redness: F32) -> List<Color> {
  require row.size == width * format.pixel_size
  claim result.size == width

  List.filled_by(width, x => Color.of_skin(format.read(row, x), usual_redness))
}

// Returns how many levels a channel moves when `shift` is added to its logarithm.
pub inline fn step(level: FineLevel, shift: F32) -> F32 { light(level) * shift.expm1() }

// Returns how many levels green has to rise for the color to have this redness.
pub inline fn green_shortfall(rgb: FineRgb, redness: F32) -> F32 {
  light(rgb.red) * (-redness).exp() - light(rgb.green)
}

// Returns how many levels blue has to rise for the color to have this blueness.
pub inline fn blue_shortfall(rgb: FineRgb, blueness: F32) -> F32 {
  light(rgb.red) * blueness.exp() - light(rgb.blue)
}

// Rises evenly from 0 at `from` to 1 at `to`, and is level outside them.
pub inline fn ramp(value: F32, from: F32, to: F32) -> F32 {
  ((value - from) * (1.0 / (to - from))).clamp(0.0, 1.0)
}
