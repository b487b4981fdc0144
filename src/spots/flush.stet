// Measures how red a pixel is, in the terms that define a spot. Its flush is the share of its red
// that its green falls short by, so shade doesn't change it.

import ../color { lowest_blown_level }
import ../picture { Rgb }
import ../view { View }
import ./noise { Noise }
import ./shape { Point }

pub inline fn of(red: F32, green: F32) -> F32 { 1.0 - green / max(red, 1.0) }

// How much lower green's share of red is at one flush than at another.
pub inline fn contrast(mark: F32, skin: F32) -> F32 { (mark - skin) / (1.0 - skin) }

// A tenth has to be enough for a spot, even when rounding or grain hides some of it.
pub const min_spot_contrast: F32 = 0.07

// Reads the flush of the pixels in one part of a picture.
pub data Gauge {
  view: View,
  // The flush of most of the skin.
  usual: F32,
  noise: Noise,
  // The standard deviation that the grain gives one pixel's flush.
  grain_flush: F32,
  // How many pixels on each side it takes to average that out.
  blur: u8,
}

// One pixel's grain is seldom more than this many standard deviations.
const usual_deviations: F32 = 2.0

// A highlight whose red is blown looks paler than it is, and would make a spot of any gap in it.
inline fn Gauge.of_levels(self, red: F32, green: F32) -> F32 {
  if red < F32(lowest_blown_level) { of(red, green) } else { max(of(red, green), @usual) }
}

pub inline fn Gauge.of_rgb(self, rgb: Rgb) -> F32 { @of_levels(F32(rgb.red), F32(rgb.green)) }

// Returns none for a pixel that's protected or outside the picture.
pub inline fn Gauge.at(self, point: Point) -> F32? { @of_rgb((try @view.at(point.x, point.y)).rgb) }

// How much rounding its levels can change a pixel's flush by.
pub fn Gauge.rounding_at(self, point: Point) -> F32? {
  1.2 / max(F32((try @view.at(point.x, point.y)).rgb.red), 1.0)
}

// The flush of the square that goes `reach` pixels each way from a point, taken as a whole.
pub fn Gauge.mean_around(self, point: Point, reach: u8) -> F32? {
  layout = @view.layout
  (left, right) = (max(point.x - reach, 0), min(point.x + reach + 1, layout.width))
  var red: F32 = 0.0, green: F32 = 0.0, count: F32 = 0.0
  for y in max(point.y - reach, 0)..min(point.y + reach + 1, layout.height) {
    (row, mask) = (layout.row(@view.pixels, y), @view.protection.chunk(y, layout.width))

    // Whole numbers add up faster.
    var row_red = 0, row_green = 0, row_count = 0
    for x in left..right {
      if mask[x] != 0 { continue }
      rgb = layout.format.read(row, x)
      (row_red, row_green, row_count) = (row_red + rgb.red, row_green + rgb.green, row_count + 1)
    }

    (red, green, count) = (red + F32(row_red), green + F32(row_green), count + F32(row_count))
  }

  if count > 0.0 { @of_levels(red / count, green / count) } else { none }
}

// The flush without its grain. It moves no farther than grain could, so an edge stays sharp.
pub fn Gauge.smooth_at(self, point: Point) -> F32? {
  (own, mean) = (try @at(point), try @mean_around(point, @blur))
  own + max(min(mean - own, usual_deviations * @grain_flush), -usual_deviations * @grain_flush)
}

// Whether the smooth flush is above a level. Most pixels are too far from it to need smoothing.
pub inline fn Gauge.is_redder(self, point: Point, level: F32) -> Bool {
  own = @at(point) else return false
  if (own - level).abs() > usual_deviations * @grain_flush { return own > level }
  @smooth_at(point) is some(smooth) and smooth > level
}

// The standard deviation that the grain gives the smooth flush.
pub fn Gauge.smooth_grain_flush(self) -> F32 {
  @grain_flush * @noise.share_left((2.0 * F32(@blur) + 1.0).powi(2))
}
