// Measures how red a pixel is, in the terms that define a spot. Its flush is the share of its red
// that its green falls short by, so shade doesn't change it.

import ../color { lowest_blown_level }
import ../picture { Rgb }
import ../view { View }
import ./shape { Point }

pub inline fn of(red: F32, green: F32) -> F32 { 1.0 - green / max(red, 1.0) }

// How much lower green's share of red is at one flush than at another. A tenth is red enough.
pub inline fn contrast(mark: F32, skin: F32) -> F32 { (mark - skin) / (1.0 - skin) }

// Reads the flush of a picture's pixels.
pub data Gauge { view: View, usual: F32 }

// A highlight whose red is blown looks paler than it is, and would make a spot of any gap in it.
pub inline fn Gauge.of_rgb(self, rgb: Rgb) -> F32 {
  seen = of(F32(rgb.red), F32(rgb.green))
  if rgb.red < lowest_blown_level { seen } else { max(seen, @usual) }
}

// Returns none for a pixel that's protected or outside the picture.
pub inline fn Gauge.at(self, point: Point) -> F32? { @of_rgb((try @view.at(point.x, point.y)).rgb) }

pub inline fn Gauge.is_redder(self, point: Point, level: F32) -> Bool {
  @at(point) is some(flush) and flush > level
}
