// A color as three numbers, which may have fractions or be differences.

import ../picture { Rgb }
import ../ranks
import ../view { View }
import ./shape { Point }

// Red, green and blue.
pub type Levels = [F32; 3]

pub type Channel = Int where 0 <= it < 3

pub inline fn by_channel(level: fn(Channel) -> F32) -> Levels { [level(0), level(1), level(2)] }

pub inline fn levels_of(rgb: Rgb) -> Levels { [F32(rgb.red), F32(rgb.green), F32(rgb.blue)] }

// Returns none for a pixel that's protected or outside the picture.
pub inline fn levels_at(view: View, point: Point) -> Levels? {
  levels_of((try view.at(point.x, point.y)).rgb)
}

// How far the farthest channel is from 0, either way.
pub inline fn largest(levels: Levels) -> F32 {
  max(max(levels[0].abs(), levels[1].abs()), levels[2].abs())
}

// The part that the channels share. Grain that differs in each has the same spread here as in one.
pub inline fn gray(levels: Levels) -> F32 { (levels[0] + levels[1] + levels[2]) / F32(3).sqrt() }

// The mean of each channel, over the points that can be read.
pub inline fn means(points: [Point], read_at: fn(Point) -> Levels?) -> Levels {
  var total: Levels = [0.0; 3], count: F32 = 0.0
  for point in points {
    levels = read_at(point) else continue
    for c, level in levels { total[c] += level }
    count += 1.0
  }

  by_channel(c => total[c] / count)
}

// The median of each channel, in the same way.
pub fn medians(points: [Point], read_at: fn(Point) -> Levels?) -> Levels {
  colors = points.filter_map(read_at)
  by_channel(c => ranks.median(colors.map(color => color[c])) else 0.0)
}
