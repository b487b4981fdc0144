// Works out what the skin under a spot would look like, from the skin around it. A plane carries
// the light's slope across, and each side of the spot pulls that toward its own color.

import arrays
import math { pi }
import ../picture { Rgb }
import ../view { View }
import ./ranks
import ./shape { Point, Rings, Shape }

// Red, green and blue.
pub type Levels = [F32; 3]

pub inline fn levels_of(rgb: Rgb) -> Levels { [F32(rgb.red), F32(rgb.green), F32(rgb.blue)] }

const side_count = 12

// A side that has no skin to offer is given up on after this many more rings, if half of the sides
// have some.
const spare_rings = 8

// No spot or its edge is wider than this.
const max_rings = 400

// Returns the nearest wanted pixels on each side of a shape, about `thickness` deep.
pub fn sides_of(
  view: View,
  body: Shape,
  thickness: u8,
  is_wanted: fn(Point) -> Bool,
) -> List<List<Point>> {
  middle = body.middle()
  var sides = List.filled(side_count, List<Point>()), depths = [F32(0); side_count]
  var rings = Rings.around(body)
  for count in 1..=max_rings {
    is_open = arrays.map(depths, depth => depth < F32(thickness))
    ring = ranks.some_of(rings.next(view))
    for point in ring {
      (x, y) = offset(middle, point)
      side = ((y.atan2(x) / F32(pi) + 1.0) * F32(side_count / 2)).to_int_clamped(0, side_count - 1)
      if is_open[side] and is_wanted(point) {
        sides[side].push(point)
        depths[side] += F32(side_count) / F32(ring.size)
      }
    }

    is_enough =
      count >= Int(thickness) + spare_rings and 2 * depths.count(depth => depth > 0.0) >= side_count
    if is_enough or ring.is_empty() or depths.all(depth => depth >= F32(thickness)) { break }
  }

  sides.filter(side => not side.is_empty())
}

inline fn offset(from: Point, to: Point) -> (F32, F32) { (F32(to.x - from.x), F32(to.y - from.y)) }

// A side's place, and how far its color is from the plane's.
data Side { x: F32, y: F32, levels: Levels }

pub type Backdrop { origin: Point, base: Levels, across: Levels, down: Levels, sides: List<Side> }

// Keeps the plane level along a direction in which the sides say nothing.
const stiffness: F32 = 0.01

// `color_of` says what color some pixels have together. Returns none if there are no sides.
pub fn Backdrop.of(groups: [List<Point>], color_of: fn([Point]) -> Levels) -> Backdrop? {
  origin = try (try groups.first()).first()
  var sides = groups.map(points => Side {
    x: points.sum(point => offset(origin, point).0) / F32(points.size),
    y: points.sum(point => offset(origin, point).1) / F32(points.size),
    levels: color_of(points),
  })

  (x, y) = (mean(sides, side => side.x), mean(sides, side => side.y))
  xx = mean(sides, side => (side.x - x) * (side.x - x)) + stiffness
  yy = mean(sides, side => (side.y - y) * (side.y - y)) + stiffness
  xy = mean(sides, side => (side.x - x) * (side.y - y))
  var base: Levels = [0.0; 3], across: Levels = [0.0; 3], down: Levels = [0.0; 3]
  for c in 0..3 {
    level = mean(sides, side => side.levels[c])
    with_x = mean(sides, side => (side.x - x) * (side.levels[c] - level))
    with_y = mean(sides, side => (side.y - y) * (side.levels[c] - level))
    across[c] = (with_x * yy - with_y * xy) / (xx * yy - xy * xy)
    down[c] = (with_y * xx - with_x * xy) / (xx * yy - xy * xy)
    base[c] = level - across[c] * x - down[c] * y
    for edit side in sides {
      side.levels[c] -= base[c] + across[c] * side.x + down[c] * side.y
    }
  }

  Backdrop { origin, base, across, down, sides }
}

inline fn mean(sides: [Side], value: fn(Side) -> F32) -> F32 { sides.sum(value) / F32(sides.size) }

// The plane alone, which is much quicker.
pub inline fn Backdrop.plane_at(self, point: Point) -> Levels {
  (x, y) = offset(@origin, point)
  var levels = @base
  for c in 0..3 { levels[c] += @across[c] * x + @down[c] * y }
  levels
}

pub fn Backdrop.at(self, point: Point) -> Levels {
  (x, y) = offset(@origin, point)
  var pull: Levels = [0.0; 3], total: F32 = 0.0
  for side in @sides {
    far = 1.0 + (side.x - x) * (side.x - x) + (side.y - y) * (side.y - y)
    weight = 1.0 / (far * far)
    total += weight
    for c in 0..3 { pull[c] += weight * side.levels[c] }
  }

  var levels = @plane_at(point)
  for c in 0..3 { levels[c] += pull[c] / total }
  levels
}
