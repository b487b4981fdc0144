// Works out what the skin under a spot would look like, from the skin around it. A plane carries
// the light's slope across, and each side of the spot pulls that toward its own color.

import math { pi }
import ../picture { Rgb }
import ../view { View }
import ./ranks
import ./shape { Point, Rings, Shape }

// Red, green and blue.
pub type Levels = [F32; 3]

pub type Channel = Int where 0 <= it < 3

pub inline fn levels_of(rgb: Rgb) -> Levels { [F32(rgb.red), F32(rgb.green), F32(rgb.blue)] }

pub inline fn by_channel(level: fn(Channel) -> F32) -> Levels { [level(0), level(1), level(2)] }

const side_count = 12

// A side that has no skin to offer is given up on after this many more rings, if half of the sides
// have some.
const spare_rings = 8

// No spot or its edge is wider than this.
const max_rings = 400

// Returns the nearest wanted pixels on each side of a shape, about `thickness` deep.
pub fn sides_of(
  view: View,
  body: Shape,
  thickness: u8,
  is_wanted: fn(Point) -> Bool,
) -> List<List<Point>> {
  middle = body.middle()
  var sides = List.filled(side_count, List<Point>()), depths = [F32(0); side_count]
  var rings = Rings.around(body)
  for count in 1..=max_rings {
    is_open = depths.map(depth => depth < F32(thickness))
    ring = ranks.some_of(rings.next(view))
    for point in ring {
      (x, y) = offset(middle, point)
      side = ((y.atan2(x) / F32(pi) + 1.0) * F32(side_count / 2)).to_int_clamped(0, side_count - 1)
      if is_open[side] and is_wanted(point) {
        sides[side].push(point)
        depths[side] += F32(side_count) / F32(ring.size)
      }
    }

    is_enough =
      count >= Int(thickness) + spare_rings and 2 * depths.count(depth => depth > 0.0) >= side_count
    if is_enough or ring.is_empty() or depths.all(depth => depth >= F32(thickness)) { break }
  }

  sides.filter(side => not side.is_empty())
}

inline fn offset(from: Point, to: Point) -> (F32, F32) { (F32(to.x - from.x), F32(to.y - from.y)) }

// A side's place and its color.
data Side { x: F32, y: F32, levels: Levels }

// One number for each side, padded to a whole number of vectors.
type Lanes = [F32; 16]

pub type Backdrop {
  origin: Point,
  // The plane.
  base: Levels,
  across: Levels,
  down: Levels,
  // Each side's place, and how far each of its channels is from the plane.
  xs: Lanes,
  ys: Lanes,
  pulls: [Lanes; 3],
}

// Keeps the plane level along a direction in which the sides say nothing.
const stiffness: F32 = 0.01

// `color_of` says what color some pixels have together. Returns none if there are no sides.
pub fn Backdrop.of(groups: [List<Point>], color_of: fn([Point]) -> Levels) -> Backdrop? {
  origin = try (try groups.first()).first()
  sides = groups.map(points => Side {
    x: points.sum(point => offset(origin, point).0) / F32(points.size),
    y: points.sum(point => offset(origin, point).1) / F32(points.size),
    levels: color_of(points),
  })

  (x, y) = (mean(sides, side => side.x), mean(sides, side => side.y))
  xx = mean(sides, side => (side.x - x) * (side.x - x)) + stiffness
  yy = mean(sides, side => (side.y - y) * (side.y - y)) + stiffness
  xy = mean(sides, side => (side.x - x) * (side.y - y))
  var base: Levels = [0.0; 3], across: Levels = [0.0; 3], down: Levels = [0.0; 3]
  for c in 0..3 {
    level = mean(sides, side => side.levels[c])
    with_x = mean(sides, side => (side.x - x) * (side.levels[c] - level))
    with_y = mean(sides, side => (side.y - y) * (side.levels[c] - level))
    across[c] = (with_x * yy - with_y * xy) / (xx * yy - xy * xy)
    down[c] = (with_y * xx - with_x * xy) / (xx * yy - xy * xy)
    base[c] = level - across[c] * x - down[c] * y
  }

  // A spare lane is too far away to pull.
  var xs: Lanes = [F32.infinity(); 16], ys: Lanes = [0.0; 16], pulls = [ys; 3]
  for k, side in sides.first_items(side_count) {
    (xs[k], ys[k]) = (side.x, side.y)
    for c in 0..3 {
      pulls[c][k] = side.levels[c] - base[c] - across[c] * side.x - down[c] * side.y
    }
  }

  Backdrop { origin, base, across, down, xs, ys, pulls }
}

inline fn mean(sides: [Side], value: fn(Side) -> F32) -> F32 { sides.sum(value) / F32(sides.size) }

// The plane alone, which is much quicker.
pub inline fn Backdrop.plane_at(self, point: Point) -> Levels {
  (x, y) = offset(@origin, point)
  var levels = @base
  for c in 0..3 { levels[c] += @across[c] * x + @down[c] * y }
  levels
}

pub inline fn Backdrop.at(self, point: Point) -> Levels {
  (x, y) = offset(@origin, point)
  var weights: Lanes = [0.0; 16]
  for k in 0..16 {
    far = 1.0 + (@xs[k] - x) * (@xs[k] - x) + (@ys[k] - y) * (@ys[k] - y)
    weights[k] = 1.0 / (far * far)
  }

  var levels = @plane_at(point)
  share = 1.0 / weighed([1.0; 16], weights)
  for c in 0..3 { levels[c] += share * weighed(@pulls[c], weights) }
  levels
}

// Adds four lanes at a time, which is an order that can be vectorized.
inline fn weighed(values: Lanes, weights: Lanes) -> F32 {
  var sums = [F32(0); 4]
  for start in 0..4 {
    for k in 0..4 { sums[k] += values[4 * start + k] * weights[4 * start + k] }
  }

  (sums[0] + sums[2]) + (sums[1] + sums[3])
}
