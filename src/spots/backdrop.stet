// Works out what the skin under a spot would look like, from the skin around it. A plane carries
// the light's slope across, and each side of the spot pulls that toward its own color.

import math { pi }
import ../ranks
import ../view { View }
import ./levels { Levels }
import ./shape { Point, Rings, Shape }

const side_count = 12

// No spot or its edge is wider than this.
const max_rings = 400

// The wanted pixels on one side of a shape, how deep they lie, and how many others were among them.
data Side { points: List<Point> = [], depth: F32 = 0.0, misses: F32 = 0.0 }

// Returns the nearest wanted pixels on each side of a shape, about `thickness` deep. It only looks
// farther than that while most sides have none.
pub fn sides_of(
  view: View,
  body: Shape,
  thickness: u8,
  is_wanted: fn(Point) -> Bool,
) -> List<List<Point>> {
  middle = body.middle()
  var sides = List.filled(side_count, Side {}), rings = Rings.around(body)
  for count in 1..=max_rings {
    is_open = sides.map(side => side.depth < F32(thickness))
    ring = ranks.some_of(rings.next(view))
    for point in ring {
      (x, y) = offset(middle, point)
      k = ((y.atan2(x) / F32(pi) + 1.0) * F32(side_count / 2)).to_int_clamped(0, side_count - 1)
      if not is_open[k] { continue }
      edit side = sides[k]
      if is_wanted(point) {
        side.points.push(point)
        side.depth += F32(side_count) / F32(ring.size)
      } else {
        side.misses += 1.0
      }
    }

    is_enough = count >= thickness and 2 * sides.count(side => side.depth > 0.0) >= side_count
    if is_enough or ring.is_empty() { break }
  }

  // Where something is in the way, its faint edge passes for grain. So that side is left out, if a
  // third of them remain.
  clean = sides.filter(side => 8.0 * side.misses < F32(side.points.size))
  chosen = if 3 * clean.size >= side_count { clean } else { sides }
  chosen.filter(side => not side.points.is_empty()).map(side => side.points)
}

inline fn offset(from: Point, to: Point) -> (F32, F32) { (F32(to.x - from.x), F32(to.y - from.y)) }

// What a plane is fitted to: a place, as its offset from some origin, and the color there.
data Anchor { x: F32, y: F32, levels: Levels }

// A color that changes evenly.
pub type Plane { origin: Point, base: Levels, across: Levels, down: Levels }

pub fn Plane.level(origin: Point, base: Levels) -> Plane {
  Plane { origin, base, across: [0.0; 3], down: [0.0; 3] }
}

// Returns the plane that's nearest to these pixels, or none if there are none.
pub fn Plane.through(origin: Point, pixels: [(Point, Levels)]) -> Plane? {
  if pixels.is_empty() { return none }
  Plane.of(origin, pixels.map(((point, levels)) => {
    (x, y) = offset(origin, point)
    Anchor { x, y, levels }
  }))
}

// The origin is the spot's middle.
fn Plane.of(origin: Point, anchors: [Anchor]) -> Plane {
  // This keeps the plane level along a direction in which the anchors say little of the spot.
  stiffness = 0.01 * mean(anchors, it => 1.0 + it.x * it.x + it.y * it.y)
  (x, y) = (mean(anchors, it => it.x), mean(anchors, it => it.y))
  xx = mean(anchors, it => (it.x - x) * (it.x - x)) + stiffness
  yy = mean(anchors, it => (it.y - y) * (it.y - y)) + stiffness
  xy = mean(anchors, it => (it.x - x) * (it.y - y))
  var base: Levels = [0.0; 3], across: Levels = [0.0; 3], down: Levels = [0.0; 3]
  for c in 0..3 {
    level = mean(anchors, it => it.levels[c])
    with_x = mean(anchors, it => (it.x - x) * (it.levels[c] - level))
    with_y = mean(anchors, it => (it.y - y) * (it.levels[c] - level))
    across[c] = (with_x * yy - with_y * xy) / (xx * yy - xy * xy)
    down[c] = (with_y * xx - with_x * xy) / (xx * yy - xy * xy)
    base[c] = level - across[c] * x - down[c] * y
  }

  Plane { origin, base, across, down }
}

inline fn mean(anchors: [Anchor], value: fn(Anchor) -> F32) -> F32 {
  anchors.sum(value) / F32(anchors.size)
}

pub inline fn Plane.at(self, point: Point) -> Levels {
  (x, y) = offset(@origin, point)
  var levels = @base
  for c in 0..3 { levels[c] += @across[c] * x + @down[c] * y }
  levels
}

// One number for each side, padded to a whole number of vectors.
type Lanes = [F32; 16]

// The lanes have each side's place, and how far each of its channels is from the plane.
pub type Backdrop { plane: Plane, xs: Lanes, ys: Lanes, pulls: [Lanes; 3] }

// `color_of` says what color some pixels have together. Returns none if there are no sides.
pub fn Backdrop.of(
  origin: Point,
  groups: [List<Point>],
  color_of: fn([Point]) -> Levels,
) -> Backdrop? {
  if groups.is_empty() { return none }
  sides = groups.map(points => Anchor {
    x: points.sum(point => offset(origin, point).0) / F32(points.size),
    y: points.sum(point => offset(origin, point).1) / F32(points.size),
    levels: color_of(points),
  })

  plane = Plane.of(origin, sides)
  Plane { base, across, down, .. } = plane

  // A spare lane is too far away to pull.
  var xs: Lanes = [F32.infinity(); 16], ys: Lanes = [0.0; 16], pulls = [ys; 3]
  for k, side in sides.first_items(side_count) {
    (xs[k], ys[k]) = (side.x, side.y)
    for c in 0..3 {
      pulls[c][k] = side.levels[c] - base[c] - across[c] * side.x - down[c] * side.y
    }
  }

  Backdrop { plane, xs, ys, pulls }
}

pub inline fn Backdrop.at(self, point: Point) -> Levels {
  (x, y) = offset(@plane.origin, point)
  var weights: Lanes = [0.0; 16]
  for k in 0..16 {
    far = 1.0 + (@xs[k] - x) * (@xs[k] - x) + (@ys[k] - y) * (@ys[k] - y)
    weights[k] = 1.0 / (far * far)
  }

  var levels = @plane.at(point)
  share = 1.0 / weighed([1.0; 16], weights)
  for c in 0..3 { levels[c] += share * weighed(@pulls[c], weights) }
  levels
}

// Adds four lanes at a time, which is an order that can be vectorized.
inline fn weighed(values: Lanes, weights: Lanes) -> F32 {
  var sums = [F32(0); 4]
  for start in 0..4 {
    for k in 0..4 { sums[k] += values[4 * start + k] * weights[4 * start + k] }
  }

  (sums[0] + sums[2]) + (sums[1] + sums[3])
}
