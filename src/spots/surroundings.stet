// Checks that unprotected skin surrounds a mark, and tells its own pixels from what's beside it.

import ../picture { Patch }
import ../view { View }
import ./backdrop { Backdrop, Levels, by_channel, levels_of }
import ./flush { Gauge }
import ./noise
import ./outline { Mark }
import ./ranks
import ./shape { Point, Rings, Shape }

// A spot's red is at least three quarters of the skin's. These allow for rounding.
const min_red: F32 = 0.735
const min_red_of_a_pixel: F32 = 0.72

// A color is neither the skin's nor the spot's if it's off by this share of the skin's red.
const foreign_share: F32 = 0.03

// One pixel's grain is seldom more than the first many standard deviations, and hardly ever more
// than the second. A line is told by its length, so it can do with the first.
const dark_deviations: F32 = 2.0
const odd_deviations: F32 = 4.0

// A dark mark is a line and not a pore if it's longer than this for each pixel of the grain's
// width, and longer than a quarter of the spot.
const widest_pore = 3

// Past its edge, a spot has at most this part of its depth. Anything redder is another mark.
const faint_enough: F32 = 0.25

// The colors in and around a spot.
pub type Palette {
  // The skin, taken from so wide a band that a line in it doesn't count.
  skin: Backdrop,
  // The share by which the redder half of the spot changes each channel.
  tint: Levels,
  contrast: F32,
  // The standard deviation of the grain, in levels.
  pub readonly grain: F32,
}

fn Palette.of(gauge: Gauge, mark: Mark, body: Shape) -> Palette? {
  view = gauge.view
  thickness = u8((mark.core.bounds().width / 4).clamp(8, 255))
  sides = backdrop.sides_of(view, body, thickness, point => {
    view.is_skin(point.x, point.y) and not is_on_another(gauge, mark, point)
  })

  skin = try Backdrop.of(sides, points => medians(points, point => levels_at(view, point)))
  core = ranks.some_of(mark.core.points()).sorted_by(point => gauge.smooth_at(point) else 0.0)
  tint = medians(core[core.size / 2..], point => {
    var shares = try levels_at(view, point)
    for c, level in skin.at(point) { shares[c] = shares[c] / max(level, 1.0) - 1.0 }
    shares
  })

  Palette { skin, tint, contrast: flush.contrast(mark.peak, mark.skin), grain: gauge.noise.levels }
}

// Whether a pixel outside a mark's core is too red to be its edge, even with grain.
inline fn is_on_another(gauge: Gauge, mark: Mark, point: Point) -> Bool {
  gauge.is_redder(point, mark.level + odd_deviations * gauge.smooth_grain())
}

fn medians(points: [Point], levels_at: fn(Point) -> Levels?) -> Levels {
  colors = points.filter_map(levels_at)
  by_channel(c => ranks.median(colors.map(color => color[c])) else 0.0)
}

pub inline fn levels_at(view: View, point: Point) -> Levels? {
  levels_of((try view.at(point.x, point.y)).rgb)
}

// What a pixel near a spot is.
type Kind =
  // Like the skin, with at most the last of the spot's edge.
  | clear
  // Between that and the spot's color, or beyond it.
  | tinted
  // Darker than the spot explains, such as a pore or a crease.
  | dark
  // Skin of any other color.
  | odd
  // What's protected, and what's neither skin nor spot.
  | foreign

simd fn Palette.kind(self, view: View, point: Point) -> Kind {
  pixel = view.at(point.x, point.y) else return :foreign
  (levels, skin) = (levels_of(pixel.rgb), @skin.at(point))
  var along: F32 = 0.0, whole: F32 = 0.0
  for c in 0..3 {
    along += (levels[c] - skin[c]) * @tint[c] * skin[c]
    whole += @tint[c] * skin[c] * @tint[c] * skin[c]
  }

  part = along / max(whole, 1.0)
  rest = by_channel(c => levels[c] - skin[c] * (1.0 + part * @tint[c]))
  allowed = foreign_share * skin[0] + 1.0

  // A crease is darker than it's red, and than the last of the spot's edge would make it.
  darkness = 1.0 - levels[0] / skin[0]
  redness = flush.contrast(flush.of(levels[0], levels[1]), flush.of(skin[0], skin[1]))
  from_spot = -@tint[0] * (redness / @contrast).clamp(0.0, faint_enough)
  is_dark = darkness > redness - 2.0 * @grain / skin[1]
    and (darkness - from_spot) * skin[0] > allowed
    and noise.gray(skin) - noise.gray(levels) > dark_deviations * @grain
  off = max(allowed, odd_deviations * @grain)
  if noise.largest(rest) <= off {
    // A stray pixel of the spot may be dark and no skin, so only a line of those counts.
    if is_dark { return :dark }
    if (part - faint_enough) * whole.sqrt() > odd_deviations * @grain { return :tinted }

    // In a rash, the clear skin is paler than what's right around a spot.
    if pixel.weight != 0 or part * whole.sqrt() >= -off { return :clear }
  }

  if pixel.weight == 0 { :foreign } else if is_dark { :dark } else { :odd }
}

// A spot's own pixels, which all lie in its body.
pub data Extent { body: Shape, own: List<Point>, palette: Palette }

// How many rings around its core a spot may tint. Its edge is longer on some sides than on others.
pub inline fn reach(mark: Mark) -> Int { mark.tail + 1 + mark.tail.ceil_div(2) }

// Returns none unless the mark is bright enough for a spot, and touches nothing but skin.
pub fn extent_of(gauge: Gauge, mark: Mark) -> Extent? {
  view = gauge.view
  var rings = Rings.around(mark.core), edge = List<Point>(), margin = List<Point>()
  for _ in 0..mark.tail { edge.append(rings.next(view)) }
  if touches_border(view, rings.inside.bounds()) { return none }
  rim = rings.next(view)
  if 2 * rim.count(point => view.is_skin(point.x, point.y)) < rim.size { return none }
  near = copy rings.inside
  for _ in mark.tail + 1..reach(mark) { margin.append(rings.next(view)) }

  palette = try Palette.of(gauge, mark, rings.inside)
  var own = mark.core.points()
  if 1.0 + palette.tint[0] < min_red { return none }
  if (own + edge + rim).any(point => is_barred(view, palette, point)) { return none }

  // The edge may be too red to be skin, and the core may have a white head.
  if edge.any(point => is_cloth(gauge, mark, palette, point)) { return none }

  pore = max((F32(widest_pore) * gauge.noise.clump).to_int_clamped(), mark.core.bounds().width / 4)
  for point in rim {
    kind = palette.kind(view, point)
    if kind is :foreign { return none }
    if kind is :dark and is_on_a_line(view, palette, near, point, pore) { return none }
  }

  own.append((edge + rim).filter(point => not is_on_another(gauge, mark, point)))
  own.append(margin.filter(point => palette.is_clear(view, point)))
  Extent { body: rings.inside, own, palette }
}

pub fn Palette.is_clear(self, view: View, point: Point) -> Bool {
  view.is_skin(point.x, point.y) and @kind(view, point) is :clear
}

fn touches_border(view: View, area: Patch) -> Bool {
  require shape.is_modest(area)

  area.x == 0
    or area.y == 0
    or area.width == view.layout.width - area.x
    or area.height == view.layout.height - area.y
}

// Whether a pixel is protected, or as dark as a lash or a mole.
inline fn is_barred(view: View, palette: Palette, point: Point) -> Bool {
  levels = levels_at(view, point) else return true
  levels[0] < min_red_of_a_pixel * palette.skin.plane_at(point)[0] - odd_deviations * palette.grain
}

inline fn is_cloth(gauge: Gauge, mark: Mark, palette: Palette, point: Point) -> Bool {
  not gauge.view.is_skin(point.x, point.y)
    and not gauge.is_redder(point, mark.skin)
    and palette.kind(gauge.view, point) is :foreign
}

// Healing would break a crease or a pale lash that runs into the spot.
fn is_on_a_line(view: View, palette: Palette, spot: Shape, start: Point, pore: Int) -> Bool {
  Shape.flooded(view, start, pore, point => {
    not spot.has(point) and palette.kind(view, point) is :dark | :foreign
  }) is none
}
