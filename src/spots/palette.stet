// Measures the skin that a spot lies on, and judges the pixels near it by their color.

import ../ranks
import ../view { View }
import ./backdrop { Plane }
import ./flush { Gauge }
import ./levels { Levels, by_channel, gray, largest, levels_at, levels_of, medians }
import ./outline { Mark }
import ./shape { Point }

// A color is neither the skin's nor the spot's if it's off by this share of the skin's red.
const foreign_share: F32 = 0.03

// One pixel's grain is seldom more than the first many standard deviations, and hardly ever more
// than the second. A line is told by its length, so it can do with the first.
const dark_deviations: F32 = 2.0
pub const odd_deviations: F32 = 4.0

// Past its edge, a spot has at most this part of its depth.
const faint_enough: F32 = 0.25

// Rounding alone can put a pixel of smooth skin this many levels from its plane.
pub const rounding: F32 = 1.5

// The colors in and around a spot.
pub type Palette {
  pub readonly skin: Plane,
  // How many levels from that its pixels may be, for their grain or a slight bend in the light.
  pub readonly tolerance: F32,
  // The share by which the redder half of the spot changes each channel.
  pub readonly tint: Levels,
  // The most levels that it changes any of them by.
  pub readonly full_depth: F32,
  contrast: F32,
  // The standard deviation of the grain, in levels.
  pub readonly grain_levels: F32,
}

// The collar is the pixels right around the spot. Nothing farther off may have a say, since it
// could as well be a shadow, a crease or hair.
pub fn Palette.of(gauge: Gauge, mark: Mark, collar: [Point]) -> Palette? {
  view = gauge.view
  middle = mark.core.middle()
  pixels = collar.filter_map(point => (point, try levels_at(view, point)))

  // Part of the collar may be something else, so each plane goes by the pixels that suit the last.
  var skin = Plane.level(middle, medians(collar, point => levels_at(view, point)))
  for _ in 0..4 {
    most = max(3.0 * try ranks.median(pixels.map(pixel => gap(skin, pixel))), rounding)
    skin = try Plane.through(middle, pixels.filter(pixel => gap(skin, pixel) <= most))
  }

  // The spread is about one and a half deviations. The gauge's grain is steadier, but it takes in
  // the texture of whatever is nearby.
  spread = try ranks.quantile(pixels.map(pixel => gap(skin, pixel)), 0.75)
  grain_levels = min(gauge.noise.levels, 2.0 * spread)
  here = skin.at(middle)
  tolerance = max(min(2.5 * spread, foreign_gap(here, grain_levels)), rounding)

  core = ranks.some_of(mark.core.points()).sorted_by(point => gauge.smooth_at(point) else 0.0)
  tint = medians(core[core.size / 2..], point => {
    var shares = try levels_at(view, point)
    for c, level in skin.at(point) { shares[c] = shares[c] / max(level, 1.0) - 1.0 }
    shares
  })

  full_depth = largest(by_channel(c => tint[c] * here[c]))
  Palette {
    skin,
    tolerance,
    tint,
    full_depth,
    contrast: flush.contrast(mark.peak, mark.skin),
    grain_levels,
  }
}

inline fn gap(plane: Plane, pixel: (Point, Levels)) -> F32 {
  (expected, levels) = (plane.at(pixel.0), pixel.1)
  largest(by_channel(c => levels[c] - expected[c]))
}

inline fn foreign_gap(skin: Levels, grain_levels: F32) -> F32 {
  max(foreign_share * skin[0] + 1.0, odd_deviations * grain_levels)
}

// Whether the skin has no grain and no bend that could hide any of the spot.
pub inline fn Palette.is_smooth(self) -> Bool { @tolerance <= rounding }

// Whether a pixel is the skin that the spot lies on.
pub inline fn Palette.is_clear(self, view: View, point: Point) -> Bool {
  pixel = view.at(point.x, point.y) else return false
  pixel.weight != 0 and gap(@skin, (point, levels_of(pixel.rgb))) <= @tolerance
}

// How many levels a pixel has gone from the skin's color toward the spot's.
pub inline fn Palette.depth(self, view: View, point: Point) -> F32? {
  @part(try levels_at(view, point), @skin.at(point)) * @full_depth
}

// The same, as a part of the whole way.
inline fn Palette.part(self, levels: Levels, skin: Levels) -> F32 {
  var along: F32 = 0.0, whole: F32 = 0.0
  for c in 0..3 {
    along += (levels[c] - skin[c]) * @tint[c] * skin[c]
    whole += @tint[c] * skin[c] * @tint[c] * skin[c]
  }

  along / max(whole, 1.0)
}

// How many levels a color is from what that part of the spot would make of the skin.
inline fn Palette.rest(self, levels: Levels, skin: Levels, part: F32) -> F32 {
  largest(by_channel(c => levels[c] - skin[c] * (1.0 + part * @tint[c])))
}

inline fn Palette.is_explained(self, levels: Levels, skin: Levels, part: F32) -> Bool {
  @rest(levels, skin, part) <= foreign_gap(skin, @grain_levels)
}

// How many levels a pixel is from any color that the spot could give the skin.
pub inline fn Palette.misfit(self, view: View, point: Point) -> F32? {
  (levels, skin) = (try levels_at(view, point), @skin.at(point))
  @rest(levels, skin, max(@part(levels, skin), 0.0))
}

// The most levels that grain or a bend in the light could put a pixel off by.
pub fn Palette.foreign_gap_at(self, point: Point) -> F32 {
  foreign_gap(@skin.at(point), @grain_levels)
}

// Whether another palette's skin is this one's at a point, with none or some of the spot's tint.
pub fn Palette.could_tint_to(self, other: Palette, point: Point) -> Bool {
  (levels, skin) = (other.skin.at(point), @skin.at(point))
  part = @part(levels, skin)
  part * @full_depth >= -other.tolerance and @is_explained(levels, skin, part)
}

// Whether a pixel has a color that the spot's edge could give it.
pub inline fn Palette.is_tinted(self, view: View, point: Point) -> Bool {
  levels = levels_at(view, point) else return false
  if gap(@skin, (point, levels)) <= @tolerance { return false }
  skin = @skin.at(point)
  part = @part(levels, skin)

  // A JPEG smears a spot's redness farther than its darkness.
  (part > 0.0 and @is_explained(levels, skin, part))
    or (levels[1] * skin[0] < (skin[1] - @tolerance) * levels[0] and @kind(view, point) is :plain)
}

// What a pixel near a spot is.
pub type Kind =
  // Skin or spot.
  | plain
  // Darker than the spot explains, such as a pore or a crease.
  | dark
  // Much brighter, as where a shadow ends.
  | lit
  // What's protected, and what's neither skin nor spot.
  | foreign

pub simd fn Palette.kind(self, view: View, point: Point) -> Kind {
  pixel = view.at(point.x, point.y) else return :foreign
  (levels, skin) = (levels_of(pixel.rgb), @skin.at(point))

  // A stray pixel of the spot may be dark and no skin, so only a line of those counts.
  if pixel.weight == 0 {
    part = @part(levels, skin)
    is_too_pale = part * @full_depth < -foreign_gap(skin, @grain_levels)
    if is_too_pale or not @is_explained(levels, skin, part) { return :foreign }
  }

  if levels[0] - skin[0] > 2.0 * foreign_gap(skin, @grain_levels) { return :lit }

  // A crease is darker than it's red, and than the last of the spot's edge would make it.
  darkness = 1.0 - levels[0] / skin[0]
  redness = flush.contrast(flush.of(levels[0], levels[1]), flush.of(skin[0], skin[1]))
  from_spot = -@tint[0] * (redness / @contrast).clamp(0.0, faint_enough)
  is_dark = darkness > redness - 2.0 * @grain_levels / skin[1]
    and (darkness - from_spot) * skin[0] > foreign_share * skin[0] + 1.0
    and gray(skin) - gray(levels) > dark_deviations * @grain_levels
  if is_dark { :dark } else { :plain }
}
