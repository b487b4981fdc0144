// Looks for what lies on a mark, since healing replaces all of it. A pore, a white head or another
// spot may go with it. Anything else would be left on clear skin, and so has to be left here.

import ../ranks
import ./flush { Gauge, min_spot_contrast }
import ./levels { Levels, levels_at, medians }
import ./outline { Mark }
import ./palette { Palette }
import ./pores
import ./shape { Point, Proportions, Shape }

// Whether healing a mark's own pixels would take a crease, a lash, a mole or the like.
pub fn would_be_lost(
  gauge: Gauge,
  mark: Mark,
  palette: Palette,
  body: Shape,
  own: [Point],
) -> Bool {
  view = gauge.view

  // This is under the median, since a mole may cover half of a small blotch.
  depths = ranks.some_of(mark.core.points()).filter_map(point => palette.depth(view, point))
  usual = ranks.quantile(depths, 0.3) else return false

  // Most things have another hue than the mark. A scratch only shows by being deeper.
  details = find(gauge, mark, palette, body, own, point => palette.misfit(view, point) else 0.0)
    + find(gauge, mark, palette, body, own, point => (palette.depth(view, point) else 0.0) - usual)
  details.any(detail => not detail.may_go(gauge, body))
}

// Something that's larger than a pore, with some of its pixels, and some of those around it.
data Detail {
  proportions: Proportions,
  inside: List<Point>,
  around: List<Point>,
  // Whether it's no more than the middle of a soft mark.
  is_tip: Bool,
}

// A soft mark's tip stands out by less than this part of its depth.
const tip_share: F32 = 0.35

// A clump is seldom this many standard deviations deep.
const clump_deviations: F32 = 6.0

// Returns what's odder than its surroundings, outlined at half its oddness, which is in levels.
inline fn find(
  gauge: Gauge,
  mark: Mark,
  palette: Palette,
  body: Shape,
  own: [Point],
  oddness: fn(Point) -> F32,
) -> List<Detail> {
  view = gauge.view
  least = palette.foreign_gap_at(body.middle())
  longest_clump = pores.longest_clump_on_a_mark(gauge.noise)

  // This is enough to tell a pore from the end of something longer.
  near = body.with_rings(view, longest_clump + 1)
  var found = List<Detail>(), seen = Set<Point>()

  // The oddest comes first, so that a soft edge isn't taken for a thing of its own.
  for start in own.filter(point => oddness(point) > least).sorted_by(point => -oddness(point)) {
    if seen.has(start) { continue }
    peak = oddness(start)
    piece = Shape.flooded(view, start, Int.max_value(), point => {
      near.has(point) and oddness(point) > peak / 2.0 and not seen.has(point)
    }) else continue

    bounds = piece.bounds()
    may_be_grain = peak <= clump_deviations * gauge.noise.levels
    longest_pore = if may_be_grain { longest_clump } else { pores.longest_on_a_mark }
    if max(bounds.width, bounds.height) <= longest_pore {
      seen.extend(piece.grown(view).points())
      continue
    }

    points = piece.points().filter(point => oddness(point) > peak / 2.0 and not seen.has(point))
    proportions = Proportions.of(points)
    soft = piece.with_rings(view, (proportions.width / 2.0).to_int_clamped(1, 255))
    outer = soft.grown(view)
    seen.extend(outer.points())

    inside = ranks.some_of(points)
    here = ranks.median(inside.map(oddness)) else continue
    beside = ranks.median(ranks.some_of(outer.without(soft)).map(oddness)) else continue
    rise = here - max(beside, 0.0)
    if rise <= max(0.6 * least, jpeg_error(mark, palette, inside)) { continue }
    is_tip = piece.has(mark.core.middle()) and rise < tip_share * palette.full_depth
    around = ranks.some_of(outer.points().filter(point => oddness(point) <= peak / 2.0))
    found.push(Detail { proportions, inside, around, is_tip })
  }

  found
}

// A JPEG smears color farther than lightness, which draws a faint line along a mark's outline. That
// lies within this many pixels of it. Found by trial.
const smear = 3

// It puts any pixel off by this many levels, and by a part of the mark's depth that's larger along
// that line. All three were found by trial.
const jpeg_levels: F32 = 3.0
const jpeg_share: F32 = 0.05
const jpeg_share_on_outline: F32 = 0.2

// How many levels a JPEG may have put some pixels off by.
fn jpeg_error(mark: Mark, palette: Palette, points: [Point]) -> F32 {
  share = if follow_outline(points, mark.core) { jpeg_share_on_outline } else { jpeg_share }
  jpeg_levels + palette.full_depth * share
}

// Whether over three quarters of some points are within a smear of a core's outline. That share was
// found by trial.
fn follow_outline(points: [Point], core: Shape) -> Bool {
  steps = [(smear, 0), (-smear, 0), (0, smear), (0, -smear)]
  near = points.count(point => steps.any(((right, down)) => {
    Point.at(point.x + right, point.y + down) is some(other) and core.has(other) != core.has(point)
  }))

  4 * near > 3 * points.size
}

// What's left of a spot's middle beside a white head has more than this, and a bent or a crossed
// line has less.
const min_detail_solidity: F32 = 0.45

// A glint on a spot may be pure white, up to this length or a sixth of the spot. Both were found by
// trial.
const longest_glint: F32 = 7.0
const glints_per_spot: F32 = 6.0

// Whether it's a part of the mark, another spot or a white head.
fn Detail.may_go(self, gauge: Gauge, body: Shape) -> Bool {
  Proportions { length, width, solidity } = @proportions
  if length > outline.max_elongation * (width + 0.5) or solidity < min_detail_solidity {
    return false
  }

  // It may lie on the mark's edge, with clear skin on most sides.
  (color, under) = (reddest(gauge, @inside, 2), reddest(gauge, @around, 4))
  may_be_glint = length <= max(longest_glint, F32(body.bounds().width) / glints_per_spot)
  @is_tip or is_spot(color, under) or is_white_head(color, under, may_be_glint)
}

// The color of the reddest of every n points.
fn reddest(gauge: Gauge, points: [Point], n: u8) -> Levels {
  require n > 0

  sorted = points.sorted_by(point => gauge.smooth_at(point) else 0.0)
  medians(sorted.last_items(sorted.size.ceil_div(n)), point => levels_at(gauge.view, point))
}

fn redness(color: Levels, under: Levels) -> F32 {
  flush.contrast(flush.of(color[0], color[1]), flush.of(under[0], under[1]))
}

// A mole is less red than this, for each unit of its darkness.
const spot_redness: F32 = 0.3

fn is_spot(color: Levels, under: Levels) -> Bool {
  redness(color, under) > spot_redness * max(1.0 - color[0] / under[0], 0.0)
}

// A white head keeps at least this much of each channel of what it lies on. Found by trial.
const min_head_light: F32 = 0.96

// The colors that count as creamy, which were found by trial. Less blue for its green is yellow.
// More green or blue for its red is cold, and nearly as much blue as red is pure white.
const min_blue_per_green: F32 = 0.65
const max_cold_per_red: F32 = 1.02
const white_blue_per_red: F32 = 0.96

// A white head is pale and creamy, or else is as small as a glint. A bead may be any color.
fn is_white_head(color: Levels, under: Levels, may_be_glint: Bool) -> Bool {
  [red, green, blue] = color
  is_pale = redness(color, under) < -min_spot_contrast / 2.0
  is_light = every c in 0..3 { color[c] >= min_head_light * under[c] }
  is_warm_white = min_blue_per_green * green <= blue and max(green, blue) <= max_cold_per_red * red
  is_creamy = blue <= white_blue_per_red * red
  is_pale and is_light and is_warm_white and (is_creamy or may_be_glint)
}
