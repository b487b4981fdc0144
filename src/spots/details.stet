// Looks for what lies on a mark, since healing replaces all of it. A pore, a white head or another
// spot may go with it. Anything else would be left on clear skin, and so has to be left here.

import ../ranks
import ./flush { Gauge, min_spot_contrast }
import ./levels { Levels, levels_at, medians }
import ./outline { Mark }
import ./palette { Palette }
import ./pores
import ./shape { Point, Proportions, Shape }

// Whether healing a mark's own pixels would take a crease, a lash, a mole or the like.
pub fn would_be_lost(
  gauge: Gauge,
  mark: Mark,
  palette: Palette,
  body: Shape,
  own: [Point],
) -> Bool {
  view = gauge.view

  // This is under the median, since a mole may cover half of a small blotch.
  depths = ranks.some_of(mark.core.points()).filter_map(point => palette.depth(view, point))
  usual = ranks.quantile(depths, 0.3) else return false

  // Most things have another hue than the mark. A scratch only shows by being deeper.
  details = find(gauge, mark, palette, body, own, point => palette.misfit(view, point) else 0.0)
    + find(gauge, mark, palette, body, own, point => (palette.depth(view, point) else 0.0) - usual)
  details.any(detail => not detail.may_go(gauge, body))
}

// Something that's larger than a pore, with some of its pixels, and some of those around it.
data Detail {
  proportions: Proportions,
  inside: List<Point>,
  around: List<Point>,
  // Whether it's no more than the middle of a soft mark.
  is_tip: Bool,
}

// A soft mark's tip stands out by less than this part of its depth.
const tip_share: F32 = 0.35

// A clump is seldom this many standard deviations deep.
const clump_deviations: F32 = 6.0

// Returns what's odder than its surroundings, outlined at half its oddness, which is in levels.
inline fn find(
  gauge: Gauge,
  mark: Mark,
  palette: Palette,
  body: Shape,
  own: [Point],
  oddness: fn(Point) -> F32,
) -> List<Detail> {
  view = gauge.view
  least = palette.foreign_gap_at(body.middle())
  longest_clump = pores.longest_clump_on_a_mark(gauge.noise)

  // This is enough to tell a pore from the end of something longer.
  near = body.with_rings(view, longest_clump + 1)
  var found = List<Detail>(), seen = Set<Point>()

  // The oddest comes first, so that a soft edge isn't taken for a thing of its own.
  for start in own.filter(point => oddness(point) > least).sorted_by(point => -oddness(point)) {
    if seen.has(start) { continue }
    peak = oddness(start)
    piece = Shape.flooded(view, start, Int.max_value(), point => {
      near.has(point) and oddness(point) > peak / 2.0 and not seen.has(point)
    }) else continue

    bounds = piece.bounds()
    may_be_grain = peak <= clump_deviations * gauge.noise.levels
    longest_pore = if may_be_grain { longest_clump } else { pores.longest_on_a_mark }
    if max(bounds.width, bounds.height) <= longest_pore {
      seen.extend(piece.grown(view).points())
      continue
    }

    points = piece.points().filter(point => oddness(point) > peak / 2.0 and not seen.has(point))
    proportions = Proportions.of(points)
    soft = piece.with_rings(view, (proportions.width / 2.0).to_int_clamped(1, 255))
    outer = soft.grown(view)
    seen.extend(outer.points())

    inside = ranks.some_of(points)
    here = ranks.median(inside.map(oddness)) else continue
    beside = ranks.median(ranks.some_of(outer.without(soft)).map(oddness)) else continue
    rise = here - max(beside, 0.0)
    if rise <= max(0.6 * least, jpeg_error(mark, palette, inside)) { continue }
    is_tip = piece.has(mark.core.middle()) and rise < tip_share * palette.full_depth
    around = ranks.some_of(outer.points().filter(point => oddness(point) <= peak / 2.0))
    found.push(Detail { proportions, inside, around, is_tip })
  }

  found
}

// How many levels a JPEG may have put some pixels off by. It smears color farther than lightness,
// which draws a faint line along a mark's outline.
fn jpeg_error(mark: Mark, palette: Palette, points: [Point]) -> F32 {
  on_outline = points.count(point => [(3, 0), (-3, 0), (0, 3), (0, -3)].any(((right, down)) => {
    Point.at(point.x + right, point.y + down) is some(other)
      and mark.core.has(other) != mark.core.has(point)
  }))

  3.0 + palette.full_depth * if 4 * on_outline > 3 * points.size { 0.2 } else { 0.05 }
}

// What's left of a spot's middle beside a white head has more than this, and a bent or a crossed
// line has less.
const min_detail_solidity: F32 = 0.45

// Whether it's a part of the mark, another spot or a white head.
fn Detail.may_go(self, gauge: Gauge, body: Shape) -> Bool {
  Proportions { length, width, solidity } = @proportions
  if length > outline.max_elongation * (width + 0.5) or solidity < min_detail_solidity {
    return false
  }

  // It may lie on the mark's edge, with clear skin on most sides.
  (color, under) = (reddest(gauge, @inside, 2), reddest(gauge, @around, 4))
  is_small = length <= max(longest_glint, F32(body.bounds().width) / 6.0)
  @is_tip or is_spot(color, under) or is_white_head(color, under, is_small)
}

// The color of the reddest of every n points.
fn reddest(gauge: Gauge, points: [Point], n: u8) -> Levels {
  require n > 0

  sorted = points.sorted_by(point => gauge.smooth_at(point) else 0.0)
  medians(sorted.last_items(sorted.size.ceil_div(n)), point => levels_at(gauge.view, point))
}

fn redness(color: Levels, under: Levels) -> F32 {
  flush.contrast(flush.of(color[0], color[1]), flush.of(under[0], under[1]))
}

// A mole is less red than this, for each unit of its darkness.
const spot_redness: F32 = 0.3

fn is_spot(color: Levels, under: Levels) -> Bool {
  redness(color, under) > spot_redness * max(1.0 - color[0] / under[0], 0.0)
}

// A glint on a spot may be pure white, up to this length or a sixth of the spot.
const longest_glint: F32 = 7.0

// A white head is pale and creamy. A bead may be any color.
fn is_white_head(color: Levels, under: Levels, is_small: Bool) -> Bool {
  [red, green, blue] = color
  redness(color, under) < -min_spot_contrast / 2.0
    and (every c in 0..3 { color[c] >= 0.96 * under[c] })
    and 0.65 * green <= blue
    and max(green, blue) <= 1.02 * red
    and (is_small or blue <= 0.96 * red)
}
