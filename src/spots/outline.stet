// Outlines the red mark at a seed, and decides whether it has a spot's color and shape.
//
// The outline is at half the mark's depth. The depth is measured against the skin beyond the mark's
// soft edge, which is only known from the outline. So each is worked out from the other in turn.

import ../ranks
import ../view { View }
import ./flush { Gauge, min_spot_contrast }
import ./seeds { Seed }
import ./shape { Point, Proportions, Rings, Shape }
import ./tail { Tail }

pub data Mark {
  // The pixels that are at more than half of its depth.
  core: Shape,
  // The flush that the core was outlined at.
  level: F32,
  // How many rings around the core its soft edge takes.
  tail: Size,
  // The flush at its deepest, and that of the skin around it.
  peak: F32,
  skin: F32,
}

fn Mark.depth(self) -> F32 { @peak - @skin }

fn Mark.half_depth(self) -> F32 { (@peak + @skin) / 2.0 }

// A cross of five pixels is the least that's 3 across, and it measures 2.41.
const min_width: F32 = 2.3

// This is twice, and a little for what whole pixels do to a slanted mark.
pub const max_elongation: F32 = 2.15

// A triangle has 0.83, and a bent or a crossed crease has less.
const min_spot_solidity: F32 = 0.72

// Of millions of places, none has grain that stands out by this many standard deviations. Clumpy
// grain takes more, since it's harder to measure, and so is the skin around it.
const min_spot_deviations: F32 = 5.6
const deviations_per_clump: F32 = 0.5

// It has to stand out from this many rings beyond its edge, whatever is in them.
const rings_around = 4

// However large a mark is, the skin around it may be off by this much of one pixel's grain.
const skin_doubt: F32 = 0.3

// A mark that's more cells wide than this is left to a coarser seed.
const max_cells = 8

const max_rounds = 5

// An outline needs the mark to be this many standard deviations deep, once it's blurred.
const clear_deviations: F32 = 6.0
const max_blur = 4

// Returns a gauge that suits the grain at a seed.
pub fn gauge_at(view: View, usual: F32, seed: Seed) -> Gauge {
  side = clear_deviations * seed.grain_flush * seed.noise.clump / (seed.flush - seed.around)
  blur = min((side / 2.0).to_int_clamped(1, max_blur), seed.side / 2)
  Gauge { view, usual, noise: seed.noise, grain_flush: seed.grain_flush, blur: u8(blur) }
}

// Returns the mark at a seed, if it's red enough, round enough and at most `size` across.
pub fn mark_at(gauge: Gauge, seed: Seed, size: u8) -> Mark? {
  start = try reddest_in(gauge, seed)
  side = min(max_cells * seed.side, 2 * Int(size))
  var level = (seed.flush + seed.around) / 2.0
  for round in 1..=max_rounds {
    core = try Shape.flooded(gauge.view, start, side, point => gauge.is_redder(point, level))
    mark = try measure(gauge, core, level)
    is_settled = mark.half_depth().is_near(level, 0.02 * mark.depth())
    if is_settled or round == max_rounds {
      return if is_spot(gauge, mark, seed, size) { mark } else { none }
    }

    level = mark.half_depth()
  }

  none
}

fn reddest_in(gauge: Gauge, seed: Seed) -> Point? {
  var points = List<Point>()
  (half, step) = (seed.side / 2, seed.side.ceil_div(4))
  for down in -half..half by step {
    for right in -half..half by step {
      points.push(Point.at(seed.middle.x + right, seed.middle.y + down) else continue)
    }
  }

  points.max_by(point => gauge.smooth_at(point) else -F32.infinity())
}

// Measures a mark whose core was outlined at this level.
fn measure(gauge: Gauge, take core: Shape, level: F32) -> Mark? {
  points = core.points()
  inside = ranks.some_of(points)
  middle = try ranks.median(inside.filter_map(point => gauge.at(point)))
  highest = try inside.filter_map(point => gauge.smooth_at(point)).max()
  radius = (F32(points.size) / 3.0).sqrt()
  reddest =
    max(max(highest - 2.0 * gauge.smooth_grain_flush(), middle), try heart(gauge, core, radius))
  Tail { length: tail, skin } = try Tail.of(gauge, core, radius, level, middle)

  // A cone's tip is 1.55 times as deep as its core's median. More than that is a speck on the mark.
  Mark { core, level, tail, peak: min(reddest, skin + 1.55 * (middle - skin)), skin }
}

// Returns the mean flush at the very middle of a core, which a few samples of a large one miss.
fn heart(gauge: Gauge, core: Shape, radius: F32) -> F32? {
  gauge.mean_around(core.middle(), u8((radius / 12.0).to_int_clamped(gauge.blur, 255)))
}

fn is_spot(gauge: Gauge, mark: Mark, seed: Seed, size: u8) -> Bool {
  bounds = mark.core.bounds()
  points = mark.core.points()
  red = points.filter(point => gauge.is_redder(point, mark.level))
  Proportions { length, width, solidity } = Proportions.of(red)

  // Grain frays a soft outline, so it counts as no wider than an ellipse that's spread as widely.
  across = min(F32(max(bounds.width, bounds.height)), 1.155 * length + 1.0)

  // A mark that's narrower than its seed's cell is left to a finer seed.
  flush.contrast(mark.peak, mark.skin) >= min_spot_contrast
    and stands_out(gauge, mark, points)
    and width >= max(min_width, F32(seed.side))
    and across <= F32(size)
    and length <= F32(size) + 0.5
    and length <= max_elongation * width
    and solidity >= min_spot_solidity
}

// Whether a mark's points are too red for grain. This counts levels of green, since a dark pixel's
// flush is mostly chance.
fn stands_out(gauge: Gauge, mark: Mark, points: [Point]) -> Bool {
  var rings = Rings.around(mark.core), around = List<Point>()
  for _ in 0..mark.tail { _ = rings.next(gauge.view) }
  for _ in 0..rings_around { around.append(rings.next(gauge.view)) }

  // Heavy grain makes the reddest pixels no skin, and so what's left is paler than the whole.
  (red_around, green_around) = mean_levels(gauge.view, around)
  nearby = max(mark.skin, min(flush.of(red_around, green_around), mark.skin + gauge.grain_flush))

  // So few clumps may also be paler than the usual skin by chance.
  chance = gauge.grain_flush * gauge.noise.share_left(F32(around.size))
  skin = max(nearby, min(gauge.usual, nearby + chance))
  (red, green) = mean_levels(gauge.view, points)
  deviations = min_spot_deviations + deviations_per_clump * gauge.noise.clump
  share = deviations * gauge.noise.share_left(F32(points.size)) + skin_doubt
  red * (1.0 - skin) - green >= share * gauge.noise.green
}

// The mean red and green of the points that are unprotected.
fn mean_levels(view: View, points: [Point]) -> (F32, F32) {
  colors = points.filter_map(point => view.at(point.x, point.y)?.rgb)
  count = F32(colors.size)
  (colors.sum(rgb => F32(rgb.red)) / count, colors.sum(rgb => F32(rgb.green)) / count)
}
