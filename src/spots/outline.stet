// Outlines the red mark at a seed, and decides whether it has a spot's color and shape.
//
// The outline is at half the mark's depth. The depth is measured against the skin beyond the mark's
// soft edge, which is only known from the outline. So each is worked out from the other in turn.

import ./flush { Gauge }
import ./ranks
import ./seeds { Seed }
import ./shape { Point, Proportions, Rings, Shape }

pub data Mark {
  // The pixels that are at more than half of its depth.
  core: Shape,
  // How many rings around the core its soft edge takes.
  tail: Size,
  // The flush at its deepest, and that of the skin around it.
  peak: F32,
  skin: F32,
}

pub fn Mark.depth(self) -> F32 { @peak - @skin }

pub fn Mark.half_depth(self) -> F32 { (@peak + @skin) / 2.0 }

// A tenth has to be enough, even when rounding or grain hides some of it.
const min_contrast: F32 = 0.07

// A cross of five pixels is the least that's 3 across, and it measures 2.41.
const min_width: F32 = 2.3

// This is twice, and a little for what whole pixels do to a slanted mark.
const max_elongation: F32 = 2.15

// A triangle has 0.83, and a bent or a crossed crease has less.
const min_solidity: F32 = 0.72

// A mark that's more cells wide than this is left to a coarser seed.
const max_cells = 8

const max_rounds = 5

// Returns the mark at a seed, if it's red enough, round enough and at most `size` across.
pub fn mark_at(gauge: Gauge, seed: Seed, size: u8) -> Mark? {
  start = try reddest_in(gauge, seed)
  side = min(max_cells * seed.side, 2 * Int(size))
  var level = (seed.flush + seed.around) / 2.0
  for round in 1..=max_rounds {
    core = try Shape.flooded(gauge.view, start, side, point => gauge.is_redder(point, level))
    mark = try measure(gauge, core, level)
    is_settled = mark.half_depth().is_near(level, 0.02 * mark.depth())
    if is_settled or round == max_rounds {
      return if is_spot(gauge, mark, level, seed, size) { mark } else { none }
    }

    level = mark.half_depth()
  }

  none
}

fn reddest_in(gauge: Gauge, seed: Seed) -> Point? {
  var points = List<Point>()
  step = seed.side.ceil_div(4)
  for y in seed.y..seed.y + seed.side by step {
    for x in seed.x..seed.x + seed.side by step { points.push(Point { x, y }) }
  }

  points.max_by(point => gauge.at(point) else -F32.infinity())
}

// Measures a mark whose core was outlined at this level.
fn measure(gauge: Gauge, take core: Shape, level: F32) -> Mark? {
  points = core.points()
  inside = ranks.some_of(points).filter_map(point => gauge.at(point))
  (middle, reddest) = (try ranks.median(inside), try inside.max())
  radius = (F32(points.size) / 3.0).sqrt()
  (tail, skin) = try follow_tail(gauge, core, radius, level, middle)

  // A cone's tip is 1.55 times as deep as its core's median. More than that is a speck on the mark.
  Mark { core, tail, peak: min(reddest, skin + 1.55 * (middle - skin)), skin }
}

// The edge ends where the flush falls by less than this part of the depth, just ahead.
const level_enough: F32 = 0.02

// Returns how many rings the flush goes on falling for, and the flush of the skin beyond them.
fn follow_tail(gauge: Gauge, core: Shape, radius: F32, level: F32, middle: F32) -> (Size, F32)? {
  ahead = (radius / 3.0).to_int_clamped(2, 255)
  longest = (1.8 * radius).to_int_clamped(0, 1024) + 2
  var rings = Rings.around(core), skins = List<List<F32>>(), medians = List<F32?>()
  for tail in 0..=longest {
    while skins.size <= tail + ahead {
      skins.push(skin_in(gauge, rings.next(gauge.view), level))
      medians.push(ranks.median(try skins.last()))
    }

    here = medians[tail] else continue
    later = medians[tail + 1..].filter_map(median => median)
    fall = later.sum(median => here - median) / F32(max(later.size, 1))
    if fall <= level_enough * (middle - here) or tail == longest {
      // The redder side counts, since a spot may lie on the edge of a blotch.
      return (tail, try ranks.quantile(skins[tail..].flat_map(skin => skin), 0.75))
    }
  }

  none
}

// Returns the flushes of some of a ring's skin, apart from other marks. If there's little of that,
// the ring is still too red to be skin, or is past its edge, and this returns nothing.
fn skin_in(gauge: Gauge, ring: [Point], level: F32) -> List<F32> {
  points = ranks.some_of(ring)
  flushes = points.filter_map(point => {
    pixel = try gauge.view.at(point.x, point.y)
    if pixel.weight == 0 or gauge.is_redder(point, level) { none } else { gauge.of_rgb(pixel.rgb) }
  })

  if 4 * flushes.size < points.size { [] } else { flushes }
}

fn is_spot(gauge: Gauge, mark: Mark, level: F32, seed: Seed, size: u8) -> Bool {
  bounds = mark.core.bounds()
  red = mark.core.points().filter(point => gauge.is_redder(point, level))
  Proportions { length, width, solidity } = Proportions.of(red)

  // A mark that's narrower than its seed's cell is left to a finer seed.
  flush.contrast(mark.peak, mark.skin) >= min_contrast
    and width >= max(min_width, F32(seed.side))
    and max(bounds.width, bounds.height) <= size
    and length <= F32(size) + 0.5
    and length <= max_elongation * width
    and solidity >= min_solidity
}
