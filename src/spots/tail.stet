// Follows the flush outward from a mark's core, a ring at a time, until its soft edge ends.

import ../ranks
import ./flush { Gauge, min_spot_contrast }
import ./shape { Point, Rings, Shape }

// How many rings the flush goes on falling for, and the flush of the skin beyond them.
pub data Tail { length: Size, skin: F32 }

// Past its edge, only this many rings are sure to be the skin that a spot lies on.
pub const room = 3

// A cone's tail is as long as its core's radius. One is cut off at this many radiuses and this many
// rings more. Both were found by trial.
const max_radiuses: F32 = 1.8
const spare_rings = 2

// A larger mark has a gentler slope, so it's judged over one ring for each this many pixels of its
// radius. Found by trial.
const radius_per_ring_ahead: F32 = 3.0

// The edge ends where the flush falls by less than this part of the depth. Found by trial.
const level_enough: F32 = 0.02

// Nearly all grain is within this many standard deviations, so a pixel that's farther from its
// ring's median is something else.
const stray_deviations: F32 = 2.5

// The fall that led to a ring is measured over this many. Found by trial.
const rings_behind = 2

// The core was outlined at the flush `level`, and its median flush is `middle`. Returns none if
// there's no skin around it.
pub fn Tail.of(gauge: Gauge, core: Shape, radius: F32, level: F32, middle: F32) -> Tail? {
  ahead = (radius / radius_per_ring_ahead).to_int_clamped(room - 1, 255)
  longest = (max_radiuses * radius).to_int_clamped(0, 1024) + spare_rings
  rounding = try gauge.rounding_at(core.middle())
  var rings = Rings.around(core), skins = List<List<F32>>(), flushes = List<F32?>()
  for length in 0..=longest {
    while skins.size < length + 2 * ahead {
      skin = skin_in(gauge, rings.next(gauge.view), level)
      flushes.push(ranks.mean_near_median(skin, stray_deviations * gauge.grain_flush + rounding))
      skins.push(skin)
    }

    here = flushes[length] else continue
    onward = flushes[length..]
    ring = Ring {
      flush: here,
      grain_flush: gauge.grain_flush * (gauge.noise.clump / F32(skins[length].size)).sqrt(),
      onward,
      ahead: u8(ahead),
      last_fall: ((flushes.get(length - rings_behind) else level) else level) - here,
      next_fall: max(fall(onward[..1], onward[1..room]), 0.0),
      least_fall: level_enough * (middle - here),
    }

    if length == longest or not ring.is_falling() or ring.is_at_foot(gauge, rounding) {
      return Tail { length, skin: try skin_beyond(gauge, skins[length..length + room]) }
    }
  }

  none
}

// A ring at which the tail may end.
data Ring {
  // The mean flush of its skin, and the standard deviation that the grain gives that.
  flush: F32,
  grain_flush: F32,
  // The same mean for this ring and those beyond it, in two bands of `ahead` rings.
  onward: [F32?],
  ahead: u8,
  // How far the flush has just fallen, and how far it falls within the room ahead.
  last_fall: F32,
  next_fall: F32,
  // Any less than this is level.
  least_fall: F32,
} where ahead >= room - 1 and onward.size >= 2 * Int(ahead)

// A fall has to beat this many standard deviations of grain from one ring, or this many from one
// band to the next. Both were found by trial.
const ring_deviations: F32 = 2.0
const band_deviations: F32 = 2.5

// Whether the flush goes on falling, by more than grain explains.
fn Ring.is_falling(self) -> Bool {
  doubt = ring_deviations * @grain_flush
  from_ring = max(@next_fall - @grain_flush, fall(@onward[..1], @onward[1..=@ahead]))
  if from_ring > @least_fall + doubt { return true }

  // Grain hides a gentle slope from one ring, but not from several.
  band_doubt = band_deviations * @grain_flush / F32(@ahead).sqrt()
  doubt > @least_fall and fall(@onward[..@ahead], @onward[@ahead..]) > @least_fall + band_doubt
}

// A ring's mean is level if it changes by under this part of what rounding does to one pixel. Found
// by trial.
const level_rounding: F32 = 0.3

// A fall is steep if it's this many times the change that follows it. Found by trial.
const steep_ratio: F32 = 4.0

// Whether a steep fall has stopped at the usual skin. What falls farther on is then something else,
// such as cloth.
fn Ring.is_at_foot(self, gauge: Gauge, rounding: F32) -> Bool {
  step = fall(@onward[..1], @onward[1..2]).abs()
  change = max(step, @next_fall) + ring_deviations * @grain_flush
  is_level = change < max(@least_fall, level_rounding * rounding)

  // Either end of the fall may be off by its rounding.
  was_steep = @last_fall > steep_ratio * change + 2.0 * rounding + gauge.grain_flush
  is_usual_skin = flush.contrast(@flush, gauge.usual) < min_spot_contrast / 2.0
  is_level and was_steep and is_usual_skin
}

// The middle of the redder half.
const redder_side: F32 = 0.75

// The flush of the skin in some rings. The redder side counts, since a spot may lie on the edge of
// a blotch.
fn skin_beyond(gauge: Gauge, rings: [List<F32>]) -> F32? {
  flushes = rings.flat_map(ring => ring)
  usual = try ranks.mean_near_median(flushes, stray_deviations * gauge.grain_flush)
  max(usual, (try ranks.quantile(flushes, redder_side)) - gauge.grain_flush)
}

// How much the mean flush falls from some rings to others, or 0 if either have no skin.
fn fall(inner: [F32?], outer: [F32?]) -> F32 {
  from = ranks.mean(inner.filter_map(flush => flush)) else return 0.0
  from - (ranks.mean(outer.filter_map(flush => flush)) else from)
}

// A ring has skin if at least one pixel in this many is. Found by trial.
const pixels_per_skin = 4

// Returns the flushes of some of a ring's skin, apart from other marks. If there's little of that,
// the ring is still too red to be skin, or is past its edge, and this returns nothing.
fn skin_in(gauge: Gauge, ring: [Point], level: F32) -> List<F32> {
  points = ranks.some_of(ring)
  flushes = points.filter_map(point => {
    pixel = try gauge.view.at(point.x, point.y)
    if pixel.weight == 0 or gauge.is_redder(point, level) { none } else { gauge.of_rgb(pixel.rgb) }
  })

  if pixels_per_skin * flushes.size < points.size { [] } else { flushes }
}
