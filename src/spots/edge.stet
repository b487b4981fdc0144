// Follows a mark's soft edge out to the skin that it lies on, and no farther.
//
// Where the edge ends is told by that skin's color, which is read where the edge ends. So each is
// worked out from the other in turn.

import ../ranks
import ./flush { Gauge }
import ./outline { Mark }
import ./palette { Palette, odd_deviations, rounding }
import ./shape { Point, Rings, Shape }
import ./tail { room }

pub data Edge {
  palette: Palette,
  // The core, and as much of the edge as shows in single pixels.
  seen: Shape,
  // That with the last of the edge, which only shows in whole rings.
  body: Shape,
}

// How many rings around its core a spot may tint. Its edge is longer on some sides than on others.
pub inline fn reach(mark: Mark) -> Int { mark.tail + 1 + mark.tail.ceil_div(2) }

// Whether a pixel outside a mark's core is too red to be its edge, even with grain.
pub inline fn is_on_another(gauge: Gauge, mark: Mark, point: Point) -> Bool {
  gauge.is_redder(point, mark.level + odd_deviations * gauge.smooth_grain_flush())
}

const max_rounds = 3

// Returns none if no skin surrounds the mark.
pub fn Edge.of(gauge: Gauge, mark: Mark) -> Edge? {
  view = gauge.view
  widest = mark.core.with_rings(view, reach(mark))
  var seen = mark.core.with_rings(view, mark.tail / 2)
  var body = copy seen, palette = try first_palette(gauge, mark, widest)
  for round in 1..=max_rounds {
    seen = try seen.spread(view, Int.max_value(), point => {
      widest.has(point)
        and palette.is_tinted(view, point)
        and not is_on_another(gauge, mark, point)
        and ahead(gauge, mark, palette, point) is :ends | :meets(_)
    })

    body = seen.with_rings(view, hidden_rings(gauge, mark, palette, seen))
    if round == max_rounds { break }
    next = closer_palette(gauge, mark, palette, body) else break
    is_settled = are_alike(palette, next, mark.core.middle())
    palette = next
    if is_settled { break }
  }

  Edge { palette, seen, body }
}

// This many pixels average grain out well enough to judge others by.
const ample_collar = 48

// Returns the skin in the first rings around a shape.
fn collar(gauge: Gauge, mark: Mark, body: Shape, ring_count: Int) -> List<Point> {
  var rings = Rings.around(body), points = List<Point>()
  for _ in 0..ring_count {
    if points.size < ample_collar { points.append(rings.next(gauge.view)) }
  }

  ranks.some_of(points).filter(point => {
    gauge.view.is_skin(point.x, point.y) and not is_on_another(gauge, mark, point)
  })
}

// Measures the skin where the edge ends on most sides. `widest` has all that the mark may tint.
fn first_palette(gauge: Gauge, mark: Mark, widest: Shape) -> Palette? {
  points = collar(gauge, mark, mark.core.with_rings(gauge.view, mark.tail), 1)
  palette = try Palette.of(gauge, mark, points)
  if palette.is_smooth() { return palette }

  // In a rash whose edges run together, that's tinted too, and the skin only shows in the gaps.
  outer = ranks.some_of(widest.with_rings(gauge.view, room).without(widest))
  if not outer.any(point => is_on_another(gauge, mark, point)) { return palette }

  near = widest.grown(gauge.view)
    .without(mark.core)
    .filter(point => gauge.view.is_skin(point.x, point.y))
  pale = try ranks.quantile(near.filter_map(point => gauge.smooth_at(point)), 0.125)
  gaps = ranks.some_of(near.filter(point => not gauge.is_redder(point, pale)))

  // Skin that's only paler on one side is the flank of a blotch.
  middle = mark.core.middle()
  (right, down) = (gaps.sum(it => F32(it.x - middle.x)), gaps.sum(it => F32(it.y - middle.y)))
  is_all_around = right.hypot(down) < F32(gaps.size) * F32(widest.bounds().width) / 5.0
  if is_all_around { Palette.of(gauge, mark, gaps) } else { palette }
}

// Measures the skin again, now that more is known of where it is. Returns none if the new collar is
// much less even, since it has then run into something.
fn closer_palette(gauge: Gauge, mark: Mark, last: Palette, body: Shape) -> Palette? {
  ring_count = (1.0 + gauge.noise.green / 2.0).to_int_clamped(1, room)

  // Whatever is redder than the last skin is the far end of a long edge, or the next spot's.
  palest = collar(gauge, mark, body, ring_count).filter(point => {
    [red, green, _] = last.skin.at(point)
    gauge.at(point) is some(own)
      and own <= flush.of(red, green - rounding - 2.5 * min(last.grain_levels, gauge.noise.green))
  })

  palette = try Palette.of(gauge, mark, palest)
  if palette.tolerance <= 1.5 * last.tolerance { palette } else { none }
}

// Whether the next palette would end the edge about where the last one did.
fn are_alike(last: Palette, next: Palette, middle: Point) -> Bool {
  next.tolerance > 0.75 * last.tolerance
    and next.skin.at(middle)[1].is_near(last.skin.at(middle)[1], 0.3 * last.tolerance)
}

// What becomes of a pixel's tint, straight away from the mark.
pub type Ahead =
  // It fades.
  | ends
  // It runs right into something else, at this pixel.
  | hits(Point)
  // It leads to another red mark, at this pixel.
  | meets(Point)
  // It goes on or deepens, so it belongs to a blotch, or to the soft edge of a shadow.
  | stays

// The next mark's core may be this many pixels past the farthest that this one could tint.
const spare_steps = 8

pub fn ahead(gauge: Gauge, mark: Mark, palette: Palette, point: Point) -> Ahead {
  view = gauge.view
  here = palette.depth(view, point) else return :ends
  middle = mark.core.middle()
  (right, down) = (F32(point.x - middle.x), F32(point.y - middle.y))
  stride = max(max(right.abs(), down.abs()), 1.0)
  for step in 1..=reach(mark) + spare_steps {
    share = F32(step) / stride
    next = Point.at(point.x + whole(right * share), point.y + whole(down * share)) else return :ends
    depth = palette.depth(view, next) else return :hits(next)
    if depth <= max(here - palette.tolerance, palette.tolerance) { return :ends }
    if step <= 2 and palette.kind(view, next) is not :plain { return :hits(next) }
    if is_on_another(gauge, mark, next) { return :meets(next) }
  }

  :stays
}

inline fn whole(pixels: F32) -> Int { pixels.round_half_even().to_int_clamped(-4096, 4096) }

// The tail falls by half of the full depth, and is steeper on some sides than on average. So a tint
// that's some part of the full depth takes this many times that part of the tail. Found by trial.
const tail_per_depth: F32 = 1.4

// A ring is compared with at least this many on each side of it. Found by trial.
const min_span = 2

// Returns how many more rings the edge takes than are seen. That's as many as its slope needs
// to cross the tolerance, and then as long as each ring as a whole is paler than the last.
fn hidden_rings(gauge: Gauge, mark: Mark, palette: Palette, seen: Shape) -> Size {
  share = min(tail_per_depth * palette.tolerance / palette.full_depth, 1.0)
  fewest = if palette.is_smooth() { 0 } else { min(mark.tail, 1) }
  least = (F32(mark.tail) * share).to_int_clamped(fewest, mark.tail)

  span = max(least / 2, min_span)
  var rings = Rings.around(seen), depths = List<F32>(), grain_levels: F32 = 0.0
  for count in least..=mark.tail {
    while depths.size <= count + span {
      points = ranks.some_of(rings.next(gauge.view))
      ring = points.filter_map(point => palette.depth(gauge.view, point))
      depths.push(ranks.mean_near_median(ring, palette.tolerance) else 0.0)
      grain_levels = palette.grain_levels * (gauge.noise.clump / F32(max(ring.size, 1))).sqrt()
    }

    here = depths[count]
    before = ranks.mean(depths[max(count - span, 0)..count]) else (here + palette.tolerance)
    after = ranks.mean(depths[count + 1..]) else here
    if ends_edge(before - here, here - after, grain_levels) { return count }
  }

  mark.tail + 1
}

// A fall of this many levels may be all rounding. Found by trial.
const no_fall: F32 = 0.3

// A fall is doubted by this many standard deviations of a ring's grain, and a steepening by this
// many. Both were found by trial.
const fall_deviations: F32 = 0.7
const steepening_deviations: F32 = 2.0

// Whether an edge ends at a ring, given how many levels the tint falls up to it and beyond it.
inline fn ends_edge(last_fall: F32, next_fall: F32, grain_levels: F32) -> Bool {
  is_level = next_fall <= no_fall + fall_deviations * grain_levels

  // An edge levels off. What falls faster than it did is the start of cloth or of lit skin.
  is_steeper = next_fall > last_fall + no_fall + steepening_deviations * grain_levels
  is_level or is_steeper
}
