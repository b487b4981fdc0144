// Tells which mark a dab of the mask is on, where soft edges run together. A dab has to keep its
// own spot whole, and no other.
//
// While a mark is judged, a dab on the next one is overlooked. Once the spots are known, `spare`
// keeps them off a dabbed mark, since a spot's own pixels reach onto the next one. A pixel belongs
// to whichever mark it leads up to, from redder to redder.

import parallel
import ../view { View }
import ./flush { Gauge }
import ./outline { Mark }
import ./palette { Palette }
import ./rash
import ./shape { Point, Rings, Shape }
import ./spot { Spot, SpotSize }

// Returns some pixels around a mark, apart from the dabs that are on the next marks.
pub fn without_next_marks(
  view: View,
  mark: Mark,
  palette: Palette,
  take points: List<Point>,
) -> List<Point> {
  points.retain(point => not is_on_next_mark(view, mark, palette, point))
  points
}

// A tint leads up to another mark if it rises again by this many times the skin's tolerance. Found
// by trial.
const next_mark_tolerances: F32 = 2.0

// Whether a pixel is a dab, and the tint deepens again on the way to it from a mark's core. What's
// past the picture's edge is hidden as well, and counts the same.
pub fn is_on_next_mark(view: View, mark: Mark, palette: Palette, point: Point) -> Bool {
  is_hidden = view.is_protected(point.x, point.y) or not view.layout.has(point.x, point.y)
  if not is_hidden { return false }

  var least = F32.infinity()
  for step in mark.core.middle().line_to(point) {
    if mark.core.has(step) { continue }
    depth = palette.depth(view, step) else return false
    if depth > max(least, 0.0) + next_mark_tolerances * palette.tolerance { return true }
    least = min(least, depth)
  }

  false
}

// Takes from each spot the pixels that belong to a mark that stays, and returns the cores of those
// marks. A spot that runs into a dabbed mark is one of them, since any line between the two would
// cut that. `usual` is the flush of most of the skin, and `is_found` tells the cores of the spots.
pub fn spare(
  view: View,
  usual: F32,
  size: SpotSize,
  edit spots: [Spot],
  is_found: fn(Point) -> Bool,
) -> Set<Point> {
  proved require every spot in spots { view.layout.contains(spot.box) }
  claim every i in 0..spots.size { spots[i].box == (old spots)[i].box }

  vicinity = Vicinity.of(view, size)
  slopes = parallel.map(spots, spot => {
    if not vicinity.has(spot.mark.core.middle()) { return Slopes {} }
    Slopes.of(outline.gauge_at(view, usual, spot.seed), spot, size, is_found)
  })

  var staying = Set<Point>()
  for at, spot in spots {
    for Hill { core, is_dabbed } in slopes[at].hills {
      staying.extend(core.points())
      if is_dabbed and rash.runs_into(view, spot, core) { staying.extend(spot.mark.core.points()) }
    }
  }

  for at, edit spot in spots {
    climbs = slopes[at].climbs
    if not climbs.any(climb => staying.has(climb.top)) { continue }
    for Climb { from, top } in climbs {
      if not is_nearest(view, staying, top, size, is_found) { continue }
      if edit spot.own.get(from) is some(is_own) { is_own = false }
    }
  }

  staying
}

// Whether a mark that stays is nearer to a top than any spot that's healed. A climb may stop short
// of both, in grain or where two soft edges add up to a level stretch.
fn is_nearest(
  view: View,
  staying: Set<Point>,
  top: Point,
  size: SpotSize,
  is_found: fn(Point) -> Bool,
) -> Bool {
  var rings = Rings.around(Shape.of(top)), ring: List<Point> = [top]
  for _ in 0..size {
    if ring.any(point => staying.has(point)) { return true }
    if ring.any(is_found) { break }
    ring = rings.next(view)
  }

  false
}

// The tiles of a picture that have a protected pixel. Most spots are far from any, and need no
// climbs.
type Vicinity { side: Int where it > 0, tiles: Set<(Int, Int)> }

fn Vicinity.of(view: View, size: SpotSize) -> Vicinity {
  // A dab has a say across its own spot, the next, and half of a third.
  side = max(5 * Int(size), 64)
  var tiles = Set<(Int, Int)>()
  for y in 0..view.layout.height {
    row = view.protection.chunk(y, view.layout.width)
    for x in 0..row.size by side {
      if row[x..min(x + side, row.size)].any(byte => byte != 0) { tiles.add((x / side, y / side)) }
    }
  }

  Vicinity { side, tiles }
}

fn Vicinity.has(self, point: Point) -> Bool {
  any down in -1..=1 {
    any right in -1..=1 {
      @tiles.has((point.x / @side + right, point.y / @side + down))
    }
  }
}

// The climbs from a spot's own pixels that don't end in its core, and the unlisted marks that some
// of them end on.
data Slopes { climbs: List<Climb> = [], hills: List<Hill> = [] }

// A place in a spot's box, and the reddest pixel that it leads up to.
data Climb { from: Size, top: Point }

fn Slopes.of(gauge: Gauge, spot: Spot, size: SpotSize, is_found: fn(Point) -> Bool) -> Slopes {
  proved require gauge.view.layout.contains(spot.box)

  Spot { box, own, mark, .. } = spot
  var climbs = List<Climb>(), hills = List<Hill>(), tried = Set<Point>()
  for from, is_own in own {
    if not is_own { continue }
    var top = Point { x: box.x + from % box.width, y: box.y + from / box.width }
    while not is_found(top) and step_up(gauge, top) is some(next) { top = next }
    if mark.core.has(top) { continue }
    climbs.push(Climb { from, top })
    if is_found(top) or not tried.add(top) or hills.any(hill => hill.core.has(top)) { continue }
    hills.push(Hill.at(gauge, spot, top, size, is_found) else continue)
  }

  Slopes { climbs, hills }
}

// Returns the neighbor that the flush rises to most steeply, if it rises to any.
fn step_up(gauge: Gauge, point: Point) -> Point? {
  here = try gauge.smooth_at(point)
  var best: Point? = none, steepest: F32 = 0.0
  for down in -1..=1 {
    for right in -1..=1 {
      next = Point.at(point.x + right, point.y + down) else continue
      rise = (gauge.smooth_at(next) else continue) - here
      slope = if right != 0 and down != 0 { 0.7 * rise } else { rise }
      if slope > steepest { (best, steepest) = (next, slope) }
    }
  }

  best
}

// A red mark beside a spot. Its core is what's above half way from the dip between them to its top.
data Hill { core: Shape, is_dabbed: Bool }

// A dab is looked for this many times as far from a hill as the spot is. Found by trial.
const dab_search_ratio = 3

// Returns none unless a top is parted from a spot's middle by more than grain, and is on a mark
// that's small enough for a spot, and near enough to the mask to have been left for that.
fn Hill.at(
  gauge: Gauge,
  spot: Spot,
  top: Point,
  size: SpotSize,
  is_found: fn(Point) -> Bool,
) -> Hill? {
  (view, way) = (gauge.view, top.line_to(spot.mark.core.middle()))
  flushes = way.map(point => gauge.smooth_at(point) else F32.infinity())
  (peak, dip) = (try flushes.first(), try flushes.min())

  // Flush is a share of red, so this turns it into levels of green.
  [red, _, _] = spot.palette.skin.at(top)
  if (peak - dip) * red <= spot.palette.tolerance { return none }

  // It may be as wide as the largest box.
  (half_way, widest) = ((dip + peak) / 2.0, 2 * Int(size))
  core = try Shape.flooded(view, top, widest, point => gauge.is_redder(point, half_way))
  if core.points().any(is_found) { return none }

  // A dab is on the hill if it's nearer to its middle than the dip is.
  middle = core.middle()
  to_dip = distance(middle, way[try flushes.find_where(flush => flush == dip)])
  to_dab = try distance_to_dab(view, middle, dab_search_ratio * way.size)
  Hill { core, is_dabbed: to_dab < to_dip }
}

// Returns none if no protected pixel is within this many rings of a point.
fn distance_to_dab(view: View, from: Point, ring_count: Int) -> F32? {
  near = Shape.of(from).with_rings(view, ring_count).points()
  near.filter(point => view.is_protected(point.x, point.y)).map(dab => distance(from, dab)).min()
}

fn distance(from: Point, to: Point) -> F32 { F32(to.x - from.x).hypot(F32(to.y - from.y)) }
