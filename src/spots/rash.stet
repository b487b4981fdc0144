// Makes a tight rash heal as one spot does, from the skin around all of it.
//
// Where soft edges run together, what's right around a spot is tinted by its neighbors. Read as
// skin, it would leave a stain. Spots with clear skin between them stay as they were found.

import parallel
import ../picture { Patch }
import ../ranks
import ../view { View }
import ./edge { is_on_another }
import ./flush { Gauge }
import ./outline
import ./palette { Palette }
import ./shape { Point, Shape }
import ./spot { Spot }
import ./tail { room }

// It takes this many spots to hem some skin in.
const min_spots = 3

// One spot in this many may have misread its skin altogether.
const spots_per_misfit = 8

// A spot's skin is stained if it has this many levels less green than the rash's, for its red.
const stain_levels: F32 = 4.0

// Gives the spots of each tight rash its body and its skin, and the tinted pixels between them.
// They have to be in order of their boxes' tops. `usual` is the flush of most of the skin.
pub fn join(view: View, usual: F32, edit spots: [Spot]) {
  proved require every spot in spots { view.layout.contains(spot.box) }
  claim every i in 0..spots.size { spots[i].box == (old spots)[i].box }

  neighbors = neighbors_of(view, spots)
  is_tight = List.filled_by(spots.size, at => {
    neighbors[at].any(other => runs_into(view, spots[at], spots[other].mark.core))
  })

  for members in groups(neighbors) {
    invariant every i in 0..spots.size { spots[i].box == (old spots)[i].box }

    if members.count(at => is_tight[at]) < min_spots { continue }
    parts = as_rash(view, usual, members.map(at => spots[at])) else continue
    for k, at in members {
      if parts[k] is some(part) { spots[at] = part }
    }
  }
}

// Returns the positions of the spots that each one's soft edge may reach.
fn neighbors_of(view: View, spots: [Spot]) -> List<List<Size>> {
  claim result.size == spots.size and are_positions(result, spots.size)

  // A spot's body stops short where its skin was misread, so this doesn't go by that.
  reaches = spots.map(spot => spot.mark.core.with_rings(view, edge.reach(spot.mark) + 1))
  var neighbors = List.filled(spots.size, List<Size>())
  for at, Spot { box, .. } in spots {
    for later in at + 1..spots.size {
      other = spots[later].box
      if other.y > i128(box.y) + box.height + 1 { break }
      if are_near(box, other, 2) and reaches[at].overlaps(reaches[later]) {
        neighbors[at].push(later)
        neighbors[later].push(at)
      }
    }
  }

  neighbors
}

spec fn are_positions(lists: [List<Size>], count: Int) -> Bool {
  every list in lists {
    every at in list { at < count }
  }
}

// Whether two areas would overlap if one went this many pixels farther each way.
inline fn are_near(one: Patch, other: Patch, reach: u8) -> Bool {
  -i128(other.width) - reach < i128(other.x) - one.x < i128(one.width) + reach
    and -i128(other.height) - reach < i128(other.y) - one.y < i128(one.height) + reach
}

// Returns each set of spots that are linked by their neighbors.
fn groups(neighbors: [List<Size>]) -> List<List<Size>> {
  proved require are_positions(neighbors, neighbors.size)
  claim are_positions(result, neighbors.size)

  var is_taken = List.filled(neighbors.size, false), found = List<List<Size>>()
  for first in 0..neighbors.size {
    var members = List<Size>(), waiting: List<Size> = [first]
    while waiting.pop() is some(at) {
      if is_taken[at] { continue }
      is_taken[at] = true
      members.push(at)
      waiting.extend(neighbors[at])
    }

    if not members.is_empty() { found.push(members) }
  }

  found
}

// Whether there's no clear skin on the way from a spot's middle to that of another core.
pub fn runs_into(view: View, spot: Spot, other: Shape) -> Bool {
  least_depth(view, spot.palette, spot.mark.core.middle(), other.middle())
    > spot.palette.tolerance / 2.0
}

// The least tint on the way from one point to another, in levels. What's protected has none.
fn least_depth(view: View, palette: Palette, from: Point, to: Point) -> F32 {
  from.line_to(to).map(point => palette.depth(view, point) else 0.0).min() else 0.0
}

// Returns each spot as a part of the rash, or none if they're better healed alone.
fn as_rash(view: View, usual: F32, spots: [Spot]) -> List<Spot?>? {
  proved require every spot in spots { view.layout.contains(spot.box) }
  claim if result is some(parts) {
    parts.size == spots.size and every k in 0..parts.size {
      if parts[k] is some(part) { part.box == spots[k].box }
    }
  }

  body = Frozen.of(try Shape.around(spots.map(spot => spot.body)))
  collar = collar_of(view, spots, body)
  parts = parallel.map(spots, spot => {
    as_part(outline.gauge_at(view, usual, spot.seed), spot, body, collar)
  })

  // If many don't fit, the light bends across the rash, and its collar says little of its middle.
  if parts.count(part => part is none) > parts.size / spots_per_misfit { return none }

  // An uneven collar, as on the flank of a blotch, is only better than a stain.
  evenest = try spots.map(spot => spot.palette.tolerance).min()
  is_better = any k in 0..parts.size {
    parts[k] is some(part)
      and (part.palette.tolerance <= 1.5 * evenest or is_stained(spots[k], part.palette))
  }

  if is_better { parts } else { none }
}

// Returns some of the last ring of room around a rash. A pixel only counts if a spot beside it
// takes it for skin, so a crease or a shadow has no say.
fn collar_of(view: View, spots: [Spot], body: Shape) -> List<Point> {
  ring = body.with_rings(view, room).without(body.with_rings(view, room - 1))
  ranks.some_of(ring).filter(point => {
    pixel = Patch { x: point.x, y: point.y, width: 1, height: 1 }
    spots.any(spot => are_near(spot.box, pixel, room) and spot.palette.is_clear(view, point))
  })
}

// Whether the skin that was read for a spot alone is redder than the rash's.
fn is_stained(alone: Spot, rash: Palette) -> Bool {
  middle = alone.mark.core.middle()
  ([own_red, own_green, _], [red, green, _]) = (alone.palette.skin.at(middle), rash.skin.at(middle))
  green - own_green * red / own_red > stain_levels
}

// Returns none unless the skin that was read for the spot alone is the collar's, or that with a
// tint.
fn as_part(gauge: Gauge, spot: Spot, body: Frozen<Shape>, collar: [Point]) -> Spot? {
  proved require gauge.view.layout.contains(spot.box)
  claim if result is some(part) { part.box == spot.box }

  Spot { box, mark, .. } = spot
  (view, middle) = (gauge.view, mark.core.middle())
  palette = try Palette.of(gauge, mark, collar)
  if not palette.could_tint_to(spot.palette, middle) { return none }

  near = spot.body.with_rings(view, room - 1)
  var own = copy spot.own
  for at, edit is_own in own {
    if is_own { continue }
    point = Point { x: box.x + at % box.width, y: box.y + at / box.width }

    // Grain can hide the last of an edge.
    is_own = if palette.is_clear(view, point) {
      not palette.is_smooth() and near.has(point)
    } else {
      not is_on_another(gauge, mark, point) and is_edge(view, palette, middle, body, point)
    }
  }

  Spot { ..spot, own, body, palette }
}

// Whether a pixel's tint leads all the way back to a spot's middle. Outside the rash, a tint that
// deepens again belongs to something else.
fn is_edge(view: View, palette: Palette, middle: Point, rash: Shape, point: Point) -> Bool {
  if not palette.is_tinted(view, point) or palette.kind(view, point) is not :plain { return false }
  (least, slack) = (least_depth(view, palette, middle, point), palette.tolerance / 2.0)
  least > slack
    and (rash.has(point) or (palette.depth(view, point) is some(depth) and depth <= least + slack))
}
