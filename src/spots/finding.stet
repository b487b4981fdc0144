// Finds the small red spots: seeds.stet proposes places, and outline.stet and surroundings.stet
// decide on each. rash.stet then joins those that run together, and dabs.stet keeps them off a
// spot that's dabbed.

import parallel
import ../picture { Layout, Patch }
import ../survey
import ../view { View }
import ./dabs
import ./edge
import ./noise { NoiseMap }
import ./outline { Mark }
import ./palette { Palette }
import ./rash
import ./seeds { Cells }
import ./shape { Point, Shape }
import ./surroundings { Extent }

pub type SpotSize = u8 where it <= 200

pub data Spot {
  box: Patch,
  // Whether each pixel of the box is its own, row by row.
  own: List<Bool>,
  seed: seeds.Seed,
  mark: Mark,
  // The mark's core with its soft edge, or all of the tight rash that it's in.
  body: Frozen<Shape>,
  palette: Palette,
} where own.size == i128(box.width) * box.height

// Returns a skin map in which each spot's own pixels have this weight.
pub fn reweighed(view: View, spots: [Spot], weight: u8) -> List<u8> {
  proved require every spot in spots { view.layout.contains(spot.box) }
  claim result.size == view.weights.size
  claim every i in 0..result.size { may_weigh(view, spots, weight, i, result[i]) }

  var weights = copy view.weights
  for spot in spots {
    Patch { x: left, y: top, width, height } = spot.box
    for y in 0..height {
      start = (top + y) * view.layout.width + left
      for x, is_own in spot.own.chunk(y, width) {
        if is_own and view.protection[start + x] == 0 { weights[start + x] = weight }
      }
    }
  }

  weights
}

// Whether pixel i keeps its weight, or is unprotected and in a box, and gets the new one.
pub spec fn may_weigh(view: View, spots: [Spot], weight: u8, i: Int, to: u8) -> Bool {
  to == view.weights[i]
    or (to == weight
      and view.protection[i] == 0
      and any spot in spots { view.layout.has_pixel(spot.box, i) })
}

// The last of the first `count` spots whose own pixels have byte i.
pub spec fn last_owner(spots: [Spot], layout: Layout, count: Int, i: Int) -> Int? {
  claim if result is some(k) {
    0 <= k < min(count, spots.size)
      and layout.place_in(spots[k].box, i) is some(at)
      and spots[k].own.get(at) == true
  }

  if not 0 < count <= spots.size { return none }
  Spot { box, own, .. } = spots[count - 1]
  if layout.place_in(box, i) is some(at) and own.get(at) == true { return count - 1 }
  last_owner(spots, layout, count - 1, i)
}

// Whether a box is inside the picture, and at most twice the spot size each way.
pub spec fn is_box(layout: Layout, size: Int, box: Patch) -> Bool {
  layout.contains(box) and box.width <= 2 * size and box.height <= 2 * size
}

pub spec fn comes_first(one: Patch, other: Patch) -> Bool {
  one.y < other.y or (one.y == other.y and one.x <= other.x)
}

// Returns the spots, in order of their boxes' tops and then their lefts.
pub fn spots(view: View, size: SpotSize) -> List<Spot> {
  claim every spot in result { is_box(view.layout, size, spot.box) }
  claim if size == 0 { result.is_empty() }
  claim every i in 1..result.size { comes_first(result[i - 1].box, result[i].box) }

  if size == 0 { return [] }
  usual_redness = survey.usual_redness(view.pixels, view.layout, view.weights) else return []
  usual = 1.0 - (-usual_redness).exp()
  noises = NoiseMap.of(view)

  // A spot is outlined from cells that are at most half its width.
  var cells = Cells.finest(view), scales = List<List<seeds.Seed>>()
  loop {
    scales.push(cells.seeds(view, usual, noises))
    if 4 * cells.side > size { break }
    cells = cells.halved()
  }

  // A spot may have several seeds, and smaller marks inside it. The largest comes first, and stands
  // for them all.
  var found = List<Spot>(), cores = List.filled(view.weights.size, false)
  for scale in reverse scales {
    fresh = scale.filter(seed => not is_in(cores, view.layout, seed.middle))
    for candidate in parallel.map(fresh, seed => spot_at(view, usual, seed, size)) {
      spot = candidate else continue
      core = spot.mark.core.points()
      if core.any(point => is_in(cores, view.layout, point)) { continue }
      for Point { x, y } in core {
        if view.layout.has(x, y) { cores[y * view.layout.width + x] = true }
      }

      found.push(spot)
    }
  }

  var listed = found.sorted_by(spot => (spot.box.y, spot.box.x))
  rash.join(view, usual, edit listed)
  staying = dabs.spare(view, usual, size, edit listed, point => is_in(cores, view.layout, point))
  listed.retain(spot => not staying.has(spot.mark.core.middle()))
  listed
}

fn is_in(map: [Bool], layout: Layout, point: Point) -> Bool {
  require map.size == layout.width * layout.height

  layout.has(point.x, point.y) and map[point.y * layout.width + point.x]
}

fn spot_at(view: View, usual: F32, seed: seeds.Seed, size: SpotSize) -> Spot? {
  require size > 0
  claim if result is some(spot) { is_box(view.layout, size, spot.box) }

  gauge = outline.gauge_at(view, usual, seed)
  mark = try outline.mark_at(gauge, seed, size)
  Extent { body, own: points, palette } = try surroundings.extent_of(gauge, mark, size)
  box = box_around(view.layout, mark.core.bounds(), edge.reach(mark), size)
  var own = List.filled(box.width * box.height, false)
  for Point { x, y } in points {
    if box.has(x, y) { own[(y - box.y) * box.width + x - box.x] = true }
  }

  Spot { box, own, seed, mark, body: Frozen.of(body), palette }
}

// Widens a core by `reach` on each side, as far as the picture and twice the spot size allow.
fn box_around(layout: Layout, core: Patch, reach: Int, size: SpotSize) -> Patch {
  require layout.width >= 1, layout.height >= 1, shape.is_modest(core), reach >= 0, size > 0
  claim is_box(layout, size, result)

  (x, width) = widened(core.x, core.width, reach, 2 * Int(size), layout.width)
  (y, height) = widened(core.y, core.height, reach, 2 * Int(size), layout.height)
  Patch { x, y, width, height }
}

// Returns a start and a length, which is at most `longest` and lies before `end`.
inline fn widened(start: Int, length: Int, reach: Int, longest: Int, end: Int) -> (Int, Int) {
  margin = min(reach, (longest - length) / 2)
  from = (start - margin).clamp(0, end - 1)
  (from, (start + length + margin - from).clamp(1, min(longest, end - from)))
}
