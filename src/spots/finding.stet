// Finds the small red spots: seeds.stet proposes places, and outline.stet and surroundings.stet
// decide on each. rash.stet then joins those that run together, and dabs.stet keeps them off a
// spot that's dabbed.

import parallel
import ../picture { Layout, Patch }
import ../survey
import ../view { View }
import ./dabs
import ./edge
import ./noise { NoiseMap }
import ./outline
import ./rash
import ./seeds { Cells, Seed }
import ./shape { Point }
import ./spot { Spot, SpotSize }
import ./surroundings { Extent }

// Whether a box is inside the picture, and at most twice the spot size each way.
pub spec fn is_box(layout: Layout, size: Int, box: Patch) -> Bool {
  layout.contains(box) and box.width <= 2 * size and box.height <= 2 * size
}

pub spec fn comes_first(one: Patch, other: Patch) -> Bool {
  one.y < other.y or (one.y == other.y and one.x <= other.x)
}

// Returns the spots, in order of their boxes' tops and then their lefts.
pub fn spots(view: View, size: SpotSize) -> List<Spot> {
  claim every spot in result { is_box(view.layout, size, spot.box) }
  claim if size == 0 { result.is_empty() }
  claim every i in 1..result.size { comes_first(result[i - 1].box, result[i].box) }

  if size == 0 { return [] }
  usual_redness = survey.usual_redness(view) else return []
  usual = 1.0 - (-usual_redness).exp()
  noises = NoiseMap.of(view)

  // A spot is outlined from cells that are at most half its width.
  var cells = Cells.finest(view), scales = List<List<Seed>>()
  loop {
    scales.push(cells.seeds(view, usual, noises))
    if 4 * cells.side > size { break }
    cells = cells.halved()
  }

  // A spot may have several seeds, and smaller marks inside it. The largest comes first, and stands
  // for them all.
  var found = List<Spot>(), cores = List.filled(view.weights.size, false)
  for scale in reverse scales {
    fresh = scale.filter(seed => not is_in(cores, view.layout, seed.middle))
    for candidate in parallel.map(fresh, seed => spot_at(view, usual, seed, size)) {
      spot = candidate else continue
      core = spot.mark.core.points()
      if core.any(point => is_in(cores, view.layout, point)) { continue }
      for Point { x, y } in core {
        if view.layout.has(x, y) { cores[y * view.layout.width + x] = true }
      }

      found.push(spot)
    }
  }

  var listed = found.sorted_by(spot => (spot.box.y, spot.box.x))
  rash.join(view, usual, edit listed)
  staying = dabs.spare(view, usual, size, edit listed, point => is_in(cores, view.layout, point))
  listed.retain(spot => not staying.has(spot.mark.core.middle()))
  listed
}

fn is_in(map: [Bool], layout: Layout, point: Point) -> Bool {
  require map.size == layout.width * layout.height

  layout.has(point.x, point.y) and map[point.y * layout.width + point.x]
}

fn spot_at(view: View, usual: F32, seed: Seed, size: SpotSize) -> Spot? {
  require size > 0
  claim if result is some(spot) { is_box(view.layout, size, spot.box) }

  gauge = outline.gauge_at(view, usual, seed)
  mark = try outline.mark_at(gauge, seed, size)
  Extent { body, own: points, palette } = try surroundings.extent_of(gauge, mark, size)
  box = box_around(view.layout, mark.core.bounds(), edge.reach(mark), size)
  var own = List.filled(box.width * box.height, false)
  for Point { x, y } in points {
    if box.has(x, y) { own[(y - box.y) * box.width + x - box.x] = true }
  }

  Spot { box, own, seed, mark, body: Frozen.of(body), palette }
}

// Widens a core by `reach` on each side, as far as the picture and twice the spot size allow.
fn box_around(layout: Layout, core: Patch, reach: Int, size: SpotSize) -> Patch {
  require layout.width >= 1, layout.height >= 1, shape.is_modest(core), reach >= 0, size > 0
  claim is_box(layout, size, result)

  (x, width) = widened(core.x, core.width, reach, 2 * Int(size), layout.width)
  (y, height) = widened(core.y, core.height, reach, 2 * Int(size), layout.height)
  Patch { x, y, width, height }
}

// Returns a start and a length, which is at most `longest` and lies before `end`.
inline fn widened(start: Int, length: Int, reach: Int, longest: Int, end: Int) -> (Int, Int) {
  margin = min(reach, (longest - length) / 2)
  from = (start - margin).clamp(0, end - 1)
  (from, (start + length + margin - from).clamp(1, min(longest, end - from)))
}
