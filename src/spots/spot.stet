// A spot that's been found, and the skin maps that go by its pixels.

import ../picture { Layout, Patch }
import ../view { View }
import ./outline { Mark }
import ./palette { Palette }
import ./seeds { Seed }
import ./shape { Shape }

pub type SpotSize = u8 where it <= 200

pub data Spot {
  box: Patch,
  // Whether each pixel of the box is its own, row by row.
  own: List<Bool>,
  seed: Seed,
  mark: Mark,
  // The mark's core with its soft edge, or all of the tight rash that it's in.
  body: Frozen<Shape>,
  palette: Palette,
} where own.size == i128(box.width) * box.height

// Returns the map of what retouching may change. A spot is sure skin in it, however red it is.
pub fn skin_with_spots(view: View, spots: [Spot]) -> List<u8> {
  proved require every spot in spots { view.layout.contains(spot.box) }
  claim result.size == view.weights.size
  claim every i in 0..result.size { may_weigh(view, spots, 255, i, result[i]) }

  reweighed(view, spots, 255)
}

// Returns the map of what a spot may be healed from. No spot is skin in it, so that none takes its
// color from the next one.
pub fn skin_without_spots(view: View, spots: [Spot]) -> List<u8> {
  proved require every spot in spots { view.layout.contains(spot.box) }
  claim result.size == view.weights.size
  claim every i in 0..result.size { may_weigh(view, spots, 0, i, result[i]) }

  reweighed(view, spots, 0)
}

// Returns a skin map in which each spot's own pixels have this weight.
fn reweighed(view: View, spots: [Spot], weight: u8) -> List<u8> {
  proved require every spot in spots { view.layout.contains(spot.box) }
  claim result.size == view.weights.size
  claim every i in 0..result.size { may_weigh(view, spots, weight, i, result[i]) }

  var weights = copy view.weights
  for spot in spots {
    Patch { x: left, y: top, width, height } = spot.box
    for y in 0..height {
      start = (top + y) * view.layout.width + left
      for x, is_own in spot.own.chunk(y, width) {
        if is_own and view.protection[start + x] == 0 { weights[start + x] = weight }
      }
    }
  }

  weights
}

// Whether pixel i keeps its weight, or is unprotected and in a box, and gets the new one.
spec fn may_weigh(view: View, spots: [Spot], weight: u8, i: Int, to: u8) -> Bool {
  to == view.weights[i]
    or (to == weight
      and view.protection[i] == 0
      and any spot in spots { view.layout.has_pixel(spot.box, i) })
}

// The last of the first `count` spots whose own pixels have byte i.
pub spec fn last_owner(spots: [Spot], layout: Layout, count: Int, i: Int) -> Int? {
  claim if result is some(k) {
    0 <= k < min(count, spots.size)
      and layout.place_in(spots[k].box, i) is some(at)
      and spots[k].own.get(at) == true
  }

  if not 0 < count <= spots.size { return none }
  Spot { box, own, .. } = spots[count - 1]
  if layout.place_in(box, i) is some(at) and own.get(at) == true { return count - 1 }
  last_owner(spots, layout, count - 1, i)
}
