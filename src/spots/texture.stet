// Borrows grain for a healed spot from the skin around it. The spot's own grain can't be told from
// its edge and its bumps.

import ../view { View }
import ./backdrop { Levels }
import ./noise
import ./ranks
import ./shape { Point, Shape }
import ./surroundings { is_skin }

// Grain is borrowed in squares of this side, which keeps its clumps, and is too small to copy a
// mark.
const tile_side = 8

// A speck is a lash, a pore or an edge if it's this many times the median, and half a level more.
const oddness: F32 = 4.0

// A pixel goes without grain after this many places have had none to lend.
const max_tries = 32

pub type Texture { places: List<Point>, most: F32 }

// `view` has no spot counted as skin.
pub fn Texture.around(view: View, body: Shape) -> Texture {
  places = backdrop
    .sides_of(view, body, 2 * tile_side, point => is_skin(view, point))
    .flat_map(side => side)
    .filter(point => speck(view, point.x, point.y) is not none)
  specks = ranks.some_of(places).filter_map(point => speck(view, point.x, point.y))
  Texture { places, most: oddness * (ranks.median(specks.map(noise.largest)) else 0.0) + 0.5 }
}

inline fn speck(view: View, x: Int, y: Int) -> Levels? {
  noise.speck(view, x, y, pixel => pixel.weight != 0)
}

pub fn Texture.at(self, view: View, point: Point) -> Levels {
  if @places.is_empty() { return [0.0; 3] }
  var choice = u64(point.x / tile_side) *% 0x9e3779b97f4a7c15 +% u64(point.y / tile_side)
  for _ in 0..max_tries {
    choice = (choice ^ (choice >> 29)) *% 0xbf58476d1ce4e5b9 +% 1
    place = @places[Int(choice >> 32) % @places.size]
    x = place.x + point.x % tile_side - tile_side / 2
    y = place.y + point.y % tile_side - tile_side / 2
    if speck(view, x, y) is some(levels) and noise.largest(levels) <= @most { return levels }
  }

  [0.0; 3]
}
