// Borrows grain for a healed spot from the skin around it. The spot's own grain can't be told from
// its edge and its bumps.

import ../view { View }
import ./backdrop { Levels }
import ./noise
import ./ranks
import ./shape { Point, Shape }

// Grain is borrowed in squares of this side, which keeps its clumps, and is too small to copy a
// mark.
const tile_side = 8

// A speck is a lash, a pore or an edge if it's this many times the median, and half a level more.
const oddness: F32 = 4.0

// A pixel goes without grain after this many places have had none to lend.
const max_tries = 32

// A large spot uses this many squares again and again.
const max_tiles = 64

type Tile = [Levels; tile_side * tile_side]

pub type Texture { tiles: List<Tile> }

// Returns grain for a spot of this many pixels. `view` has no spot counted as skin.
pub fn Texture.around(view: View, body: Shape, area: Size) -> Texture {
  places = backdrop
    .sides_of(view, body, 2 * tile_side, point => view.is_skin(point.x, point.y))
    .flat_map(side => side)
  specks = ranks.some_of(places).filter_map(point => speck(view, point.x, point.y))
  most = oddness * (ranks.median(specks.map(noise.largest)) else return Texture { tiles: [] }) + 0.5
  count = min(area / (tile_side * tile_side) + 2, max_tiles)
  Texture { tiles: List.filled_by(count, number => borrow_tile(view, places, most, number)) }
}

inline fn speck(view: View, x: Int, y: Int) -> Levels? {
  noise.speck(view, x, y, pixel => pixel.weight != 0)
}

// Takes a square from around one place, and fills its gaps from others.
fn borrow_tile(view: View, places: [Point], most: F32, number: Size) -> Tile {
  var tile: Tile = [[0.0; 3]; tile_side * tile_side]
  for at, edit levels in tile {
    for attempt in 0..max_tries {
      place = pick(places, number, attempt) else break
      x = place.x + at % tile_side - tile_side / 2
      y = place.y + at / tile_side - tile_side / 2
      if speck(view, x, y) is some(found) and noise.largest(found) <= most {
        levels = found
        break
      }
    }
  }

  tile
}

pub inline fn Texture.at(self, point: Point) -> Levels {
  tile = pick(@tiles, point.x / tile_side, point.y / tile_side) else return [0.0; 3]
  tile[point.y % tile_side * tile_side + point.x % tile_side]
}

// Picks an item by two numbers, with no pattern that would show.
inline fn pick<T: Plain>(items: [T], a: Size, b: Size) -> read T? {
  mixed = (u64(a) *% 0x9e3779b97f4a7c15) ^ (u64(b) *% 0xc2b2ae3d27d4eb4f)
  share = u32.wrap(((mixed ^ (mixed >> 32)) *% 0xbf58476d1ce4e5b9) >> 32)
  items.get(Int((i128(share) * items.size) >> 32))
}
