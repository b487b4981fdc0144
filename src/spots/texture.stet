// Borrows grain for a healed spot from the skin that it lies on. The spot's own grain can't be told
// from its edge and its bumps.

import ../grain { clump_size }
import ../ranks
import ../view { View }
import ./backdrop
import ./levels { Levels, largest }
import ./noise
import ./palette { Palette }
import ./shape { Point, Shape }

// Grain is borrowed in squares of this side, which keeps its clumps, and is too small to copy a
// mark.
const tile_side = 8

// A speck is a lash, a pore or an edge if it's this many times the median, and half a level more.
const oddness: F32 = 4.0

// A pixel goes without grain after this many places have had none to lend.
const max_tries = 32

// A large spot uses this many squares again and again.
const max_tiles = 64

type Tile = [Levels; tile_side * tile_side]

pub type Texture { tiles: List<Tile> }

// Returns grain for a spot of this many pixels. `view` has no spot counted as skin.
pub fn Texture.around(view: View, palette: Palette, body: Shape, area: Size) -> Texture {
  places = backdrop
    .sides_of(view, body, 2 * tile_side, point => palette.is_clear(view, point))
    .flat_map(side => side)
  few = ranks.some_of(places)
  var span: u8 = clump_size
  var specks = few.filter_map(point => speck(view, palette, point.x, point.y, span))

  // A strip of skin may be too narrow to show whole clumps.
  if 4 * specks.size < few.size {
    span = 1
    specks = few.filter_map(point => speck(view, palette, point.x, point.y, span))
  }

  most = oddness * (ranks.median(specks.map(largest)) else return Texture { tiles: [] }) + 0.5
  count = min(area / (tile_side * tile_side) + 2, max_tiles)
  tiles = List.filled_by(count, number => borrow_tile(places, number, (x, y) => {
    found = try speck(view, palette, x, y, span)
    if largest(found) <= most { found } else { none }
  }))

  Texture { tiles }
}

inline fn speck(view: View, palette: Palette, x: Int, y: Int, span: u8) -> Levels? {
  noise.grain_at(view, x, y, span, point => palette.is_clear(view, point))
}

// Takes a square from around one place, and fills its gaps from others.
fn borrow_tile(places: [Point], number: Size, speck_at: fn(Int, Int) -> Levels?) -> Tile {
  var tile: Tile = [[0.0; 3]; tile_side * tile_side]
  for at, edit levels in tile {
    for attempt in 0..max_tries {
      place = pick(places, number, attempt) else break
      x = place.x + at % tile_side - tile_side / 2
      y = place.y + at / tile_side - tile_side / 2
      levels = speck_at(x, y) else continue
      break
    }
  }

  tile
}

pub inline fn Texture.at(self, point: Point) -> Levels {
  tile = pick(@tiles, point.x / tile_side, point.y / tile_side) else return [0.0; 3]
  tile[point.y % tile_side * tile_side + point.x % tile_side]
}

// Picks an item by two numbers, with no pattern that would show.
inline fn pick<T: Plain>(items: [T], a: Size, b: Size) -> read T? {
  mixed = (u64(a) *% 0x9e3779b97f4a7c15) ^ (u64(b) *% 0xc2b2ae3d27d4eb4f)
  share = u32.wrap(((mixed ^ (mixed >> 32)) *% 0xbf58476d1ce4e5b9) >> 32)
  items.get(Int((i128(share) * items.size) >> 32))
}
