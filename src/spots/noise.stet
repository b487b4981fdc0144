// Measures the grain in each part of the picture, so that it's never taken for a spot. Fading has
// one measure for the whole picture, but here the grainiest place would be full of false spots.

import parallel
import ../grain { clump_size }
import ../picture { Patch }
import ../ranks
import ../view { Pixel, View }
import ./calm { Blocks }
import ./levels { Levels, by_channel, gray, largest, levels_of }
import ./shape { Point }

pub data Noise {
  // The standard deviation of the grainiest channel or of their gray, in levels.
  levels: F32 = 0.0,
  // That of green, apart from what goes with red, which is all that changes a pixel's flush.
  green: F32 = 0.0,
  // How many pixels wide the grain is.
  clump: F32 = 1.0,
}

// How much of the grain is left in the mean of this many pixels side by side.
pub inline fn Noise.share_left(self, area: F32) -> F32 { min(@clump / area.sqrt(), 1.0) }

// Returns the grain of a pixel, as its difference from the two that are `span` away in its row. So
// a slope has none. All three have to be wanted.
pub inline fn grain_at(
  view: View,
  x: Int,
  y: Int,
  span: u8,
  is_wanted: fn(Point) -> Bool,
) -> Levels? {
  if not view.layout.has(x, y) { return none }
  var levels: Levels = [0.0; 3]
  for step in [0, -Int(span), Int(span)] {
    weight: F32 = if step == 0 { 1.0 } else { -0.5 }
    pixel = try view.at(x + step, y)
    if not is_wanted(try Point.at(x + step, y)) { return none }

    // This gives it the same spread as the grain of one pixel.
    for c, level in levels_of(pixel.rgb) { levels[c] += level * weight / F32(1.5).sqrt() }
  }

  levels
}

const tile_side = 64

// The noise of each tile, row by row.
pub type NoiseMap { columns: Size, rows: Size, tiles: List<Noise> }
  where tiles.size == rows * columns

pub fn NoiseMap.of(view: View) -> NoiseMap {
  columns = view.layout.width.ceil_div(tile_side)
  rows = view.layout.height.ceil_div(tile_side)
  blocks = Blocks.of(view)
  own = parallel.filled_by(rows * columns, i => {
    measure(view, blocks, tile_at(view, i % columns, i / columns))
  })

  // A tile that's only partly grainy may measure as smooth, so each takes the worst around it.
  tiles = List.filled_by(rows * columns, i => {
    var worst = Noise {}
    for y in max(i / columns - 1, 0)..min(i / columns + 2, rows) {
      for x in max(i % columns - 1, 0)..min(i % columns + 2, columns) {
        Noise { levels, green, clump } = own[y * columns + x]
        worst = Noise {
          levels: max(worst.levels, levels),
          green: max(worst.green, green),
          clump: max(worst.clump, clump),
        }
      }
    }

    worst
  })

  NoiseMap { columns, rows, tiles }
}

pub inline fn NoiseMap.at(self, x: Size, y: Size) -> Noise? {
  (column, row) = (x / tile_side, y / tile_side)
  if column < @columns and row < @rows { @tiles[row * @columns + column] } else { none }
}

// The grain of one pixel of skin.
data Speck {
  place: Point,
  levels: Levels,
  // That of its green, apart from what goes with its red.
  green: F32,
  // The same for the step from the pixel before.
  step: F32,
  // Whether it's measured against skin on both sides.
  is_inside: Bool,
}

// Fewer specks than this say nothing.
const min_specks = 32

// The last tiles overlap the ones before, so that they're as large.
fn tile_at(view: View, column: Size, row: Size) -> Patch {
  claim view.layout.contains(result)

  (width, height) = (min(tile_side, view.layout.width), min(tile_side, view.layout.height))
  x = min(column * tile_side, view.layout.width - width)
  y = min(row * tile_side, view.layout.height - height)
  Patch { x, y, width, height }
}

// It takes this many specks to stand for a tile's skin, if they're only a part of it.
const ample_specks = 256

// A tile has a rash if it measures this many times as rough as its calm skin, and this many levels
// more.
const rash_ratio: F32 = 1.1
const rash_levels: F32 = 1.0

fn measure(view: View, blocks: Blocks, tile: Patch) -> Noise {
  require view.layout.contains(tile)

  whole = noise_of(view, tile, specks_in(view, tile, pixel => pixel.weight != 0))
  if whole.levels <= rash_levels { return whole }
  calm = calm_noise(view, blocks, tile) else return whole
  if whole.levels > rash_ratio * calm.levels + rash_levels { calm } else { whole }
}

// Measures the calm skin of a tile, or around it if it has little. Returns none if the tile is all
// calm, or if the skin around it is full of spots too.
fn calm_noise(view: View, blocks: Blocks, tile: Patch) -> Noise? {
  require view.layout.contains(tile)

  calm = try blocks.calm_around(view, tile)
  if blocks.are_calm(calm, tile) { return none }
  for area in [tile, calm.area] {
    specks = specks_in(view, area, pixel => pixel.weight != 0).filter(speck => {
      blocks.are_calm(calm, Patch { x: speck.place.x, y: speck.place.y, width: 1, height: 1 })
    })

    if specks.size >= ample_specks { return noise_of(view, area, specks) }
  }

  none
}

fn noise_of(view: View, area: Patch, take skin: List<Speck>) -> Noise {
  require view.layout.contains(area)

  var specks = skin
  if specks.size < min_specks { return Noise {} }

  // A strip of skin is all edges, so there the whole tile has to show what's usual.
  var usual = specks.filter(speck => speck.is_inside)
  if usual.size < min_specks { usual = specks_in(view, area, _ => true) }

  // The edges of marks aren't grain, even where a rash makes most of the specks. Grain's largest
  // channel is within 4 times its lower quartile, nearly always.
  quartile = ranks.quantile(ranks.some_of(usual).map(speck => largest(speck.levels)), 0.25) else 0.0
  most = 4.0 * quartile + 2.0
  specks.retain(speck => max(largest(speck.levels), speck.step.abs() / 2.0) <= most)
  if specks.size < min_specks { return Noise {} }

  // In clumps of n pixels, one pair of neighbors in n differs. Rounding hides anything under half a
  // level.
  green = spread(specks, speck => speck.green)
  step = spread(specks, speck => speck.step)
  channels = by_channel(c => spread(specks, speck => speck.levels[c]))
  Noise {
    levels: max(largest(channels), spread(specks, speck => gray(speck.levels))),
    green,
    clump: (2.0 * green * green / max(step * step, 0.25)).clamp(1.0, F32(clump_size)),
  }
}

inline fn spread(specks: [Speck], value: fn(Speck) -> F32) -> F32 {
  (specks.sum(speck => value(speck).powi(2)) / F32(specks.size)).sqrt()
}

fn specks_in(view: View, area: Patch, is_wanted: fn(Pixel) -> Bool) -> List<Speck> {
  require view.layout.contains(area)

  var specks = List<Speck>()
  for y in area.y..area.y + area.height by clump_size {
    for x in area.x..area.x + area.width {
      pixel = view.at(x, y) else continue
      if not is_wanted(pixel) { continue }
      rgb = pixel.rgb
      levels = grain_at(view, x, y, clump_size, _ => true) else continue
      before = (view.at(x - 1, y) else continue).rgb
      share = (F32(rgb.green) + F32(before.green)) / max(F32(rgb.red) + F32(before.red), 1.0)
      step = F32(rgb.green) - F32(before.green) - share * (F32(rgb.red) - F32(before.red))
      is_inside = view.is_skin(x - clump_size, y) and view.is_skin(x + clump_size, y)
      specks.push(Speck {
        place: Point { x, y },
        levels,
        green: levels[1] - share * levels[0],
        step,
        is_inside,
      })
    }
  }

  specks
}
