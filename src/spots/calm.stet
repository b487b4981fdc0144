// Finds the calm skin, where grain can be measured. A tight rash is as rough as grain is, but it's
// redder than the skin around it, and grain goes both ways.

import parallel
import ../picture { Patch }
import ../ranks
import ../view { View }
import ./flush
import ./shape

const block_side = 8

// A block is read at this many pixels each way, and needs as many of skin in all.
const reads = 4

// The flush of the skin in each block of the picture, row by row.
pub type Blocks { columns: Size, rows: Size, flushes: List<F32?> }
  where flushes.size == rows * columns

pub fn Blocks.of(view: View) -> Blocks {
  (columns, rows) =
    (view.layout.width.ceil_div(block_side), view.layout.height.ceil_div(block_side))
  flushes = parallel.filled_by(rows * columns, i => {
    flush_of(view, i % columns * block_side, i / columns * block_side)
  })

  Blocks { columns, rows, flushes }
}

inline fn flush_of(view: View, left: Size, top: Size) -> F32? {
  var red: F32 = 0.0, green: F32 = 0.0, count = 0
  for y in top..top + block_side by block_side / reads {
    for x in left..left + block_side by block_side / reads {
      pixel = view.at(x, y) else continue
      if pixel.weight == 0 { continue }
      (red, green, count) = (red + F32(pixel.rgb.red), green + F32(pixel.rgb.green), count + 1)
    }
  }

  if count >= reads { flush.of(red, green) } else { none }
}

inline fn Blocks.at(self, column: Int, row: Int) -> F32? {
  if 0 <= column < @columns and 0 <= row < @rows { @flushes[row * @columns + column] } else { none }
}

// The skin around a place, and the most flush that a calm block has there.
pub data Calm { area: Patch, most: F32 }

// A rash of 64 pixels has to be under half of the blocks of skin, so the area grows until it has
// this many.
const enough_blocks = 192
const area_sides: [Size; 3] = [128, 192, 256]

// A block is red if it stands out by this much, and by this many of the usual steps between blocks.
const min_block_contrast: F32 = 0.02
const min_steps: F32 = 4.0

// Returns none if there's no skin.
pub fn Blocks.calm_around(self, view: View, place: Patch) -> Calm? {
  require view.layout.contains(place)
  claim if result is some(calm) { view.layout.contains(calm.area) }

  var area = place, flushes = List<F32>(), steps = List<F32>()
  for side in area_sides {
    if flushes.size >= enough_blocks { break }
    (area, flushes, steps) = (view.layout.widened(place, side), [], [])
    for row in area.y / block_side..(area.y + area.height) / block_side {
      for column in area.x / block_side..(area.x + area.width) / block_side {
        here = @at(column, row) else continue
        flushes.push(here)
        if @at(column + 1, row) is some(next) { steps.push((next - here).abs()) }
      }
    }
  }

  (usual, step) = (try ranks.median(flushes), try ranks.median(steps))
  Calm { area, most: usual + max(min_block_contrast * (1.0 - usual), min_steps * step) }
}

// Whether no block in an area or beside it is red.
pub fn Blocks.are_calm(self, calm: Calm, area: Patch) -> Bool {
  require shape.is_modest(area)

  for row in area.y / block_side - 1..=(area.y + area.height - 1) / block_side + 1 {
    for column in area.x / block_side - 1..=(area.x + area.width - 1) / block_side + 1 {
      if @at(column, row) is some(here) and here > calm.most { return false }
    }
  }

  true
}
