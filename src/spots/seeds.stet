// Finds the places that may be spots, quickly and generously. The picture is halved again and
// again, so that a spot of any size is a few cells wide at some scale.

import parallel
import ../ranks
import ../view { Pixel, View }
import ./flush
import ./noise { Noise, NoiseMap }
import ./shape { Point }

// A cell is at most half of the largest spot size.
pub type Side = Int where 2 <= it <= 100

// A cell that's redder than the skin on most sides of it.
pub data Seed {
  middle: Point,
  side: Side,
  flush: F32,
  around: F32,
  noise: Noise,
  // The standard deviation that the grain gives the flush of one of its pixels.
  grain_flush: F32,
}

// A cell may be only partly on its spot, so this is well under a spot's own contrast.
const min_seed_contrast: F32 = 0.04

// It also has to stand out from the grain by this many standard deviations.
const min_seed_deviations: F32 = 3.5

// A long spot, a crease or the next spot may be in the way on some of the eight sides.
const min_paler_sides = 5

// A protected cell counts as this pale, so that it hides no spot beside it.
const protected_flush: F32 = -1.0

// The flush of each square of `side` pixels, row by row.
pub type Cells { pub readonly side: Side, columns: Size, rows: Size, flushes: List<F32> }
  where flushes.size == rows * columns

pub fn Cells.finest(view: View) -> Cells {
  layout = view.layout
  (columns, rows) = (layout.width / 2, layout.height / 2)
  var flushes = List.filled(rows * columns, F32(0))
  parallel.each_index(rows, y => {
    edit cells = flushes.chunk(y, columns)
    (upper, lower) = (layout.row(view.pixels, 2 * y), layout.row(view.pixels, 2 * y + 1))
    upper_mask = view.protection.chunk(2 * y, layout.width)
    lower_mask = view.protection.chunk(2 * y + 1, layout.width)
    for x in 0..columns {
      var red = 0, green = 0
      for at in [2 * x, 2 * x + 1] {
        (one, other) = (layout.format.read(upper, at), layout.format.read(lower, at))
        if upper_mask[at] == 0 { (red, green) = (red + one.red, green + one.green) }
        if lower_mask[at] == 0 { (red, green) = (red + other.red, green + other.green) }
      }

      cells[x] = if red > 0 { flush.of(F32(red), F32(green)) } else { protected_flush }
    }
  })

  Cells { side: 2, columns, rows, flushes }
}

pub fn Cells.halved(self) -> Cells {
  require @side <= 50

  (columns, rows) = (@columns / 2, @rows / 2)
  var flushes = List.filled(rows * columns, F32(0))
  parallel.each_index(rows, y => {
    edit cells = flushes.chunk(y, columns)
    (upper, lower) = (@flushes.chunk(2 * y, @columns), @flushes.chunk(2 * y + 1, @columns))
    for x in 0..columns {
      cells[x] = (upper[2 * x] + upper[2 * x + 1] + lower[2 * x] + lower[2 * x + 1]) / 4.0
    }
  })

  Cells { side: 2 * @side, columns, rows, flushes }
}

// `usual` is the flush of most of the skin.
pub fn Cells.seeds(self, view: View, usual: F32, noises: NoiseMap) -> List<Seed> {
  rows =
    parallel.filled_by(@rows, y => @peaks(y).filter_map(x => @seed_at(view, usual, noises, x, y)))
  rows.flat_map(row => row)
}

// Returns the cells of a row that are redder than all that they touch. The first wins a tie. The
// first corner of a flat mark counts whatever it touches, since no other cell of it can win.
simd fn Cells.peaks(self, y: Size) -> List<Size> {
  require y < @rows

  above = @flushes.chunk(max(y - 1, 0), @columns)
  row = @flushes.chunk(y, @columns)
  below = @flushes.chunk(min(y + 1, @rows - 1), @columns)
  var peaks = List<Size>()
  for x in 1..@columns - 1 {
    earlier = max(max(above[x - 1], above[x]), max(above[x + 1], row[x - 1]))
    later = max(max(below[x - 1], below[x]), max(below[x + 1], row[x + 1]))
    is_corner =
      row[x] == row[x + 1] and row[x] == below[x] and row[x] != row[x - 1] and row[x] != above[x]
    if is_corner or (row[x] > earlier and row[x] >= later) { peaks.push(x) }
  }

  peaks
}

const sides: [(i8, i8); 8] = [(1, 0), (0, 1), (-1, 0), (0, -1), (1, 1), (-1, 1), (-1, -1), (1, -1)]

fn Cells.seed_at(self, view: View, usual: F32, noises: NoiseMap, x: Size, y: Size) -> Seed? {
  here = try @at(x, y)
  middle = try @middle_of(x, y)
  noise = try noises.at(middle.x, middle.y)
  grain_flush = noise.green / max(F32((try view.at(middle.x, middle.y)).rgb.red), 1.0)
  cell_grain_flush = grain_flush * noise.share_left(F32(@side).powi(2))
  var paler = List<F32>()
  for tried, (right, down) in sides {
    if paler.size + sides.size - tried < min_paler_sides { return none }
    var palest = here
    for step in 2..=4 {
      (other_x, other_y) = (x + step * Int(right), y + step * Int(down))
      other = @at(other_x, other_y) else continue
      if not is_paler(other, here, cell_grain_flush) { continue }
      at = @middle_of(other_x, other_y) else continue
      skin = skin_flush(view, at.x, at.y) else continue

      // Cloth in a cell makes it paler than its skin is.
      palest = min(palest, max(other, skin - min_seed_deviations * grain_flush))
    }

    // The skin between a spot and what's beside it may be narrower than a cell, or nearer. It's
    // slow to look for, so that's only done from a cell that's unusually red.
    if palest == here and is_paler(usual, here, cell_grain_flush) {
      for step in 1..=4 * @side {
        (at_x, at_y) = (middle.x + step * Int(right), middle.y + step * Int(down))
        other = skin_flush(view, at_x, at_y) else continue
        if is_paler(other, here, grain_flush) { palest = min(palest, other) }
      }
    }

    if palest < here { paler.push(palest) }
  }

  // Where a spot lies on the edge of a blotch, it has to be told from the blotch.
  if paler.size < min_paler_sides { return none }
  around = try ranks.quantile(paler, 0.75)
  Seed { middle, side: @side, flush: here, around, noise, grain_flush }
}

inline fn is_paler(other: F32, here: F32, grain_flush: F32) -> Bool {
  other < here - min_seed_deviations * grain_flush
    and flush.contrast(here, other) >= min_seed_contrast
}

// Returns none for a pixel that isn't skin.
inline fn skin_flush(view: View, x: Int, y: Int) -> F32? {
  Pixel { rgb, weight } = try view.at(x, y)
  if weight != 0 { flush.of(F32(rgb.red), F32(rgb.green)) } else { none }
}

inline fn Cells.at(self, x: Int, y: Int) -> F32? {
  if 0 <= x < @columns and 0 <= y < @rows { @flushes[y * @columns + x] } else { none }
}

inline fn Cells.middle_of(self, x: Int, y: Int) -> Point? {
  cell = try Point.at(x, y)
  Point.at(cell.x * @side + @side / 2, cell.y * @side + @side / 2)
}
