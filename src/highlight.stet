// Finds the creases that cross a blown highlight. The highlight isn't skin, so the filters can't
// see that such a crease is darker than what's beside it, and would fade it as a thin blotch.

import parallel
import ./color { lowest_blown_level }
import ./picture { Layout, Patch }
import ./view { Photo, Pixel, View }

// A highlight with this weight counts enough in the filters to show a crease.
const counted_weight = 128

// A crease may be this many pixels wide along a row or a column, or this part of the radius.
const min_widest_crease = 16
const creases_per_radius = 4

type Kind = highlight | skin | other

// Takes the weight from each thin run of pixels that has a highlight on both sides.
pub fn spare_creases(photo: Photo, edit weights: [u8], radius: Size) {
  require weights.size == photo.protection.size
  claim every i in 0..weights.size { weights[i] == 0 or weights[i] == old weights[i] }

  Photo { pixels, layout, protection } = photo
  widest = max(radius / creases_per_radius, min_widest_crease)
  view = View { pixels, layout, protection, weights }
  for runs in parallel.filled_by(layout.height, y => runs_from(view, y, widest)) {
    for run in runs {
      for y in run.y..run.y + run.height {
        for x in run.x..run.x + run.width { weights[y * layout.width + x] = 0 }
      }
    }
  }
}

// Returns the runs across a crease that start in row y, and go right or down.
fn runs_from(view: View, y: Int, widest: Size) -> List<Patch> {
  require 0 <= y < view.layout.height
  claim every run in result { view.layout.contains(run) }

  Layout { width, height, .. } = view.layout
  var runs = List<Patch>()
  for x in rims(view.weights.chunk(y, width), view.weights.chunk(max(y - 1, 0), width)) {
    if gap_end(x, width, widest, at => kind(view, at, y)) is some(end) {
      runs.push(Patch { x, y, width: end - x, height: 1 })
    }

    if gap_end(y, height, widest, at => kind(view, x, at)) is some(end) {
      runs.push(Patch { x, y, width: 1, height: end - y })
    }
  }

  runs
}

// Returns where a row has skin that may be just right of a highlight, or just below one.
simd fn rims(weights: [u8], above: [u8]) -> List<Size> {
  require above.size == weights.size
  claim every x in result { x < weights.size }

  // Few pixels are, so they're marked in a loop that's vectorized.
  var marks = List<u8>.filled(weights.size, 0)
  if not marks.is_empty() { marks[0] = min(weights[0], 1) }
  for x in 1..weights.size {
    marks[x] = if min(weights[x - 1], above[x]) < counted_weight { min(weights[x], 1) } else { 0 }
  }

  var found = List<Size>(), start: Size = 0
  while marks[start..].find(1) is some(offset) {
    found.push(start + offset)
    start += offset + 1
  }

  found
}

inline fn kind(view: View, x: Int, y: Int) -> Kind {
  Pixel { rgb, weight } = view.at(x, y) else return :other
  if weight < counted_weight and rgb.red >= lowest_blown_level { return :highlight }
  if weight != 0 { :skin } else { :other }
}

// If `first` is the first skin in a thin gap in a highlight, along a line of `size` pixels, returns
// where the gap ends. The highlight has to be half as wide on each side, or two glints would do.
inline fn gap_end(first: Size, size: Size, widest: Size, kind_at: fn(Int) -> Kind) -> Int? {
  claim if result is some(end) { first < end < size }

  if kind_at(first) != :skin { return none }
  var start = first, end: Int = first + 1
  while start > 0 and end - start < widest and kind_at(start - 1) == :other { start -= 1 }
  if kind_at(start - 1) != :highlight { return none }
  while end < size and end - start < widest and kind_at(end) != :highlight { end += 1 }
  if end >= size { return none }

  for step in 0..(end - start).ceil_div(2) {
    if kind_at(start - 1 - step) != :highlight or kind_at(end + step) != :highlight { return none }
  }

  end
}
