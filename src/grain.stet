// Averages the grain out of a picture's levels, so that what's decided by a pixel's color comes out
// the same for its neighbors. A pixel is only averaged with those that are like it, so an edge
// stays sharp, and a lash doesn't darken the skin beside it.

import cpu/simd512
import ./color { Color, FineRgb, fraction_bits, max_fine_level, steps_per_level }
import ./picture { Format, Patch, Rgb }
import ./view { Photo, View }

// How many pixels are averaged on each side. Near the end of a sample's reach, one level of grain
// is worth about six of fading, so judging skin takes a wide average. Fading takes a narrow one,
// which carries less of a faint blotch over to the clear skin beside it.
const wide_reach = 8
const narrow_reach = 2

// A neighbor doesn't count at all if some channel differs by as many levels as the edge. Nearer
// ones gain a weight of 1 for each level, up to the full weight. Heavy grain moves the edge out.
const usual_edge: i16 = 14
const full_weight: i16 = 8

// An average of n pixels can have an edge of this over n, before its sums would overflow.
const edge_budget = Int(i16.max_value()) / (Int(full_weight) * steps_per_level)
const max_wide_edge = i16(edge_budget / (2 * wide_reach + 1))
const max_narrow_edge = i16(edge_budget / (2 * narrow_reach + 1))

type Edge = i16 where usual_edge <= it <= max_narrow_edge

// How strong the grain is: the median gap between pixels that are a clump apart, in the channel
// where they differ most. Grain of n levels either way has a gap of about n + 1.
pub type Gap = u8

// A camera's grain comes in clumps of up to about this many pixels. Nearer ones hide it.
pub const clump_size = 4

// A camera's ordinary grain has a gap of up to this.
const usual_gap = 4

// How many levels a gap is beyond a camera's ordinary grain.
pub fn heaviness(gap: Gap) -> u8 { u8(max(Int(gap) - usual_gap, 0)) }

// Whether the wide average needs its farthest edge. It has only two, so that patches can share one
// average, which is slow to work out.
pub fn counts_as_coarse(gap: Gap) -> Bool { gap > 2 * usual_gap }

// A few pixels can be alike by chance, so grain is measured on at least this many each way.
const min_measured_side = 16

// Measures the grain of a patch's unprotected pixels, and of those around it if it's small.
pub fn gap_around(photo: Photo, patch: Patch) -> Gap? {
  require photo.layout.contains(patch)

  area = photo.layout.widened(patch, min_measured_side)
  median_gap(photo, area, photo.rows_to_measure(area), (x, y) => not photo.is_protected(x, y))
}

// The same, without some of those pixels.
pub fn gap_around_without(photo: Photo, patch: Patch, is_left_out: fn(Size, Size) -> Bool) -> Gap? {
  require photo.layout.contains(patch)

  area = photo.layout.widened(patch, min_measured_side)
  median_gap(photo, area, photo.rows_to_measure(area), (x, y) => {
    not (photo.is_protected(x, y) or is_left_out(x, y))
  })
}

// Measures the grain of all of the skin.
pub fn gap_of_skin(view: View) -> Gap? {
  median_gap(view.photo(), view.layout.area(), view.rows_to_measure(), (x, y) => {
    view.weights[y * view.layout.width + x] != 0
  })
}

// Compares the wanted pixels in some of an area's rows with those that are a clump away. Returns
// none if there are no such pairs. A median ignores a lash or an edge that crosses the area.
fn median_gap(photo: Photo, area: Patch, rows: [Int], is_wanted: fn(Size, Size) -> Bool) -> Gap? {
  require photo.layout.contains(area)
  proved require every y in rows { area.y <= y < area.y + area.height }

  Photo { pixels, layout, .. } = photo
  var counts = [0.0; 256]
  for y in rows {
    for (right, down) in [(clump_size, 0), (0, clump_size)] {
      if y + down >= area.y + area.height { continue }
      (row, other_row) = (layout.row(pixels, y), layout.row(pixels, y + down))
      for x in area.x..area.x + area.width - right {
        if not (is_wanted(x, y) and is_wanted(x + right, y + down)) { continue }
        (one, other) = (layout.format.read(row, x), layout.format.read(other_row, x + right))
        if not (is_white(one) and is_white(other)) { counts[gap_between(one, other)] += 1.0 }
      }
    }
  }

  total = counts.sum()
  var seen = 0.0
  for gap, count in counts {
    seen += count
    if seen > 0.0 and 2.0 * seen >= total { return u8(gap) }
  }

  none
}

// Where even green is blown, the grain is cut off with it.
inline fn is_white(rgb: Rgb) -> Bool { rgb.red == 255 and rgb.green == 255 }

pub inline fn gap_between(a: Rgb, b: Rgb) -> Int {
  max(max((Int(a.red) - b.red).abs(), (Int(a.green) - b.green).abs()), (Int(a.blue) - b.blue).abs())
}

// Marks a pixel that's left out, or that's outside the picture. It's unlike any real level.
const absent = -max_fine_level

type Value = i16 where absent <= it <= max_fine_level

// Pixels with a list for each channel, so that the loops over them are vectorized.
pub type Strip { red: List<Value>, green: List<Value>, blue: List<Value> }
  where green.size == red.size and blue.size == red.size

pub fn Strip.size(self) -> Size { @red.size }

// A pixel that was left out is black.
pub inline fn Strip.at(self, i: Int) -> FineRgb {
  require 0 <= i < @size()

  FineRgb { red: max(@red[i], 0), green: max(@green[i], 0), blue: max(@blue[i], 0) }
}

// Returns the colors of the rows from `top` up to `bottom`, each averaged down its column and then
// along its row. Protected pixels are left out.
pub fn wide_average(photo: Photo, top: Int, bottom: Int, is_coarse: Bool) -> List<Color> {
  require 0 <= top <= bottom <= photo.layout.height
  claim result.size == (bottom - top) * photo.layout.width

  Photo { pixels, layout, protection } = photo

  // The strip has the rows that are within reach, with a margin on each side. One more row stays
  // absent, and stands for all those outside the picture.
  width = layout.width
  stride = width + 2 * wide_reach
  first = max(top - wide_reach, 0)
  count = min(bottom + wide_reach, layout.height) - first
  var strip = Strip.all_absent((count + 1) * stride)
  for y in 0..count {
    row = layout.row(pixels, first + y)
    mask = protection.chunk(first + y, width)
    strip.load(y * stride + wide_reach, row, layout.format, width, x => mask[x] == 0)
  }

  edge = if is_coarse { max_wide_edge } else { usual_edge }
  var colors = List<Color>()
  for y in top - first..bottom - first {
    var rows = [Size(0); 2 * wide_reach + 1]
    for k, edit start in rows {
      other = y + k - wide_reach
      start = stride * if 0 <= other < count { other } else { count }
    }

    averages =
      strip.average(rows, stride, edge).average(side_by_side<2 * wide_reach + 1>(), width, edge)
    for x in 0..width { colors.push(Color.of_fine(averages.at(x))) }
  }

  colors
}

// Averages each pixel of skin with the nearest skin in its row. It reads no other row, since those
// may have been retouched already.
pub fn narrow_average(row: [u8], format: Format, skin: [u8], gap: Gap) -> Strip {
  require row.size == skin.size * format.pixel_size
  claim result.size() == skin.size

  var strip = Strip.all_absent(skin.size + 2 * narrow_reach)
  strip.load(narrow_reach, row, format, skin.size, x => skin[x] != 0)
  edge = min(usual_edge + 2 * i16(heaviness(gap)), max_narrow_edge)
  strip.average(side_by_side<2 * narrow_reach + 1>(), skin.size, edge)
}

fn side_by_side<n>() -> [Size; n] {
  var starts = [Size(0); n]
  for k in 0..n { starts[k] = k }
  starts
}

fn Strip.all_absent(size: Size) -> Strip {
  claim result.size() == size

  values = List<Value>.filled(size, absent)
  Strip { red: values, green: values, blue: values }
}

inline fn Strip.load(
  edit self,
  start: Size,
  row: [u8],
  format: Format,
  width: Size,
  is_wanted: fn(Int) -> Bool,
) {
  require row.size == width * format.pixel_size, start + width <= @size()

  for x in 0..width {
    if not is_wanted(x) { continue }
    FineRgb { red, green, blue } = FineRgb.of(format.read(row, x))
    @red[start + x] = red
    @green[start + x] = green
    @blue[start + x] = blue
  }
}

// Averages n runs of `size` pixels. Each pixel counts as far as it's like the one in the middle
// run.
simd fn Strip.average<n>(self, starts: [Size; n], size: Size, edge: Edge) -> Strip {
  proved require starts.all(start => start + size <= @size())
  require edge <= edge_budget / n
  claim result.size() == size

  simd512.enable()
  middle = starts[n / 2]

  // The most that one neighbor can add to a sum. As a `spec`, it wouldn't remove the guards below.
  max_term = edge_budget / n * full_weight * steps_per_level
  zeros = List<i16>.filled(size, 0)
  var weights = copy zeros, reds = copy zeros, greens = copy zeros, blues = copy zeros
  for i in 0..size {
    var total: i16 = 0, red_total: i16 = 0, green_total: i16 = 0, blue_total: i16 = 0
    for k in 0..n {
      // Without these, the sums keep guards that slow the loop.
      invariant -max_term * k <= red_total <= max_term * k
      invariant -max_term * k <= green_total <= max_term * k
      invariant -max_term * k <= blue_total <= max_term * k

      red = @red[starts[k] + i] - @red[middle + i]
      green = @green[starts[k] + i] - @green[middle + i]
      blue = @blue[starts[k] + i] - @blue[middle + i]
      gap = max(max(max(red, green), blue), -min(min(red, green), blue)) >> fraction_bits
      weight = (edge - gap).clamp(0, full_weight)
      total += weight
      red_total += weight * red
      green_total += weight * green
      blue_total += weight * blue
    }

    weights[i] = total
    reds[i] = red_total
    greens[i] = green_total
    blues[i] = blue_total
  }

  // Dividing in a loop of its own lets the one above take twice as many pixels at a time.
  var averages = Strip.all_absent(size)
  for i in 0..size {
    averages.red[i] = mean(@red[middle + i], reds[i], weights[i])
    averages.green[i] = mean(@green[middle + i], greens[i], weights[i])
    averages.blue[i] = mean(@blue[middle + i], blues[i], weights[i])
  }

  averages
}

inline fn mean(middle: Value, differences: i16, weight: i16) -> Value {
  value = F32(middle) + F32(differences) / F32(weight)
  i16(value.round_half_even().to_int_clamped(absent, max_fine_level))
}
