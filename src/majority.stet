// Finds the thing that most of a patch is on, since a hurried one strays onto cloth, a highlight or
// a blotch. Measured together, two things would vouch for colors that neither has.

import ./color { Color, FineRgb, max_fine_level, steps_per_level }
import ./grain { Gap }
import ./picture { Patch, Rgb }
import ./ranks
import ./view { Photo }

// Tells a patch's pixels apart.
pub type Majority {
  pub readonly patch: Patch,
  // The grain in and around the patch, apart from the hair or the wool that it strays onto.
  pub readonly gap: Gap?,
  // The grain with those left in, which is all that's known while they're being told apart.
  rough_gap: Gap,
  // There's none if the patch is all on one thing.
  range: Range?,
}

pub type Role =
  // On the thing.
  | alike
  // On it, in a light or a shade that changes its redness.
  | tinted
  // On something else.
  | stray

pub fn Majority.of(photo: Photo, patch: Patch) -> Majority {
  require photo.layout.contains(patch)
  claim result.patch == patch

  gap = grain.gap_around(photo, patch)
  whole = Majority { patch, gap, rough_gap: gap else 0, range: none }
  readings = whole.readings_in(photo)
  range = Range.of_most(readings) else return whole
  if not range.leaves_out_a_thing(readings, whole.rough_gap) { return whole }

  most = Majority { ..whole, range }
  Majority {
    ..most,
    gap: grain.gap_around_without(photo, patch, (x, y) => most.role_at(photo, x, y) is :stray),
  }
}

// The majority of the patch once it's at least `side` pixels each way. Most patches already are.
pub fn Majority.widened(self, photo: Photo, side: Size) -> Majority {
  require photo.layout.contains(@patch)
  claim photo.layout.contains(result.patch)

  area = photo.layout.widened(@patch, side)
  if area == @patch { self } else { Majority.of(photo, area) }
}

// The pixel has to be unprotected. One that's outside the patch isn't judged, and counts as alike.
pub fn Majority.role_at(self, photo: Photo, x: Size, y: Size) -> Role {
  require photo.layout.has(x, y)

  range = @range else return :alike
  if @patch.has(x, y) { range.role_of(@smooth_at(photo, x, y)) } else { :alike }
}

// A patch is read at this many places each way.
const grid_side = 24

// Reads the unprotected pixels on a grid across the patch.
fn Majority.readings_in(self, photo: Photo) -> List<Reading> {
  require photo.layout.contains(@patch)

  (columns, rows) = (min(@patch.width, grid_side), min(@patch.height, grid_side))
  var readings = List<Reading>()
  for row in 0..rows {
    for column in 0..columns {
      x = @patch.x + (2 * column + 1) * @patch.width / (2 * columns)
      y = @patch.y + (2 * row + 1) * @patch.height / (2 * rows)
      if photo.is_protected(x, y) { continue }
      readings.push(Reading { own: photo.rgb_at(x, y), smooth: @smooth_at(photo, x, y) })
    }
  }

  readings
}

// A pixel is averaged with this many on each side.
const blur = 2

// A pixel's color without its grain. Only grain is averaged, so even a faint edge stays sharp.
fn Majority.smooth_at(self, photo: Photo, x: Size, y: Size) -> Color {
  require photo.layout.has(x, y)

  Photo { pixels, layout, protection } = photo
  own = photo.rgb_at(x, y)
  var red: F32 = 0.0, green: F32 = 0.0, blue: F32 = 0.0, count: F32 = 0.0
  for other_y in max(y - blur, 0)..min(y + blur + 1, layout.height) {
    (row, mask) = (layout.row(pixels, other_y), protection.chunk(other_y, layout.width))
    for other_x in max(x - blur, 0)..min(x + blur + 1, layout.width) {
      if mask[other_x] != 0 or not @patch.has(other_x, other_y) { continue }
      rgb = layout.format.read(row, other_x)
      if grain.gap_between(own, rgb) > 2 * Int(@rough_gap) { continue }
      (red, green, blue) = (red + F32(rgb.red), green + F32(rgb.green), blue + F32(rgb.blue))
      count += 1.0
    }
  }

  Color.of_fine(FineRgb {
    red: fine(red / count),
    green: fine(green / count),
    blue: fine(blue / count),
  })
}

inline fn fine(level: F32) -> color.FineLevel {
  i16((level * F32(steps_per_level)).round().to_int_clamped(0, max_fine_level))
}

// A pixel's color with its grain, and without.
data Reading { own: Rgb, smooth: Color }

// The colors of one thing: their middle, and how far from that each part may be.
data Range { middle: Color, reach: Color }

// This many pixels are tried as the heart of the thing.
const tries = 16

// A range can double in each round, from a third of the patch.
const rounds = 4

// Returns none if there are no readings.
fn Range.of_most(readings: [Reading]) -> Range? {
  if readings.is_empty() { return none }

  // The median is on any thing that has most of the patch. Nearer to half, it may be between two.
  // So the range starts from the tightest third that's close to it.
  median = Range.of(readings).middle
  near = readings.sorted_by(reading => distance(reading.smooth, median))
  hearts = List.filled_by(tries, i => near[i * near.size / (2 * tries)].smooth)
  heart = try hearts.min_by(color => {
    ranks.quantile(readings.map(reading => distance(reading.smooth, color)), 1.0 / 3.0) else 0.0
  })

  nearest = readings.sorted_by(reading => distance(reading.smooth, heart))
  var range = Range.of(nearest.first_items(nearest.size.ceil_div(3)))
  for _ in 0..rounds {
    range = Range.of(readings.filter(reading => range.has(reading.smooth)))
  }

  range
}

// Shade changes the lightness of one thing much more than its hue.
inline fn distance(a: Color, b: Color) -> F32 {
  0.1 * (a.lightness - b.lightness).abs()
    + (a.redness - b.redness).abs()
    + (a.yellowness - b.yellowness).abs()
}

fn Range.of(readings: [Reading]) -> Range {
  (lightness, redness, yellowness) = (
    span(readings, color => color.lightness),
    span(readings, color => color.redness),
    span(readings, color => color.yellowness),
  )

  Range {
    middle: Color { lightness: lightness.0, redness: redness.0, yellowness: yellowness.0 },
    reach: Color { lightness: lightness.1, redness: redness.1, yellowness: yellowness.1 },
  }
}

// Rounding alone can put a part of a color off by this much.
const least_reach: F32 = 0.01

// Returns one part's middle and reach. That takes in how the thing varies, and whatever is so near
// that the grain hides it.
inline fn span(readings: [Reading], part: fn(Color) -> F32) -> (F32, F32) {
  middle = ranks.median(readings.map(reading => part(reading.smooth))) else 0.0
  spread = ranks.median(readings.map(reading => (part(reading.smooth) - middle).abs())) else 0.0
  grain =
    ranks.median(readings.map(reading => (part(Color.of(reading.own)) - middle).abs())) else 0.0
  (middle, least_reach + max(4.0 * spread, 2.0 * grain))
}

fn Range.has(self, color: Color) -> Bool {
  (color.lightness - @middle.lightness).abs() <= @reach.lightness
    and (color.redness - @middle.redness).abs() <= @reach.redness
    and (color.yellowness - @middle.yellowness).abs() <= @reach.yellowness
}

// Shade leaves a third of the light or more, and what's darker is hair.
const deepest_shade: F32 = 1.1

// For each unit of lightness, plain shade changes the hue by up to the first, and tinted shade by
// the second. Past the third, white cloth would pass for dark skin in a bright light.
const plain_drift: F32 = 0.05
const tinted_drift: F32 = 0.15
const max_drift: F32 = 0.08

fn Range.role_of(self, color: Color) -> Role {
  (lighter, redder) = (color.lightness - @middle.lightness, color.redness - @middle.redness)
  drift = tinted_drift * lighter.abs()
  is_on_it = lighter.abs() <= max(@reach.lightness, deepest_shade)
    and redder.abs() <= @reach.redness + min(drift, max_drift)
    and (color.yellowness - @middle.yellowness).abs() <= @reach.yellowness + drift
  if not is_on_it { return :stray }

  // If most of the patch is in a warm shade, the rest shows how pale the thing is.
  is_lit = lighter > 0.0 and redder < 0.0
  if is_lit or redder.abs() <= @reach.redness + plain_drift * lighter.abs() {
    :alike
  } else {
    :tinted
  }
}

// Quartiles ignore one stray pixel in this many.
const pixels_per_stray = 8

// Whether enough of the readings are on something else to sway a sample.
fn Range.leaves_out_a_thing(self, readings: [Reading], gap: Gap) -> Bool {
  // A few clumps of heavy grain can look like a thing, but none is much more than a gap from usual.
  usual = median_levels(readings.filter(reading => @has(reading.smooth)))
  others = readings.count(reading => {
    @role_of(reading.smooth) is not :alike
      and 4 * grain.gap_between(reading.own, usual) > 5 * Int(gap)
  })

  others > readings.size / pixels_per_stray
}

fn median_levels(readings: [Reading]) -> Rgb {
  levels = List.filled_by(3, c => {
    values = readings.map(it => F32([it.own.red, it.own.green, it.own.blue][c]))
    u8((ranks.median(values) else 0.0).to_int_clamped(0, 255))
  })

  Rgb { red: levels[0], green: levels[1], blue: levels[2] }
}
