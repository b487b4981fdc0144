// Judges which pixels are skin, by how near their colors are to the sampled patches.

import parallel
import ./color { Color, ramp }
import ./grain
import ./histogram { Histogram }
import ./majority { Majority }
import ./picture { Layout, Patch }
import ./sampling
import ./view { Photo }

// How far a color may stray from a sample's middle before it's no longer skin at all. These are
// differences and never colors, so the samples alone say where skin lies. They reach farthest
// toward red, to take in blotches, and toward dark, to take in shade. A pale blanket is only a
// little less red than pale skin, so that side is tight.
const darker_reach: F32 = 1.2
const lighter_reach: F32 = 0.7
const redder_reach: F32 = 0.34
const paler_reach: F32 = 0.07
const yellowness_reach: F32 = 0.15

// A sample that varies reaches farther, by this many times the width of its middle half.
const reach_per_spread: F32 = 1.5

// Skin is certain up to this squared distance, where 1 is the end of a sample's reach.
const certain_distance: F32 = 0.5

// The colors that one patch vouches for. Each patch stands alone, so two skin tones in a picture
// don't make skin of the colors between them.
pub type Sample {
  // This is slow to work out, so it's kept for survey.stet.
  pub readonly majority: Majority,
  lightness: Span,
  redness: Span,
  yellowness: Span,
  is_coarse: Bool,
}

// A range around a middle value. Each scale is one over the reach on that side.
type Span { middle: F32, scale_below: F32, scale_above: F32 }

inline fn Span.squared_distance(self, value: F32) -> F32 {
  offset = value - @middle
  distance = offset * if offset < 0.0 { @scale_below } else { @scale_above }
  distance * distance
}

inline fn Sample.squared_distance(self, pixel: Color) -> F32 {
  @lightness.squared_distance(pixel.lightness)
    + @redness.squared_distance(pixel.redness)
    + @yellowness.squared_distance(pixel.yellowness)
}

// How surely this sample takes a color for skin, from 0 to 255.
inline fn Sample.weight(self, pixel: Color) -> u8 {
  certainty = 1.0 - ramp(@squared_distance(pixel), certain_distance, 1.0)
  u8((255.0 * certainty).to_int_clamped(0, 255))
}

// A pixel's color with fine grain averaged out, and with coarse grain.
pub spec data Averages { fine: Color, coarse: Color }

// Each sample goes by the average that suits its own grain, so no patch affects another.
spec fn Sample.weight_of(self, pixel: Averages) -> Int {
  @weight(if @is_coarse { pixel.coarse } else { pixel.fine })
}

// Whether this is the highest weight that any of the samples gives a pixel.
pub spec fn is_highest(weight: Int, samples: [Sample], pixel: Averages) -> Bool {
  (every sample in samples { sample.weight_of(pixel) <= weight })
    and (weight == 0 or any sample in samples { sample.weight_of(pixel) == weight })
}

// Whether each sample's patch is in the picture.
pub spec fn are_inside(layout: Layout, samples: [Sample]) -> Bool {
  every sample in samples { layout.contains(sample.majority.patch) }
}

// Measures each patch.
pub fn samples_of(photo: Photo, patches: [Patch]) -> List<Sample> {
  proved require patches.all(
    patch => photo.layout.contains(patch) and sampling.is_usable(photo, patch)
  )
  claim result.size == patches.size, are_inside(photo.layout, result)
  claim every patch in patches {
    any sample in result { identical(sample, Sample.of(photo, patch)) }
  }

  claim every sample in result {
    any patch in patches { identical(sample, Sample.of(photo, patch)) }
  }

  patches.map(patch => Sample.of(photo, patch))
}

// In coarse grain a lone pixel's color is mostly chance, so a patch takes in this many each way.
const min_coarse_side = 3

// Measures a patch's unprotected pixels, as far as they're on one thing.
fn Sample.of(photo: Photo, patch: Patch) -> Sample {
  require photo.layout.contains(patch)
  proved require sampling.is_usable(photo, patch)
  claim result.majority.patch == patch

  majority = Majority.of(photo, patch)
  is_coarse = grain.counts_as_coarse(majority.gap else 0)
  most = if is_coarse { majority.widened(photo, min_coarse_side) } else { majority }
  area = most.patch
  var lightness = Histogram {}, redness = Histogram {}, yellowness = Histogram {}
  for y in area.y..area.y + area.height {
    for x in area.x..area.x + area.width {
      if photo.is_protected(x, y) { continue }
      role = most.role_at(photo, x, y)
      if role is :stray { continue }
      pixel = Color.of(photo.rgb_at(x, y))
      lightness.add(pixel.lightness)

      // Its redness would widen the reach toward pale as well, where cloth is.
      if role is :tinted { continue }
      redness.add(pixel.redness)
      yellowness.add(pixel.yellowness)
    }
  }

  Sample {
    majority,
    lightness: Span.of(lightness, darker_reach, lighter_reach),
    redness: Span.of(redness, paler_reach, redder_reach),
    yellowness: Span.of(yellowness, yellowness_reach, yellowness_reach),
    is_coarse,
  }
}

// Quartiles ignore the stray lash or thread that a hurried sample takes in, where a mean wouldn't.
fn Span.of(values: Histogram, reach_below: F32, reach_above: F32) -> Span {
  extra = reach_per_spread * (values.quantile(0.75) - values.quantile(0.25))
  Span {
    middle: values.quantile(0.5),
    scale_below: 1.0 / (reach_below + extra),
    scale_above: 1.0 / (reach_above + extra),
  }
}

// Rows are judged this many at a time, since their averages read mostly the same rows.
const band_height = 32

// The colors that pixel i is judged by, which don't depend on the samples.
pub spec fn averages_at(photo: Photo, i: Int) -> Averages {
  band_size = band_height * photo.layout.width
  top = i / band_size * band_height
  bottom = min(top + band_height, photo.layout.height)
  Averages {
    fine: grain.wide_average(photo, top, bottom, false)[i % band_size],
    coarse: grain.wide_average(photo, top, bottom, true)[i % band_size],
  }
}

// Returns a byte for each pixel, from 0 if it's protected or isn't skin, to 255 if it's surely
// skin. Colors are judged without their grain, or the fading of a doubtful blotch would follow it.
pub fn map(photo: Photo, samples: [Sample]) -> List<u8> {
  claim result.size == photo.protection.size
  claim every i in 0..result.size { photo.protection[i] == 0 or result[i] == 0 }
  claim every i in 0..result.size {
    photo.protection[i] != 0 or is_highest(result[i], samples, averages_at(photo, i))
  }

  Photo { layout, protection, .. } = photo
  var skin = List<u8>.filled(protection.size, 0)
  band_size = band_height * layout.width
  has_fine = samples.any(sample => not sample.is_coarse)
  has_coarse = samples.any(sample => sample.is_coarse)
  parallel.each_index(layout.height.ceil_div(band_height), band => {
    top = band * band_height
    bottom = min(top + band_height, layout.height)
    fine = if has_fine { grain.wide_average(photo, top, bottom, false) } else { [] }
    coarse = if has_coarse { grain.wide_average(photo, top, bottom, true) } else { [] }
    mask = protection.chunk_up_to(band, band_size)
    judge(fine, coarse, mask, samples, edit skin.chunk_up_to(band, band_size))
  })

  skin
}

// A list of colors may be empty if no sample goes by it.
simd fn judge(
  fine: [Color],
  coarse: [Color],
  protection: [u8],
  samples: [Sample],
  edit skin: [u8],
) {
  require protection.size == skin.size
  proved require every sample in samples { sample.pick(fine, coarse).size == skin.size }
  claim every x in 0..skin.size { protection[x] == 0 or skin[x] == 0 }
  claim every x in 0..skin.size {
    protection[x] != 0 or is_highest(skin[x], samples, averages_in(fine, coarse, x))
  }

  skin.fill(0)
  for at, sample in samples {
    invariant every x in 0..skin.size {
      is_highest(skin[x], samples[..at], averages_in(fine, coarse, x))
    }

    colors = sample.pick(fine, coarse)[..skin.size]
    for x in 0..skin.size { skin[x] = max(skin[x], sample.weight(colors[x])) }
  }

  for x in 0..skin.size {
    skin[x] = if protection[x] == 0 { skin[x] } else { 0 }
  }
}

inline fn Sample.pick(self, fine: [Color], coarse: [Color]) -> [Color] {
  if @is_coarse { coarse } else { fine }
}

spec fn averages_in(fine: [Color], coarse: [Color], x: Int) -> Averages {
  // This stands in where a list is empty, and no sample reads it.
  unread = Color { lightness: 0.0, redness: 0.0, yellowness: 0.0 }
  Averages { fine: fine.get(x) else unread, coarse: coarse.get(x) else unread }
}
