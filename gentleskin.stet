// Evens out red blotches in a newborn's portrait, heals its small red spots, and keeps its fine
// detail.

must not panic

import parallel
import ./src/feather { Feather, Shares }
import ./src/finishing
import ./src/grain { Gap }
import ./src/highlight
import ./src/limits
import ./src/picture { Layout, Patch, green_at }
import ./src/redness
import ./src/sampling
import ./src/skin { Sample }
import ./src/spots/finding
import ./src/spots/spot { SpotSize, skin_with_spots }
import ./src/survey
import ./src/tones { Tones }
import ./src/view { Photo, View }

// What the photographer chooses.
pub data Settings {
  // How much of the unusual redness to remove, in percent, from 0 to 100.
  strength: Int,
  // The farthest that any channel may move, in levels, from 0 to 255.
  limit: Int,
  // How far around a blotch to look for calm skin, in pixels, from 1 up. About the width of the
  // largest blotch works well. Marks under a tenth of this wide count mostly as texture.
  radius: Int,
  // The widest spot to heal, in pixels, from 0 to 200. At 0 there are no spots.
  spot_size: Int = 0,
  // How far from what's protected the retouching takes to ease in, in pixels, from 0 to 200. A
  // pixel that's nearer gets that share of its fading. A spot there still heals in full.
  feather: Int = 0,
}

// Why a call was refused. The picture is then as it was.
pub type Problem =
  // The width or height is under 1, the rows overlap, or they don't fit in the bytes that were
  // given.
  | bad_layout
  // The mask doesn't have exactly one byte for each pixel.
  | bad_mask
  // A patch is empty, or reaches outside the picture.
  | bad_patch
  // There are no patches, or all of their pixels are protected.
  | no_samples
  // The strength isn't from 0 to 100.
  | bad_strength
  // The limit isn't from 0 to 255.
  | bad_limit
  // The radius is under 1.
  | bad_radius
  // No patch is left, and at least one was skipped as blown: more than half of its unprotected
  // pixels have a red of 250 or more. Sample somewhere less bright.
  | blown_samples
  // The spot size isn't from 0 to 200.
  | bad_spot_size
  // The feather isn't from 0 to 200.
  | bad_feather

// Whether the picture, the mask and the patches match, and some sampled pixel is unprotected.
spec fn is_well_formed(pixels: [u8], layout: Layout, patches: [Patch], protection: [u8]) -> Bool {
  layout.fits(pixels.size)
    and protection.size == layout.width * layout.height
    and patches.all(patch => layout.contains(patch))
    and any patch in patches {
      sampling.has_unprotected(Photo { pixels, layout, protection }, patch)
    }
}

// Whether the request is well formed, but each patch that isn't wholly protected is blown.
spec fn is_too_bright(pixels: [u8], layout: Layout, patches: [Patch], protection: [u8]) -> Bool {
  is_well_formed(pixels, layout, patches, protection) and every patch in patches {
    photo = Photo { pixels, layout, protection }
    not sampling.has_unprotected(photo, patch) or sampling.is_blown(photo, patch)
  }
}

// Returns a byte for each pixel, row by row with no padding: 0 if it's protected or isn't skin, and
// up to 255 for sure skin. `protection` is laid out the same way, and any byte but 0 protects.
export fn find_skin(pixels: [u8], layout: Layout, patches: [Patch], protection: [u8]) -> List<u8>
    fails Problem {
  spec too_bright = is_too_bright(pixels, layout, patches, protection)
  claim succeeds == (is_well_formed(pixels, layout, patches, protection) and not too_bright)
  claim (fails :blown_samples) == too_bright
  claim if succeeds {
    result.size == protection.size
      and every i in 0..result.size { protection[i] == 0 or result[i] == 0 }
  }

  // An unprotected pixel has the highest weight that any usable patch gives it.
  claim if succeeds {
    photo = Photo { pixels, layout, protection }
    samples = skin.samples_of(photo, sampling.usable(photo, patches))
    every i in 0..result.size {
      protection[i] != 0 or skin.is_highest(result[i], samples, skin.averages_at(photo, i))
    }
  }

  samples = checked_samples(pixels, layout, patches, protection)
  skin.map(Photo { pixels, layout, protection }, samples)
}

// Measures the usable patches, unless there's a problem with the picture, the mask or the patches.
fn checked_samples(pixels: [u8], layout: Layout, patches: [Patch], protection: [u8]) -> List<Sample>
    fails Problem {
  if not layout.fits(pixels.size) { fail :bad_layout }
  if protection.size != layout.width * layout.height { fail :bad_mask }
  if not patches.all(patch => layout.contains(patch)) { fail :bad_patch }

  photo = Photo { pixels, layout, protection }
  if not patches.any(patch => sampling.has_unprotected(photo, patch)) { fail :no_samples }
  usable = sampling.usable(photo, patches)
  if usable.is_empty() { fail :blown_samples }
  skin.samples_of(photo, usable)
}

// Returns a box around each small red spot that's at most `spot_size` pixels across, in order of
// their tops and then their lefts.
export fn find_spots(
  pixels: [u8],
  layout: Layout,
  patches: [Patch],
  protection: [u8],
  spot_size: Int,
) -> List<Patch> fails Problem {
  spec is_valid = is_well_formed(pixels, layout, patches, protection) and 0 <= spot_size <= 200
  spec too_bright = is_too_bright(pixels, layout, patches, protection)
  claim succeeds == (is_valid and not too_bright)
  claim (fails :blown_samples) == (is_valid and too_bright)
  claim (fails :bad_spot_size) == not 0 <= spot_size <= 200

  // No box fits a size of 0, so there are none.
  claim if succeeds {
    every box in result { finding.is_box(layout, spot_size, box) }
  }

  claim if succeeds {
    every i in 1..result.size { finding.comes_first(result[i - 1], result[i]) }
  }

  size = SpotSize.of(spot_size) else fail :bad_spot_size
  weights = find_skin(pixels, layout, patches, protection)
  finding.spots(View { pixels, layout, protection, weights }, size).map(spot => spot.box)
}

// Returns the map that `find_skin` does, with the own pixels of each spot as sure skin.
export fn find_skin_with_spots(
  pixels: [u8],
  layout: Layout,
  patches: [Patch],
  protection: [u8],
  spot_size: Int,
) -> List<u8> fails Problem {
  spec is_valid = is_well_formed(pixels, layout, patches, protection) and 0 <= spot_size <= 200
  spec too_bright = is_too_bright(pixels, layout, patches, protection)
  claim succeeds == (is_valid and not too_bright)
  claim (fails :blown_samples) == (is_valid and too_bright)
  claim (fails :bad_spot_size) == not 0 <= spot_size <= 200

  // A pixel has its usual weight, or else is sure skin, unprotected, and in a listed box.
  claim if succeeds {
    usual = find_skin(pixels, layout, patches, protection)
    boxes = find_spots(pixels, layout, patches, protection, spot_size)
    result.size == protection.size and every i in 0..result.size {
      result[i] == usual[i]
        or (result[i] == 255
          and protection[i] == 0
          and any box in boxes { layout.has_pixel(box, i) })
    }
  }

  size = SpotSize.of(spot_size) else fail :bad_spot_size
  weights = find_skin(pixels, layout, patches, protection)
  view = View { pixels, layout, protection, weights }
  skin_with_spots(view, finding.spots(view, size))
}

// Evens out red blotches and heals the spots that `find_spots` lists, in place. It changes only
// pixels that `find_skin_with_spots` gives a weight.
export fn retouch(
  edit pixels: [u8],
  layout: Layout,
  patches: [Patch],
  protection: [u8],
  settings: Settings,
) fails Problem {
  spec is_valid = is_well_formed(old pixels, layout, patches, protection)
    and 0 <= settings.strength <= 100
    and 0 <= settings.limit <= 255
    and settings.radius >= 1
    and 0 <= settings.spot_size <= 200
    and 0 <= settings.feather <= 200
  spec too_bright = is_too_bright(old pixels, layout, patches, protection)

  // Only a bad request is refused, or one that's too bright. Any other problem is named first.
  claim succeeds == (is_valid and not too_bright)
  claim (fails :blown_samples) == (is_valid and too_bright)
  claim if fails :bad_spot_size { not 0 <= settings.spot_size <= 200 }
  claim if fails :bad_feather { not 0 <= settings.feather <= 200 }

  claim if fails or settings.strength == 0 { pixels == old pixels }

  // No channel moves farther than the limit.
  claim if succeeds {
    every i in 0..pixels.size {
      -settings.limit <= pixels[i] - old pixels[i] <= settings.limit
    }
  }

  // A byte only changes if it's in a pixel that's unprotected, and that was judged to be skin.
  claim every i in 0..pixels.size {
    if pixels[i] != old pixels[i] {
      layout.pixel_at(i) is some(pixel)
        and protection[pixel] == 0
        and find_skin_with_spots(old pixels, layout, patches, protection, settings.spot_size)[pixel]
          != 0
    }
  }

  // Alpha never changes. Outside the boxes, nor does red, and green never falls.
  claim every i in 0..pixels.size {
    if pixels[i] != old pixels[i] {
      layout.channel_at(i) == layout.format.blue_at
        or (layout.channel_at(i) == green_at and pixels[i] > old pixels[i])
        or (layout.channel_at(i) < 3
          and any box in find_spots(old pixels, layout, patches, protection, settings.spot_size) {
            layout.has_byte(box, i)
          })
    }
  }

  // There, a byte only has its share of the fading.
  claim if succeeds and settings.strength > 0 {
    boxes = find_spots(old pixels, layout, patches, protection, settings.spot_size)
    full = faded(
      old pixels,
      layout,
      patches,
      protection,
      settings.radius,
      settings.strength,
      settings.limit,
    )
    shares = Shares.of(layout, protection, Feather(settings.feather))
    every i in 0..pixels.size {
      (any box in boxes { layout.has_byte(box, i) })
        or pixels[i] == limits.between(old pixels[i], full[i], shares.of_byte(layout, i))
    }
  }

  if not 0 <= settings.strength <= 100 { fail :bad_strength }
  limit = u8.of(settings.limit) else fail :bad_limit
  if settings.radius < 1 { fail :bad_radius }
  size = SpotSize.of(settings.spot_size) else fail :bad_spot_size
  feather_width = Feather.of(settings.feather) else fail :bad_feather
  samples = checked_samples(pixels, layout, patches, protection)
  if settings.strength == 0 { return }

  weights = skin.map(Photo { pixels, layout, protection }, samples)
  strength = F32(settings.strength) / 100.0
  spots = finding.spots(View { pixels, layout, protection, weights }, size)
  shares = Shares.of(layout, protection, feather_width)
  if spots.is_empty() and feather_width == 0 {
    fade(edit pixels, layout, samples, protection, weights, settings.radius, strength, limit)
    return
  }

  // Fading knows nothing of the spots, so that they make no difference outside their boxes.
  original = copy pixels
  fade(edit pixels, layout, samples, protection, weights, settings.radius, strength, limit)
  view = View { pixels: original, layout, protection, weights }
  finishing.finish(edit pixels, view, spots, shares, strength, limit)
}

// The picture with all of its fading, and nothing else.
spec fn faded(
  pixels: [u8],
  layout: Layout,
  patches: [Patch],
  protection: [u8],
  radius: Int,
  strength: Int,
  limit: Int,
) -> List<u8> fails Problem {
  opaque
  weights = find_skin(pixels, layout, patches, protection)
  samples = checked_samples(pixels, layout, patches, protection)
  var picture = copy pixels
  fade(edit picture, layout, samples, protection, weights, radius, F32(strength) / 100.0, u8(limit))
  picture
}

fn fade(
  edit pixels: [u8],
  layout: Layout,
  samples: [Sample],
  protection: [u8],
  take weights: List<u8>,
  radius: Int,
  strength: F32,
  limit: u8,
) {
  require layout.fits(pixels.size), protection.size == layout.width * layout.height
  require weights.size == protection.size, radius >= 1
  proved require not samples.is_empty(), skin.are_inside(layout, samples)
  claim every i in 0..pixels.size {
    is_allowed(layout, old weights, limit, i, old pixels[i], pixels[i])
  }

  // If all of the skin is blown, a blotch can't be told from shade.
  view = View { pixels, layout, protection, weights }
  usual_redness = survey.usual_redness(view) else return

  // A radius beyond the picture's size has nothing more to reach.
  reach = min(radius, max(layout.width, layout.height))
  clear = survey.clear(view.photo(), samples)
  tones = Tones.of(pixels, layout, weights, usual_redness, clear, reach)
  gap = survey.gap(view, samples)
  highlight.spare_creases(Photo { pixels, layout, protection }, edit weights, reach)
  even_out(edit pixels, layout, weights, tones, gap, strength, limit)
}

fn even_out(
  edit pixels: [u8],
  layout: Layout,
  weights: [u8],
  tones: Tones,
  gap: Gap,
  strength: F32,
  limit: u8,
) {
  require layout.fits(pixels.size), weights.size == layout.width * layout.height
  proved require tones.width() == layout.width
  claim every i in 0..pixels.size {
    is_allowed(layout, weights, limit, i, old pixels[i], pixels[i])
  }

  Layout { width, height, stride, format } = layout
  parallel.each_index(height, y => {
    edit row = pixels.chunk_up_to(y, stride)[..width * format.pixel_size]
    row_weights = weights.chunk(y, width)
    changes = redness.propose(row, format, row_weights, tones.row(y), gap, strength, limit)
    limits.apply(edit row, format, row_weights, changes, limit)
  })
}

// Whether fading may take byte i of the picture from one level to another.
spec fn is_allowed(layout: Layout, weights: [u8], limit: Int, i: Int, from: Int, to: Int) -> Bool {
  to == from
    or (layout.pixel_at(i) is some(pixel)
      and 0 <= pixel < weights.size
      and weights[pixel] != 0
      and -limit <= to - from <= limit
      and (layout.channel_at(i) == layout.format.blue_at
        or (layout.channel_at(i) == green_at and to > from)))
}
