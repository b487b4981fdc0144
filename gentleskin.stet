// Evens out red blotches in a newborn's portrait, and keeps its fine detail.

import parallel
import ./src/limits
import ./src/picture { Layout, Patch }
import ./src/redness
import ./src/skin { Sample }
import ./src/tones { Tones }

// What the photographer chooses.
pub data Settings {
  // How much of the unusual redness to remove, in percent, from 0 to 100.
  strength: Int,
  // The farthest that any channel may move, in levels, from 0 to 255.
  limit: Int,
  // How far around a blotch to look for calm skin, in pixels, from 1 up. About the width of the
  // largest blotch works well. Marks that are under a tenth of this wide count as texture.
  radius: Int,
}

// Why a call was refused. The picture is then as it was.
pub type Problem =
  // The width or height is under 1, the rows overlap, or they don't fit in the bytes that were
  // given.
  | bad_layout
  // The mask doesn't have exactly one byte for each pixel.
  | bad_mask
  // A patch is empty, or reaches outside the picture.
  | bad_patch
  // There are no patches, or all of their pixels are protected.
  | no_samples
  // The strength isn't from 0 to 100.
  | bad_strength
  // The limit isn't from 0 to 255.
  | bad_limit
  // The radius is under 1.
  | bad_radius

// Returns a byte for each pixel, row by row with no padding: 0 if it's protected or isn't skin, and
// up to 255 for sure skin. `protection` is laid out the same way, and any byte but 0 protects.
export fn find_skin(pixels: [u8], layout: Layout, patches: [Patch], protection: [u8]) -> List<u8>
    fails Problem {
  if not layout.fits(pixels.size) { fail :bad_layout }
  if protection.size != layout.width * layout.height { fail :bad_mask }

  var samples = List<Sample>()
  for patch in patches {
    if not layout.contains(patch) { fail :bad_patch }
    if Sample.of(pixels, layout, protection, patch) is some(sample) { samples.push(sample) }
  }

  if samples.is_empty() { fail :no_samples }
  skin.map(pixels, layout, protection, samples)
}

// Evens out red blotches, in place. It changes only pixels that `find_skin` gives a weight.
export fn retouch(
  edit pixels: [u8],
  layout: Layout,
  patches: [Patch],
  protection: [u8],
  settings: Settings,
) fails Problem {
  if not 0 <= settings.strength <= 100 { fail :bad_strength }
  limit = u8.of(settings.limit) else fail :bad_limit
  if settings.radius < 1 { fail :bad_radius }
  weights = find_skin(pixels, layout, patches, protection)
  if settings.strength == 0 { return }

  Layout { width, height, stride, format } = layout
  strength = F32(settings.strength) / 100.0

  // A radius beyond the picture's size has nothing more to reach.
  tones = Tones.of(pixels, layout, weights, min(settings.radius, max(width, height)))
  parallel.each_index(height, y => {
    edit row = pixels.chunk_up_to(y, stride)[..width * format.pixel_size]
    row_weights = weights.chunk(y, width)
    changes = redness.propose(row, format, row_weights, tones.row(y), strength, limit)
    limits.apply(edit row, format, row_weights, changes, limit)
  })
}
