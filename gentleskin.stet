// Evens out red blotches in a newborn's portrait, and keeps its fine detail.

import ./src/picture { Layout, Patch }
import ./src/skin { Sample }

// Why a call was refused. The picture is then as it was.
pub type Problem =
  // The width or height is under 1, the rows overlap, or they don't fit in the bytes that were
  // given.
  | bad_layout
  // The mask doesn't have exactly one byte for each pixel.
  | bad_mask
  // A patch is empty, or reaches outside the picture.
  | bad_patch
  // There are no patches, or all of their pixels are protected.
  | no_samples

// Returns a byte for each pixel, row by row with no padding: 0 if it's protected or isn't skin, and
// up to 255 for sure skin. `protection` is laid out the same way, and any byte but 0 protects.
export fn find_skin(pixels: [u8], layout: Layout, patches: [Patch], protection: [u8]) -> List<u8>
    fails Problem {
  if not layout.fits(pixels.size) { fail :bad_layout }
  if protection.size != layout.width * layout.height { fail :bad_mask }

  var samples = List<Sample>()
  for patch in patches {
    if not layout.contains(patch) { fail :bad_patch }
    if Sample.of(pixels, layout, protection, patch) is some(sample) { samples.push(sample) }
  }

  if samples.is_empty() { fail :no_samples }
  skin.map(pixels, layout, protection, samples)
}
