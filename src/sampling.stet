// Decides which of the photographer's patches to use. The rest of the library sees only those.

import ./color { lowest_blown_level }
import ./picture { Layout, Patch }

// Returns the patches that are usable, in their order.
pub fn usable(pixels: [u8], layout: Layout, protection: [u8], patches: [Patch]) -> List<Patch> {
  require layout.fits(pixels.size), protection.size == layout.width * layout.height
  proved require patches.all(patch => layout.contains(patch))

  patches.filter(patch => is_usable(pixels, layout, protection, patch))
}

pub fn is_usable(pixels: [u8], layout: Layout, protection: [u8], patch: Patch) -> Bool {
  require layout.fits(pixels.size), layout.contains(patch)
  require protection.size == layout.width * layout.height

  has_unprotected(patch, layout, protection) and not is_blown(pixels, layout, protection, patch)
}

// Whether some pixel of the patch isn't protected.
pub fn has_unprotected(patch: Patch, layout: Layout, protection: [u8]) -> Bool {
  require layout.contains(patch), protection.size == layout.width * layout.height
  claim result == any y in patch.y..patch.y + patch.height {
    any x in patch.x..patch.x + patch.width { protection[y * layout.width + x] == 0 }
  }

  for y in patch.y..patch.y + patch.height {
    for x in patch.x..patch.x + patch.width {
      if protection[y * layout.width + x] == 0 { return true }
    }
  }

  false
}

// Whether more than half of the patch's unprotected pixels are blown. Such a patch is nearly white,
// and would make skin of white cloth.
pub fn is_blown(pixels: [u8], layout: Layout, protection: [u8], patch: Patch) -> Bool {
  require layout.fits(pixels.size), layout.contains(patch)
  require protection.size == layout.width * layout.height
  claim result
    == (2 * count_reds(pixels, layout, protection, patch, 250)
      > count_reds(pixels, layout, protection, patch, 0))

  var unprotected = 0, blown = 0
  for y in patch.y..patch.y + patch.height {
    invariant unprotected
      == count_reds(pixels, layout, protection, Patch { ..patch, height: y - patch.y }, 0)
    invariant blown
      == count_reds(pixels, layout, protection, Patch { ..patch, height: y - patch.y }, 250)

    spec unprotected_above = unprotected
    spec blown_above = blown
    row = layout.row(pixels, y)
    mask = protection.chunk(y, layout.width)
    for x in patch.x..patch.x + patch.width {
      invariant unprotected
        == unprotected_above + count_in_row(pixels, layout, protection, y, patch.x, x, 0)
      invariant blown == blown_above + count_in_row(pixels, layout, protection, y, patch.x, x, 250)

      if mask[x] != 0 { continue }
      unprotected += 1
      if layout.format.read(row, x).red >= lowest_blown_level { blown += 1 }
    }
  }

  2 * blown > unprotected
}

// How many of a patch's unprotected pixels have a red of at least this level.
pub spec fn count_reds(
  pixels: [u8],
  layout: Layout,
  protection: [u8],
  patch: Patch,
  least: Int,
) -> Int {
  range_list(patch.y, patch.y + patch.height).sum(y => {
    count_in_row(pixels, layout, protection, y, patch.x, patch.x + patch.width, least)
  })
}

spec fn count_in_row(
  pixels: [u8],
  layout: Layout,
  protection: [u8],
  y: Int,
  left: Int,
  right: Int,
  least: Int,
) -> Int {
  range_list(left, right).count(x => {
    red = pixels.get(y * layout.stride + x * layout.format.pixel_size + layout.format.red_at)
    protection.get(y * layout.width + x) == 0 and red is some(level) and level >= least
  })
}
