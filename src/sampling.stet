// Decides which of the photographer's patches to use. The rest of the library sees only those.

import ./color { lowest_blown_level }
import ./picture { Patch }
import ./view { Photo }

// Returns the patches that are usable, in their order.
pub fn usable(photo: Photo, patches: [Patch]) -> List<Patch> {
  proved require patches.all(patch => photo.layout.contains(patch))

  patches.filter(patch => is_usable(photo, patch))
}

pub fn is_usable(photo: Photo, patch: Patch) -> Bool {
  require photo.layout.contains(patch)

  has_unprotected(photo, patch) and not is_blown(photo, patch)
}

// Whether some pixel of the patch isn't protected.
pub fn has_unprotected(photo: Photo, patch: Patch) -> Bool {
  require photo.layout.contains(patch)
  claim result == any y in patch.y..patch.y + patch.height {
    any x in patch.x..patch.x + patch.width { photo.protection[y * photo.layout.width + x] == 0 }
  }

  for y in patch.y..patch.y + patch.height {
    for x in patch.x..patch.x + patch.width {
      if not photo.is_protected(x, y) { return true }
    }
  }

  false
}

// Whether more than half of the patch's unprotected pixels are blown. Such a patch is nearly white,
// and would make skin of white cloth.
pub fn is_blown(photo: Photo, patch: Patch) -> Bool {
  require photo.layout.contains(patch)
  claim result == (2 * count_reds(photo, patch, 250) > count_reds(photo, patch, 0))

  Photo { pixels, layout, protection } = photo
  var unprotected = 0, blown = 0
  for y in patch.y..patch.y + patch.height {
    invariant unprotected == count_reds(photo, Patch { ..patch, height: y - patch.y }, 0)
    invariant blown == count_reds(photo, Patch { ..patch, height: y - patch.y }, 250)

    spec unprotected_above = unprotected
    spec blown_above = blown
    row = layout.row(pixels, y)
    mask = protection.chunk(y, layout.width)
    for x in patch.x..patch.x + patch.width {
      invariant unprotected == unprotected_above + count_in_row(photo, y, patch.x, x, 0)
      invariant blown == blown_above + count_in_row(photo, y, patch.x, x, 250)

      if mask[x] != 0 { continue }
      unprotected += 1
      if layout.format.read(row, x).red >= lowest_blown_level { blown += 1 }
    }
  }

  2 * blown > unprotected
}

// How many of a patch's unprotected pixels have a red of at least this level.
pub spec fn count_reds(photo: Photo, patch: Patch, least: Int) -> Int {
  range_list(patch.y, patch.y + patch.height).sum(y => {
    count_in_row(photo, y, patch.x, patch.x + patch.width, least)
  })
}

spec fn count_in_row(photo: Photo, y: Int, left: Int, right: Int, least: Int) -> Int {
  Photo { pixels, layout, protection } = photo
  range_list(left, right).count(x => {
    red = pixels.get(y * layout.stride + x * layout.format.pixel_size + layout.format.red_at)
    protection.get(y * layout.width + x) == 0 and red is some(level) and level >= least
  })
}
