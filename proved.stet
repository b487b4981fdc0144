// Rules about the library that take more than one call to state.

import ./gentleskin { Settings, find_skin, find_skin_with_spots, find_spots, retouch }
import ./src/feather { Feather, Shares, is_near_mask }
import ./src/limits
import ./src/picture { Format, Layout, Patch }
import ./src/sampling
import ./src/view { Photo }

// What each of a pixel's bytes holds, as the format's name spells it. This doesn't use the table in
// src/picture.stet, so that a slip there can't change the claims along with the code.
spec fn letters(format: Format) -> [u8] {
  match format {
    :rgb => ['r', 'g', 'b']
    :bgr => ['b', 'g', 'r']
    :rgba => ['r', 'g', 'b', 'a']
    :bgra => ['b', 'g', 'r', 'a']
  }
}

// Where the editor keeps byte k of the pixel at x and y.
spec fn byte_of(layout: Layout, x: Int, y: Int, k: Int) -> Int {
  y * layout.stride + x * letters(layout.format).size + k
}

spec fn is_boxed(boxes: [Patch], x: Int, y: Int) -> Bool {
  any box in boxes {
    box.x <= x < box.x + box.width and box.y <= y < box.y + box.height
  }
}

// The claims about refusals and the code both call `fits` and `contains`, so these two say what
// they mean.
pub proof fn a_layout_fits_if_its_rows_do(layout: Layout, size: Size) {
  spec row_size = byte_of(layout, layout.width, 0, 0)
  spec end = byte_of(layout, layout.width, layout.height - 1, 0)
  claim layout.fits(size)
    == (layout.width > 0
      and layout.height > 0
      and row_size <= layout.stride <= 1 << 56
      and end <= size)
}

pub proof fn a_patch_fits_if_its_corners_do(layout: Layout, patch: Patch) {
  claim layout.contains(patch)
    == (0 <= patch.x < patch.x + patch.width <= layout.width
      and 0 <= patch.y < patch.y + patch.height <= layout.height)
}

// The library reads each channel from the byte where the editor keeps it.
pub proof fn a_pixel_is_read_from_its_own_bytes(
  pixels: [u8],
  layout: Layout,
  x: Size,
  y: Size,
  k: Size,
) {
  require layout.fits(pixels.size), x < layout.width, y < layout.height
  require k < letters(layout.format).size

  spec rgb = layout.format.read(layout.row(pixels, y), x)
  spec level = pixels[byte_of(layout, x, y, k)]
  claim match letters(layout.format)[k] {
    'r' => rgb.red == level
    'g' => rgb.green == level
    'b' => rgb.blue == level
    else => true
  }
}

// The claims on `retouch` go from a byte to its pixel, by `pixel_at` and `channel_at`. This says
// them again without those two, going from a pixel to its bytes as the editor does.
pub fn each_pixel_keeps_the_rules(
  before: [u8],
  layout: Layout,
  patches: [Patch],
  protection: [u8],
  settings: Settings,
  x: Size,
  y: Size,
  k: Size,
) -> ProofOnly<Bool> {
  proved require x < layout.width, y < layout.height, k < letters(layout.format).size
  claim if succeeds { result }

  skin = find_skin_with_spots(before, layout, patches, protection, settings.spot_size)
  boxes = find_spots(before, layout, patches, protection, settings.spot_size)
  var after = copy before
  retouch(edit after, layout, patches, protection, settings)

  spec pixel = y * layout.width + x
  spec i = byte_of(layout, x, y, k)
  spec letter = letters(layout.format)[k]
  proof_only(
    if protection[pixel] != 0 or skin[pixel] == 0 or letter == 'a' {
      after[i] == before[i]
    } else if is_boxed(boxes, x, y) {
      true
    } else if letter == 'r' {
      after[i] == before[i]
    } else {
      letter == 'b' or after[i] >= before[i]
    }
  )
}

// Outside the listed boxes, the picture and the skin map are as they are with a spot size of 0.
pub fn spots_keep_to_their_boxes(
  before: [u8],
  layout: Layout,
  patches: [Patch],
  protection: [u8],
  settings: Settings,
  x: Size,
  y: Size,
  k: Size,
) -> ProofOnly<Bool> {
  proved require x < layout.width, y < layout.height, k < letters(layout.format).size
  claim if succeeds { result }

  boxes = find_spots(before, layout, patches, protection, settings.spot_size)
  skin = find_skin_with_spots(before, layout, patches, protection, settings.spot_size)
  usual_skin = find_skin(before, layout, patches, protection)
  var healed = copy before, faded = copy before
  retouch(edit healed, layout, patches, protection, settings)
  retouch(edit faded, layout, patches, protection, Settings { ..settings, spot_size: 0 })

  spec pixel = y * layout.width + x
  spec i = byte_of(layout, x, y, k)
  prove layout.pixel_at(i) == pixel
  prove every box in boxes {
    layout.has_byte(box, i) == is_boxed([box], x, y)
      and layout.has_pixel(box, pixel) == is_boxed([box], x, y)
  }

  prove is_boxed(boxes, x, y) or healed[i] == faded[i]

  proof_only(is_boxed(boxes, x, y) or (healed[i] == faded[i] and skin[pixel] == usual_skin[pixel]))
}

// Nothing changes between one row's last pixel and the next row's first, or after the last row.
pub fn padding_is_kept(
  before: [u8],
  layout: Layout,
  patches: [Patch],
  protection: [u8],
  settings: Settings,
  y: Size,
  i: Size,
) -> ProofOnly<Bool> {
  proved require y < layout.height, byte_of(layout, layout.width, y, 0) <= i < before.size
  proved require y == layout.height - 1 or i < byte_of(layout, 0, y + 1, 0)
  claim if succeeds { result }

  var after = copy before
  retouch(edit after, layout, patches, protection, settings)
  proof_only(after[i] == before[i])
}

// More patches never make a pixel less surely skin. So their order doesn't matter, and nor does
// sampling a place twice.
pub proof fn every_patch_counts(
  pixels: [u8],
  layout: Layout,
  few: [Patch],
  more: [Patch],
  protection: [u8],
) {
  require every patch in few { more.has(patch) }

  claim if find_skin(pixels, layout, few, protection) returns by_few
      and find_skin(pixels, layout, more, protection) returns by_more {
    every i in 0..by_few.size { by_few[i] <= by_more[i] }
  }

  if find_skin(pixels, layout, few, protection) succeeds
      and find_skin(pixels, layout, more, protection) succeeds {
    spec photo = Photo { pixels, layout, protection }
    prove every patch in sampling.usable(photo, few) { sampling.usable(photo, more).has(patch) }
  }
}

// Two sets of patches together make skin of just what one or the other does.
pub proof fn patches_stand_alone(
  pixels: [u8],
  layout: Layout,
  first: [Patch],
  second: [Patch],
  both: [Patch],
  protection: [u8],
) {
  require both == first + second

  claim if find_skin(pixels, layout, first, protection) returns by_first
      and find_skin(pixels, layout, second, protection) returns by_second
      and find_skin(pixels, layout, both, protection) returns by_both {
    every i in 0..by_both.size { by_both[i] == max(by_first[i], by_second[i]) }
  }
}

// Whether more than half of a patch's unprotected pixels have a red of 250 or more.
spec fn is_mostly_blown(pixels: [u8], layout: Layout, protection: [u8], patch: Patch) -> Bool {
  layout.fits(pixels.size)
    and protection.size == layout.width * layout.height
    and 2 * sampling.count_reds(Photo { pixels, layout, protection }, patch, 250)
      > sampling.count_reds(Photo { pixels, layout, protection }, patch, 0)
}

// Wherever a blown patch stands among the others, every call answers as they would without it.
pub fn a_blown_patch_has_no_effect(
  before: [u8],
  layout: Layout,
  patches: [Patch],
  at: Size,
  protection: [u8],
  settings: Settings,
) -> ProofOnly<Bool> {
  proved require at < patches.size
  proved require is_mostly_blown(before, layout, protection, patches[at])
  claim if succeeds { result }

  others = patches[..at] + patches[at + 1..]
  var with_it = copy before, without_it = copy before
  retouch(edit with_it, layout, patches, protection, settings)
  retouch(edit without_it, layout, others, protection, settings)
  boxes = find_spots(before, layout, patches, protection, settings.spot_size)
  other_boxes = find_spots(before, layout, others, protection, settings.spot_size)
  skin = find_skin_with_spots(before, layout, patches, protection, settings.spot_size)
  other_skin = find_skin_with_spots(before, layout, others, protection, settings.spot_size)
  spec photo = Photo { pixels: before, layout, protection }
  prove sampling.is_blown(photo, patches[at])
  prove sampling.usable(photo, patches) == sampling.usable(photo, others)
  prove find_skin(before, layout, patches, protection)
    == find_skin(before, layout, others, protection)
  prove boxes == other_boxes
  prove skin == other_skin
  prove with_it == without_it
  proof_only(
    with_it == without_it
      and find_skin(before, layout, patches, protection)
        == find_skin(before, layout, others, protection)
      and boxes == other_boxes
      and skin == other_skin
  )
}

// The feather only matters where the mask is nearer than the feather. Outside the spots' boxes, it
// only holds retouching back.
pub fn the_feather_only_holds_back(
  before: [u8],
  layout: Layout,
  patches: [Patch],
  protection: [u8],
  settings: Settings,
  x: Size,
  y: Size,
  k: Size,
) -> ProofOnly<Bool> {
  proved require x < layout.width, y < layout.height, k < letters(layout.format).size
  claim if succeeds { result }

  boxes = find_spots(before, layout, patches, protection, settings.spot_size)
  var eased = copy before, full = copy before
  retouch(edit eased, layout, patches, protection, settings)
  retouch(edit full, layout, patches, protection, Settings { ..settings, feather: 0 })

  spec i = byte_of(layout, x, y, k)
  prove i / layout.stride == y and i % layout.stride / layout.format.pixel_size == x
  prove layout.pixel_at(i) == y * layout.width + x
  shares = Shares.of(layout, protection, Feather(settings.feather))
  no_shares = Shares.of(layout, protection, 0)
  spec share = shares.of_byte(layout, i)
  prove no_shares.of_byte(layout, i) == limits.whole_share
  prove is_boxed(boxes, x, y) or eased[i] == limits.between(before[i], full[i], share) by {
    unfold retouch
  }

  prove share != limits.whole_share or eased[i] == full[i] by { unfold retouch }

  proof_only(
    (is_boxed(boxes, x, y) or min(before[i], full[i]) <= eased[i] <= max(before[i], full[i]))
      and (eased[i] == full[i] or is_near_mask(layout, protection, x, y, settings.feather))
  )
}
