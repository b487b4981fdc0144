// Finishes a picture that's been faded. The feather eases that in, and then the spots heal in full.

import parallel
import ./feather { Shares }
import ./limits { Repair, Share }
import ./picture { Layout }
import ./spots/healing
import ./spots/shape { Point }
import ./spots/spot { Spot, last_owner, skin_with_spots, skin_without_spots }
import ./view { View }

// `before` is the picture as it was passed.
pub fn finish(
  edit pixels: [u8],
  before: View,
  spots: [Spot],
  shares: Shares,
  strength: F32,
  limit: u8,
) {
  require pixels.size == before.pixels.size
  proved require shares.fits(before.layout),
    every spot in spots { before.layout.contains(spot.box) }
  spec skin_map = skin_with_spots(before, spots)
  claim every i in 0..pixels.size {
    pixels[i] == limits.between(before.pixels[i], old pixels[i], shares.of_byte(before.layout, i))
      or (limits.is_repair(before.pixels, before.layout, skin_map, limit, i, pixels[i])
        and any spot in spots { before.layout.has_byte(spot.box, i) })
  }

  // Each byte depends on no share but its own.
  claim every i in 0..pixels.size {
    pixels[i]
      == finished(before, old pixels, spots, strength, limit, i, shares.of_byte(before.layout, i))
  }

  if spots.is_empty() {
    ease_in(edit pixels, before.pixels, before.layout, shares)
    return
  }

  // A spot reads skin that has all of its fading, and takes no color from the next one.
  around = View { ..before, weights: skin_without_spots(before, spots) }
  faded = View { ..around, pixels }
  repairs =
    parallel.map(spots, spot => healing.propose(spot, around, faded, shares, strength, limit))
  ease_in(edit pixels, before.pixels, before.layout, shares)
  heal(edit pixels, before, spots, repairs, limit)
  prove every i in 0..pixels.size {
    if last_owner(spots, before.layout, spots.size, i) is some(k) {
      point = point_at(before.layout, i)
      (was, share) = (View { ..around, pixels: old pixels }, shares.at(point.x, point.y))
      limits.repair_in(before.layout, spots[k].box, repairs[k], i)
        == healing.repair_of(spots[k], around, was, strength, limit, point, share)
    }
  }
}

// The level that byte i of a faded picture ends with, if it has this share of the fading.
pub spec fn finished(
  before: View,
  faded: [u8],
  spots: [Spot],
  strength: F32,
  limit: u8,
  i: Size,
  share: Share,
) -> u8 {
  opaque
  layout = before.layout
  level = limits.between(before.pixels[i], faded[i], share)
  k = last_owner(spots, layout, spots.size, i) else return level
  around = View { ..before, weights: skin_without_spots(before, spots) }
  (after, skin) = (View { ..around, pixels: faded }, skin_with_spots(before, spots))
  change = healing.repair_of(spots[k], around, after, strength, limit, point_at(layout, i), share)
  limits.repaired(before.pixels, layout, skin, change, limit, i, level)
}

spec fn point_at(layout: Layout, i: Size) -> Point {
  Point { x: layout.column_at(i), y: layout.row_at(i) }
}

fn heal(edit pixels: [u8], before: View, spots: [Spot], repairs: [List<Repair?>], limit: u8) {
  require pixels.size == before.pixels.size
  proved require every spot in spots { before.layout.contains(spot.box) }
  proved require repairs.size == spots.size
  proved require every k in 0..spots.size { healing.covers(repairs[k], spots[k]) }
  spec skin_map = skin_with_spots(before, spots)
  claim every i in 0..pixels.size {
    pixels[i] == old pixels[i]
      or (limits.is_repair(before.pixels, before.layout, skin_map, limit, i, pixels[i])
        and any spot in spots { before.layout.has_byte(spot.box, i) })
  }

  claim every i in 0..pixels.size {
    pixels[i] == healed(before, skin_map, spots, repairs, limit, spots.size, i, old pixels[i])
  }

  skin = skin_with_spots(before, spots)
  for at, spot in spots {
    invariant every i in 0..pixels.size {
      pixels[i] == healed(before, skin_map, spots, repairs, limit, at, i, old pixels[i])
    }

    limits.repair(edit pixels, before.pixels, before.layout, skin, spot.box, repairs[at], limit)
  }
}

// The level that byte i goes to from this one, by the first `count` spots.
spec fn healed(
  before: View,
  skin: [u8],
  spots: [Spot],
  repairs: [List<Repair?>],
  limit: u8,
  count: Int,
  i: Int,
  level: u8,
) -> u8 {
  k = last_owner(spots, before.layout, count, i) else return level
  change = limits.repair_in(before.layout, spots[k].box, repairs[k], i)
  limits.repaired(before.pixels, before.layout, skin, change, limit, i, level)
}

// Leaves each pixel near the mask with its share of what was done to it since `before`.
fn ease_in(edit pixels: [u8], before: [u8], layout: Layout, shares: Shares) {
  require layout.fits(pixels.size), before.size == pixels.size
  proved require shares.fits(layout)
  claim every i in 0..pixels.size {
    pixels[i] == limits.between(before[i], old pixels[i], shares.of_byte(layout, i))
  }

  Layout { width, stride, format, .. } = layout
  parallel.each_index(shares.rows.size, y => {
    edit row = pixels.chunk_up_to(y, stride)[..width * format.pixel_size]
    limits.hold_back(edit row, layout.row(before, y), format, shares.rows[y])
  })
}
