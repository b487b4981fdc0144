// Finishes a picture that's been faded. The feather eases that in, and then the spots heal in full.
//
// That takes three steps. Each has spec functions that say what it does to one byte:
// 1. `healing.propose` works out each spot's repairs, while the picture has all of its fading.
//    `proposed_repair` is one pixel's, and `are_as_proposed` says so of a spot's whole list.
// 2. `ease_in` takes each byte back to its share of the fading, which is `limits.between`.
// 3. `heal` has `limits.repair` write each spot in turn. `repair_for_byte` looks a byte up in one
//    spot's list, and `repaired_level` is what that makes of it. Where spots overlap, the last one
//    wins, and that's `healed_level`.
//
// `final_level` puts the three together. Only one share goes into it, which is how proved.stet
// knows that nothing changes beyond the feather. The photographer's limits don't rest on any of
// those, but on `limits.may_repair_to`, which holds whatever is proposed.

import parallel
import ./feather { Shares }
import ./limits { Repair, Share }
import ./picture { Layout }
import ./spots/healing { Source }
import ./spots/shape { Point }
import ./spots/spot { Spot, last_owner, skin_with_spots, skin_without_spots }
import ./view { View }

// `pixels` has all of its fading, and `original` is the picture as it was passed.
pub fn finish(
  edit pixels: [u8],
  original: View,
  spots: [Spot],
  shares: Shares,
  strength: F32,
  limit: u8,
) {
  require pixels.size == original.pixels.size
  proved require shares.fits(original.layout),
    every spot in spots { original.layout.contains(spot.box) }
  spec layout = original.layout
  spec skin_map = skin_with_spots(original, spots)
  claim every i in 0..pixels.size {
    pixels[i] == limits.between(original.pixels[i], old pixels[i], shares.of_byte(layout, i))
      or (limits.may_repair_to(original.pixels, layout, skin_map, limit, i, pixels[i])
        and any spot in spots { layout.has_byte(spot.box, i) })
  }

  // Each byte depends on no share but its own.
  claim every i in 0..pixels.size {
    pixels[i]
      == final_level(original, old pixels, spots, strength, limit, i, shares.of_byte(layout, i))
  }

  if spots.is_empty() {
    ease_in(edit pixels, original.pixels, original.layout, shares)
    return
  }

  unfaded = View { ..original, weights: skin_without_spots(original, spots) }
  source = Source { unfaded, faded: View { ..unfaded, pixels }, strength, limit }
  repairs = parallel.map(spots, spot => healing.propose(spot, source, shares))
  ease_in(edit pixels, original.pixels, original.layout, shares)
  heal(edit pixels, original, spots, repairs, limit)
  prove every i in 0..pixels.size {
    if last_owner(spots, layout, spots.size, i) is some(k) {
      point = point_at(layout, i)
      was = Source { unfaded, faded: View { ..unfaded, pixels: old pixels }, strength, limit }
      limits.repair_for_byte(layout, spots[k].box, repairs[k], i)
        == healing.proposed_repair(spots[k], was, point, shares.at(point.x, point.y))
    }
  }
}

// The level that byte i of a faded picture ends with, if it has this share of the fading.
pub spec fn final_level(
  original: View,
  faded: [u8],
  spots: [Spot],
  strength: F32,
  limit: u8,
  i: Size,
  share: Share,
) -> u8 {
  opaque
  layout = original.layout
  eased = limits.between(original.pixels[i], faded[i], share)
  k = last_owner(spots, layout, spots.size, i) else return eased
  unfaded = View { ..original, weights: skin_without_spots(original, spots) }
  source = Source { unfaded, faded: View { ..unfaded, pixels: faded }, strength, limit }
  repair = healing.proposed_repair(spots[k], source, point_at(layout, i), share)
  skin = skin_with_spots(original, spots)
  limits.repaired_level(original.pixels, layout, skin, repair, limit, i, eased)
}

spec fn point_at(layout: Layout, i: Size) -> Point {
  Point { x: layout.column_at(i), y: layout.row_at(i) }
}

// Leaves each pixel near the mask with its share of what was done to it since `original`.
fn ease_in(edit pixels: [u8], original: [u8], layout: Layout, shares: Shares) {
  require layout.fits(pixels.size), original.size == pixels.size
  proved require shares.fits(layout)
  claim every i in 0..pixels.size {
    pixels[i] == limits.between(original[i], old pixels[i], shares.of_byte(layout, i))
  }

  Layout { width, stride, format, .. } = layout
  parallel.each_index(shares.rows.size, y => {
    edit row = pixels.chunk_up_to(y, stride)[..width * format.pixel_size]
    limits.hold_back(edit row, layout.row(original, y), format, shares.rows[y])
  })
}

// Writes each spot's repairs, in the spots' order.
fn heal(edit pixels: [u8], original: View, spots: [Spot], repairs: [List<Repair?>], limit: u8) {
  require pixels.size == original.pixels.size
  proved require every spot in spots { original.layout.contains(spot.box) }
  proved require repairs.size == spots.size
  proved require every k in 0..spots.size { healing.covers(repairs[k], spots[k]) }
  spec skin_map = skin_with_spots(original, spots)
  claim every i in 0..pixels.size {
    pixels[i] == old pixels[i]
      or (limits.may_repair_to(original.pixels, original.layout, skin_map, limit, i, pixels[i])
        and any spot in spots { original.layout.has_byte(spot.box, i) })
  }

  claim every i in 0..pixels.size {
    pixels[i]
      == healed_level(original, skin_map, spots, repairs, limit, spots.size, i, old pixels[i])
  }

  skin = skin_with_spots(original, spots)
  for at, spot in spots {
    invariant every i in 0..pixels.size {
      pixels[i] == healed_level(original, skin_map, spots, repairs, limit, at, i, old pixels[i])
    }

    limits.repair(edit pixels, original.pixels, original.layout, skin, spot.box, repairs[at], limit)
  }
}

// The level that byte i goes to from this one, by the first `count` spots.
spec fn healed_level(
  original: View,
  skin: [u8],
  spots: [Spot],
  repairs: [List<Repair?>],
  limit: u8,
  count: Int,
  i: Int,
  level: u8,
) -> u8 {
  k = last_owner(spots, original.layout, count, i) else return level
  repair = limits.repair_for_byte(original.layout, spots[k].box, repairs[k], i)
  limits.repaired_level(original.pixels, original.layout, skin, repair, limit, i, level)
}
