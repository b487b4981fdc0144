// Works out how each of a spot's pixels should change, so that it ends as the retouched skin that
// it lies on does.

import ../feather { Shares }
import ../limits { Repair, Share, whole_share }
import ../view { View }
import ./backdrop { Backdrop }
import ./levels { Levels, by_channel, largest, levels_at, levels_of, means }
import ./shape { Point }
import ./spot { Spot }
import ./texture { Texture }

// What every spot is healed from, and how far. No spot counts as skin in either picture.
pub data Source {
  // The picture as it was passed.
  unfaded: View,
  // The same with its blotches faded at this strength, and with no feather.
  faded: View,
  // From 0 to 1.
  strength: F32,
  limit: u8,
}

// Returns an item for each pixel of a spot's box, row by row.
pub simd fn propose(spot: Spot, source: Source, shares: Shares) -> List<Repair?> {
  proved require source.unfaded.layout.contains(spot.box), shares.fits(source.unfaded.layout)
  claim covers(result, spot)
  claim are_as_proposed(result, result.size, spot, source, shares)

  Spot { box, own, .. } = spot
  cure = Cure.of(spot, source)
  var repairs = List<Repair?>.filled(own.size, none)
  for at, is_own in own {
    invariant every k in 0..own.size { (repairs[k] is not none) == (k < at and own[k]) }
    invariant are_as_proposed(repairs, at, spot, source, shares)

    if not is_own { continue }
    point = Point { x: box.x + at % box.width, y: box.y + at / box.width }
    repairs[at] = cure.repair(spot, source, point, shares.at(point.x, point.y))
  }

  repairs
}

// Whether there's a repair for each of a spot's own pixels, and for no other.
pub spec fn covers(repairs: [Repair?], spot: Spot) -> Bool {
  repairs.size == spot.own.size
    and every at in 0..repairs.size { (repairs[at] is not none) == spot.own[at] }
}

// The repair of one of a spot's own pixels, if it has this share. It isn't told any other share.
pub spec fn proposed_repair(spot: Spot, source: Source, point: Point, share: Share) -> Repair {
  opaque
  Cure.of(spot, source).repair(spot, source, point, share)
}

// Whether each of the first `count` repairs is the proposed one for its own pixel's share.
pub spec fn are_as_proposed(
  repairs: [Repair?],
  count: Int,
  spot: Spot,
  source: Source,
  shares: Shares,
) -> Bool {
  every at in 0..count {
    point = Point { x: spot.box.x + at % spot.box.width, y: spot.box.y + at / spot.box.width }
    not spot.own[at]
      or repairs[at] == proposed_repair(spot, source, point, shares.at(point.x, point.y))
  }
}

// What a spot takes from the skin around it.
type Cure {
  // A pixel keeps the rest of its own color, and gets this. So it goes part of the way to the skin
  // around it, and fades as far as that did.
  skin: Backdrop?,
  // How far that was.
  fading: Backdrop?,
  texture: Texture,
  // A few specks may add up to a tint by chance, so this is taken out of the core.
  tint: Levels,
}

fn Cure.of(spot: Spot, source: Source) -> Cure {
  Source { unfaded, strength, .. } = source
  Spot { body, palette, .. } = spot
  core = spot.mark.core

  // The nearest skin leaves no ring. It takes a wider band to average grain out.
  thickness = u8((1.0 + palette.grain_levels).to_int_clamped(1, 8))
  sides = backdrop.sides_of(unfaded, body, thickness, point => palette.is_clear(unfaded, point))
  texture = Texture.around(unfaded, palette, body, spot.own.size)
  Cure {
    skin: Backdrop.of(core.middle(), sides, points => gain(source, points, 1.0 - strength)),
    fading: Backdrop.of(core.middle(), sides, points => gain(source, points, 1.0)),
    tint: means(core.points(), point => texture.at(point)),
    texture,
  }
}

// The faded color of some pixels, less this part of the color that they had.
fn gain(source: Source, points: [Point], part: F32) -> Levels {
  was = means(points, point => levels_at(source.unfaded, point))
  now = means(points, point => levels_at(source.faded, point))
  by_channel(c => now[c] - part * was[c])
}

// Returns the repair of a pixel that has this share of the fading.
inline fn Cure.repair(self, spot: Spot, source: Source, point: Point, share: Share) -> Repair {
  require source.unfaded.layout.has(point.x, point.y)

  Source { unfaded, strength, limit, .. } = source
  was = levels_of(unfaded.layout.format.read(unfaded.layout.row(unfaded.pixels, point.y), point.x))
  speck = @texture.at(point)
  in_core: F32 = if spot.mark.core.has(point) { 1.0 } else { 0.0 }

  // In a dense rash, all of the skin in sight may be some spot's own.
  var change = @skin?.at(point) else by_channel(c => strength * spot.palette.skin.at(point)[c])
  for c in 0..3 {
    change[c] += strength * (speck[c] - in_core * @tint[c] - was[c])
  }

  // The feather holds back the fading of the skin under a spot, and none of its healing.
  if share < whole_share and @fading?.at(point) is some(levels) {
    for c, level in levels {
      change[c] -= level * F32(whole_share - share) / F32(whole_share)
    }
  }

  within_limit(change, limit)
}

// Cutting only one channel short would tint the spot, so they shrink together.
inline fn within_limit(change: Levels, limit: u8) -> Repair {
  distance = largest(change)
  share = if distance > F32(limit) { F32(limit) / distance } else { 1.0 }
  [red, green, blue] = by_channel(c => change[c] * share)
  Repair { red: whole(red), green: whole(green), blue: whole(blue) }
}

inline fn whole(levels: F32) -> i16 { i16(levels.round_half_even().to_int_clamped(-255, 255)) }
