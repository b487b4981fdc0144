// Works out how each of a spot's pixels should change, so that it ends as the retouched skin that
// it lies on does.

import ../limits { Repair }
import ../view { View }
import ./backdrop { Backdrop, Levels, by_channel, levels_of }
import ./finding { Spot }
import ./noise
import ./shape { Point }
import ./palette { levels_at }
import ./texture { Texture }

// `before` is the picture that was passed, with no spot counted as skin. `faded` is the same with
// its blotches faded at this strength, which is from 0 to 1.
// Returns an item for each pixel of its box, row by row.
pub simd fn propose(
  spot: Spot,
  before: View,
  faded: View,
  strength: F32,
  limit: u8,
) -> List<Repair?> {
  proved require before.layout.contains(spot.box)
  claim result.size == spot.own.size

  Spot { box, own, body, palette, .. } = spot
  core = spot.mark.core

  // The nearest skin leaves no ring. It takes a wider band to average grain out.
  thickness = u8((1.0 + palette.grain).to_int_clamped(1, 8))
  sides = backdrop.sides_of(before, body, thickness, point => palette.is_clear(before, point))

  // A pixel keeps the rest of its own color, and gets this. So it goes part of the way to the skin
  // around it, and fades as far as that did.
  skin = Backdrop.of(core.middle(), sides, points => {
    was = mean(points, point => levels_at(before, point))
    now = mean(points, point => levels_at(faded, point))
    by_channel(c => now[c] - (1.0 - strength) * was[c])
  })

  // A few specks may add up to a tint by chance, so that's taken out of the core.
  texture = Texture.around(before, palette, body, own.size)
  tint = mean(core.points(), point => texture.at(point))
  var repairs = List<Repair?>.filled(own.size, none)
  for y in box.y..box.y + box.height {
    row = before.layout.row(before.pixels, y)
    for x in box.x..box.x + box.width {
      at = (y - box.y) * box.width + x - box.x
      if not own[at] { continue }
      point = Point { x, y }
      (was, speck) = (levels_of(before.layout.format.read(row, x)), texture.at(point))
      share: F32 = if core.has(point) { 1.0 } else { 0.0 }

      // In a dense rash, all of the skin in sight may be some spot's own.
      var change = skin?.at(point) else by_channel(c => strength * palette.skin.at(point)[c])
      for c in 0..3 {
        change[c] += strength * (speck[c] - share * tint[c] - was[c])
      }

      repairs[at] = within_limit(change, limit)
    }
  }

  repairs
}

inline fn mean(points: [Point], read_at: fn(Point) -> Levels?) -> Levels {
  var total: Levels = [0.0; 3], count: F32 = 0.0
  for point in points {
    levels = read_at(point) else continue
    for c, level in levels { total[c] += level }
    count += 1.0
  }

  by_channel(c => total[c] / count)
}

// Cutting only one channel short would tint the spot, so they shrink together.
inline fn within_limit(change: Levels, limit: u8) -> Repair {
  distance = noise.largest(change)
  share = if distance > F32(limit) { F32(limit) / distance } else { 1.0 }
  [red, green, blue] = by_channel(c => change[c] * share)
  Repair { red: whole(red), green: whole(green), blue: whole(blue) }
}

inline fn whole(levels: F32) -> i16 { i16(levels.round_half_even().to_int_clamped(-255, 255)) }
