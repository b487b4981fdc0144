// Works out how each of a spot's pixels should change, so that it ends as the retouched skin around
// it does.

import arrays
import ../limits { Repair }
import ../view { View }
import ./backdrop { Backdrop, Levels, levels_of }
import ./finding { Spot }
import ./noise
import ./shape { Point }
import ./surroundings { Extent }
import ./texture { Texture }

// `before` is the picture that was passed, with no spot counted as skin. `faded` is the same with
// its blotches faded at this strength, which is from 0 to 1.
pub fn propose(spot: Spot, before: View, faded: View, strength: F32, limit: u8) -> List<Repair> {
  Extent { body, own, palette } = spot.extent

  // The nearest skin leaves no ring. It takes a wider band to average grain out.
  thickness = u8((1.0 + palette.grain).to_int_clamped(1, 8))
  sides = backdrop.sides_of(before, body, thickness, point => palette.is_clear(before, point))

  // A pixel keeps the rest of its own color, and gets this. So it goes part of the way to the skin
  // around it, and fades as far as that did.
  skin = Backdrop.of(sides, points => {
    (was, now) = (mean(before, points), mean(faded, points))
    arrays.map([0, 1, 2], c => now[c] - (1.0 - strength) * was[c])
  }) else return []

  // A few specks may add up to a tint by chance, so that's taken out of the core.
  texture = Texture.around(before, body)
  specks = own.map(point => texture.at(before, point))
  var tint: Levels = [0.0; 3], count: F32 = 0.0
  for at, point in own {
    if not spot.core.has(point) { continue }
    for c in 0..3 { tint[c] += specks[at][c] }
    count += 1.0
  }

  var repairs = List<Repair>()
  for at, point in own {
    was = levels_of((before.at(point.x, point.y) else continue).rgb)
    share = if spot.core.has(point) { 1.0 / count } else { 0.0 }
    var change = skin.at(point)
    for c in 0..3 {
      change[c] += strength * (specks[at][c] - share * tint[c] - was[c])
    }

    repairs.push(repair(point, change, limit))
  }

  repairs
}

fn mean(view: View, points: [Point]) -> Levels {
  colors = points.filter_map(point => levels_of((try view.at(point.x, point.y)).rgb))
  arrays.map([0, 1, 2], c => colors.sum(color => color[c]) / F32(colors.size))
}

// Cutting only one channel short would tint the spot, so they shrink together.
inline fn repair(point: Point, change: Levels, limit: u8) -> Repair {
  distance = noise.largest(change)
  share = if distance > F32(limit) { F32(limit) / distance } else { 1.0 }
  [red, green, blue] = arrays.map(change, level => {
    i16((level * share).round_half_even().to_int_clamped(-255, 255))
  })

  Repair { x: point.x, y: point.y, red, green, blue }
}
