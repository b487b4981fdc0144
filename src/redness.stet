// Works out how each pixel should change, so that its tone moves toward the nearby tone.
//
// The change depends on the tones, so neighbors get nearly the same one, and the texture is carried
// over. A pixel's own color can only cut it short, where it would go past the nearby tone.

import ./color { Color, FineRgb, ramp }
import ./grain { Gap }
import ./limits { Change, no_change }
import ./picture { Format, Rgb }
import ./tones { Reading }

// Skin varies a little everywhere. The pull eases in between these two amounts of extra redness.
const usual_excess: F32 = 0.005
const unusual_excess: F32 = 0.02

// A crease is redder than the skin around it too, but unlike a blotch it's darker in the red
// channel. This much redness for each unit of darkness belongs to the crease, and is left there.
const redness_per_depth: F32 = 0.6

// A blotch darkens the red channel a little too, so this much broad darkness explains nothing.
const blotch_depth: F32 = 0.03

// Grain may take one pixel's green this many levels past the nearby tone. With less, the paler half
// of the grain would be flattened.
const grain_allowance: F32 = 3.0

// Blue's is less, since the nearby tone can have a little more blue than the clear skin does.
const blue_allowance: F32 = 2.0

// Each level of heavy grain adds this much to those allowances.
const allowance_per_level: F32 = 1.5

// A blotch of one hue ends right at the nearby blue. If its average couldn't go this many levels
// past that, grain would often cut it short, and leave it yellowish.
const blue_slack: F32 = 1.0

// Heavy grain shows even in the average, where it makes clear skin look like a faint blotch. So for
// each level of it, a change stops this much short of the nearby tone.
const margin_per_level: F32 = 0.6

// Proposes a change for each pixel of a row. `gap` is the skin's grain, and `strength` is from 0
// to 1.
pub simd fn propose(
  row: [u8],
  format: Format,
  skin: [u8],
  row_tones: tones.Row,
  gap: Gap,
  strength: F32,
  limit: u8,
) -> List<Change> {
  require row.size == skin.size * format.pixel_size
  proved require row_tones.width() == skin.size
  claim result.size == skin.size

  smooth = grain.narrow_average(row, format, skin, gap)
  var changes = List.filled(skin.size, no_change)
  for x, certainty in skin {
    if certainty == 0 { continue }
    rgb = format.read(row, x)
    reading = row_tones.at(x, rgb) else continue
    if reading.tone.redness - reading.nearby.redness <= usual_excess { continue }
    changes[x] =
      pull(rgb, smooth.at(x), reading, gap, strength * F32(certainty) / 255.0, F32(limit))
  }

  changes
}

// `smooth` is the pixel without its grain.
inline fn pull(
  rgb: Rgb,
  smooth: FineRgb,
  reading: Reading,
  gap: Gap,
  strength: F32,
  limit: F32,
) -> Change {
  Reading { tone, nearby, dip, clear_blueness } = reading
  excess = tone.redness - nearby.redness
  depth = nearby.lightness - tone.lightness
  unexplained = excess - redness_per_depth * max(max(depth - blotch_depth, dip), 0.0)
  amount = strength * ramp(unexplained, usual_excess, unusual_excess) * unexplained / excess

  // Red holds the face's shading, so it stays, and green and blue are brought into line with it.
  // Blue moves no farther than the redness does.
  blue_shift = (excess + tone.yellowness - nearby.yellowness).clamp(-excess, excess)

  // A step in proportion to the pixel's own level would multiply the grain, by three in a very deep
  // blotch.
  green = color.step(smooth.green, amount * excess)
  blue = color.step(smooth.blue, amount * blue_shift)

  // The margin comes off every change, and not just those that the nearby tone cuts short.
  // Otherwise a crease, which has room to spare, would rise more than the skin beside it.
  margin = strength * margin_per_level * F32(grain.heaviness(gap))
  room = min(max(green - margin, 0.0), strength * headroom(rgb, smooth, nearby, gap))

  // Cutting only one channel short would tint the skin, so both shrink together.
  share = min(share_that_fits(max(green, blue.abs()), limit), share_that_fits(green, room))

  // Where two reds meet, the tone blends their hues, and asks for blue that the purpler one never
  // lost. So blue has a stop of its own, which doesn't hold green back.
  blue_room = strength * blue_headroom(rgb, smooth, clear_blueness, gap)

  // Green's stop only keeps clear skin from losing its blue if blue falls no farther than green
  // rises. So it falls farther only until it's just under the clear skin's.
  blue_floor = color.blue_shortfall(FineRgb.of(rgb), clear_blueness) - blue_allowance
  blue_change = max(min(blue * share, blue_room), min(blue_floor, -green * share))
  Change {
    green: u8((green * share).round_half_even().to_int_clamped(0, 255)),
    blue: i16(blue_change.round_half_even().to_int_clamped(-255, 255)),
  }
}

// Returns how many levels green can rise before the pixel passes the nearby tone. The tone can't
// tell, since a blotch's edge hardly shows in the guide, and so it's blurred over the clear skin.
inline fn headroom(rgb: Rgb, smooth: FineRgb, nearby: Color, gap: Gap) -> F32 {
  heaviness = F32(grain.heaviness(gap))
  average = color.green_shortfall(smooth, nearby.redness) - margin_per_level * heaviness

  // A faint blotch can pass for grain and get into the average, so the pixel is asked too.
  allowance = grain_allowance + allowance_per_level * heaviness
  own = color.green_shortfall(FineRgb.of(rgb), nearby.redness) + allowance
  max(min(average, own), 0.0)
}

// Returns how many levels blue can rise before the pixel passes the clear skin.
inline fn blue_headroom(rgb: Rgb, smooth: FineRgb, blueness: F32, gap: Gap) -> F32 {
  heaviness = F32(grain.heaviness(gap))
  average = color.blue_shortfall(smooth, blueness) + blue_slack - margin_per_level * heaviness
  allowance = blue_allowance + allowance_per_level * heaviness
  own = color.blue_shortfall(FineRgb.of(rgb), blueness) + allowance
  max(min(average, own), 0.0)
}

inline fn share_that_fits(distance: F32, room: F32) -> F32 {
  if distance > room { room / distance } else { 1.0 }
}
