// The only code that writes to the picture. The filters propose changes, and the photographer's
// limits are enforced here, in whole numbers, whatever they propose.

import ./picture { Format, Layout, Patch, green_at }

// How far fading moves each channel of a pixel. There's no way to touch red, or to ask for less
// green.
pub data Change { green: u8, blue: i16 }

pub const no_change = Change { green: 0, blue: 0 }

// Whether the byte at this offset in a row may go from one level to another.
pub spec fn is_allowed(
  format: Format,
  skin: [u8],
  limit: Int,
  offset: Int,
  from: Int,
  to: Int,
) -> Bool {
  x = offset / format.pixel_size
  channel = offset % format.pixel_size
  to == from
    or (0 <= x < skin.size
      and skin[x] != 0
      and -limit <= to - from <= limit
      and (channel == format.blue_at or (channel == green_at and to > from)))
}

// Changes the pixels of one row that have a weight in `skin`.
pub fn apply(edit row: [u8], format: Format, skin: [u8], changes: [Change], limit: u8) {
  require row.size == skin.size * format.pixel_size, changes.size == skin.size
  claim every i in 0..row.size { is_allowed(format, skin, limit, i, old row[i], row[i]) }

  for x, change in changes {
    if skin[x] == 0 { continue }
    at = x * format.pixel_size
    row[at + green_at] = moved(row[at + green_at], change.green, limit)
    row[at + format.blue_at] = moved(row[at + format.blue_at], change.blue, limit)
  }
}

// How far healing moves each channel of a pixel, from the original picture as it was passed.
pub data Repair { red: i16, green: i16, blue: i16 }

// Whether healing may leave byte i at this level: it's a color of some skin, and within the limit.
pub spec fn may_repair_to(
  original: [u8],
  layout: Layout,
  skin: [u8],
  limit: Int,
  i: Int,
  to: Int,
) -> Bool {
  layout.pixel_at(i) is some(pixel)
    and 0 <= pixel < skin.size
    and skin[pixel] != 0
    and layout.channel_at(i) < 3
    and -limit <= to - original[i] <= limit
}

// Repairs the pixels in a box that have a weight in `skin`. They start again from `original`, so
// one limit covers healing and whatever was done to them already.
pub fn repair(
  edit pixels: [u8],
  original: [u8],
  layout: Layout,
  skin: [u8],
  box: Patch,
  repairs: [Repair?],
  limit: u8,
) {
  require layout.fits(pixels.size), original.size == pixels.size
  require skin.size == layout.width * layout.height
  require layout.contains(box), repairs.size == box.width * box.height
  claim every i in 0..pixels.size {
    pixels[i] == old pixels[i]
      or (layout.has_byte(box, i) and may_repair_to(original, layout, skin, limit, i, pixels[i]))
  }

  claim every i in 0..pixels.size {
    change = repair_for_byte(layout, box, repairs, i)
    pixels[i] == repaired_level(original, layout, skin, change, limit, i, old pixels[i])
  }

  spec goal = List.filled_by(pixels.size, i => {
    change = repair_for_byte(layout, box, repairs, i)
    repaired_level(original, layout, skin, change, limit, i, pixels[i])
  })

  format = layout.format
  for y in box.y..box.y + box.height {
    for x in box.x..box.x + box.width {
      invariant every i in 0..pixels.size {
        is_done = (layout.row_at(i), layout.column_at(i)) < (y, x)
        pixels[i] == if is_done { goal[i] } else { old pixels[i] }
      }

      at = y * layout.stride + x * format.pixel_size
      proof picture.bytes_of(layout, pixels.size, x, y)
      Repair { red, green, blue } = repairs[(y - box.y) * box.width + x - box.x] else continue
      if skin[y * layout.width + x] == 0 { continue }
      pixels[at + format.red_at] = moved(original[at + format.red_at], red, limit)
      pixels[at + green_at] = moved(original[at + green_at], green, limit)
      pixels[at + format.blue_at] = moved(original[at + format.blue_at], blue, limit)
    }
  }
}

// The repair that a box has for the pixel of byte i.
pub spec fn repair_for_byte(layout: Layout, box: Patch, repairs: [Repair?], i: Int) -> Repair? {
  repairs[try layout.place_in(box, i)]
}

// The level that byte i goes to from this one, if its pixel has this repair.
pub spec fn repaired_level(
  original: [u8],
  layout: Layout,
  skin: [u8],
  change: Repair?,
  limit: u8,
  i: Int,
  level: u8,
) -> u8 {
  Repair { red, green, blue } = change else return level
  pixel = layout.pixel_at(i) else return level
  channel = layout.channel_at(i)
  if channel == 3 or skin[pixel] == 0 { return level }
  if channel == green_at { return moved(original[i], green, limit) }
  moved(original[i], if channel == layout.format.red_at { red } else { blue }, limit)
}

// How much of its change a pixel keeps. The steps are much finer than a level of any change.
pub const whole_share = 4096
pub type Share = u16 where it <= whole_share

// Takes each pixel of a row back toward `original`, until it has its share of the change.
pub simd fn hold_back(edit row: [u8], original: [u8], format: Format, shares: [Share]) {
  require row.size == shares.size * format.pixel_size, original.size == row.size
  claim every i in 0..row.size {
    row[i] == held_back(format, shares, i, original[i], old row[i])
  }

  for x, share in shares {
    if share == whole_share { continue }
    for channel in 0..3 {
      at = x * format.pixel_size + channel
      row[at] = between(original[at], row[at], share)
    }
  }
}

// The level that the byte at this offset in a row is left with. Alpha isn't touched.
pub spec fn held_back(format: Format, shares: [Share], offset: Int, from: u8, to: u8) -> u8 {
  x = offset / format.pixel_size
  if 0 <= x < shares.size and offset % format.pixel_size < 3 {
    between(from, to, shares[x])
  } else {
    to
  }
}

pub inline fn between(from: u8, to: u8, share: Share) -> u8 {
  claim min(from, to) <= result <= max(from, to)
  claim if share == whole_share { result == to }

  u8((Int(from) * (whole_share - share) + Int(to) * share + whole_share / 2) / whole_share)
}

fn moved(level: u8, distance: Int, limit: u8) -> u8 {
  u8((level + distance.clamp(-Int(limit), limit)).clamp(0, 255))
}
