// The colors that the tests draw with.

import random
import ../../src/picture { Rgb }

pub fn rgb(red: u8, green: u8, blue: u8) -> Rgb { Rgb { red, green, blue } }

// A skin tone, and the same skin where it's flushed.
pub data Complexion { calm: Rgb, flushed: Rgb }

pub const pale = Complexion { calm: rgb(240, 205, 190), flushed: rgb(236, 178, 172) }
pub const tan = Complexion { calm: rgb(205, 155, 125), flushed: rgb(202, 134, 113) }
pub const dark = Complexion { calm: rgb(105, 68, 52), flushed: rgb(103, 57, 47) }

// The color that's this share of the way from one to the other, in whole levels.
pub fn blend(from: Rgb, to: Rgb, share: F64) -> Rgb {
  rgb(
    between(from.red, to.red, share),
    between(from.green, to.green, share),
    between(from.blue, to.blue, share),
  )
}

fn between(from: u8, to: u8, share: F64) -> u8 {
  u8((F64(from) + (F64(to) - F64(from)) * share).round().to_int() else panic("this is a level"))
}

// The largest difference in any channel.
pub fn distance(a: Rgb, b: Rgb) -> Int {
  max(max((Int(a.red) - b.red).abs(), (Int(a.green) - b.green).abs()), (Int(a.blue) - b.blue).abs())
}

// Any complexion, from very dark to the palest that can be sampled.
pub fn any_skin(edit rng: random.Rng) -> Rgb {
  red = min(60 + rng.below(191), 249)
  green = red * (62 + rng.below(27)) / 100
  rgb(u8(red), u8(green), u8(green * (75 + rng.below(25)) / 100))
}

// Any color that has room for a blotch and for grain, be it green, blue or gray.
pub fn any_color(edit rng: random.Rng) -> Rgb {
  rgb(u8(min(40 + rng.below(211), 249)), u8(40 + rng.below(211)), u8(40 + rng.below(211)))
}

// The same skin where blood takes this many percent of its green. Skin that has lost about a
// quarter no longer passes for skin, unless it's sampled.
pub fn reddened(skin: Rgb, percent: Int) -> Rgb {
  Rgb { red, green, blue } = skin
  blend(skin, rgb(red - red / 8, 0, blue / 4), F64(percent) / 100.0)
}
