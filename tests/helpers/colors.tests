// The colors that the tests draw with.

import random
import ../../src/picture { Rgb }

pub fn rgb(red: u8, green: u8, blue: u8) -> Rgb { Rgb { red, green, blue } }

// A skin tone, and the same skin where it's flushed.
pub data Complexion { calm: Rgb, flushed: Rgb }

pub const pale = Complexion { calm: rgb(240, 205, 190), flushed: rgb(236, 178, 172) }
pub const tan = Complexion { calm: rgb(205, 155, 125), flushed: rgb(202, 134, 113) }
pub const dark = Complexion { calm: rgb(105, 68, 52), flushed: rgb(103, 57, 47) }

pub const black = rgb(0, 0, 0)
pub const white = rgb(255, 255, 255)

// Cloth. Ashen is a little darker in red than pale skin, and white is a little brighter.
pub const white_cloth = rgb(245, 245, 243)
pub const ashen_cloth = rgb(236, 236, 240)
pub const gray_cloth = rgb(100, 100, 100)
pub const blue_cloth = rgb(170, 200, 235)
pub const slate_cloth = rgb(170, 190, 230)
pub const azure_cloth = rgb(150, 190, 230)
pub const rose_cloth = rgb(245, 180, 215)
pub const pink_cloth = rgb(240, 178, 200)

// These look the same on any skin.
pub const lash = rgb(30, 20, 18)
pub const bead = rgb(180, 200, 235)
pub const birthmark = rgb(190, 60, 75)

// Pale skin in other lights, and what lies on it.
pub const blown = rgb(255, 246, 228)
pub const shadow = rgb(168, 144, 133)
pub const lips = rgb(216, 119, 125)
pub const white_head = rgb(245, 225, 200)

// A crease in pale skin: where that's clear, in a blotch, and across a blown highlight.
pub const fold = rgb(200, 155, 142)
pub const flushed_fold = rgb(197, 135, 129)
pub const lit_fold = rgb(235, 185, 170)

// A spot: on pale skin, on a blotch there, too red to pass for skin, and on dark skin.
pub const pink = rgb(222, 150, 142)
pub const deep_pink = rgb(215, 125, 122)
pub const crimson = rgb(200, 105, 105)
pub const maroon = rgb(97, 50, 40)

// The color that's this share of the way from one to the other, in whole levels.
pub fn blend(from: Rgb, to: Rgb, share: F64) -> Rgb {
  rgb(
    between(from.red, to.red, share),
    between(from.green, to.green, share),
    between(from.blue, to.blue, share),
  )
}

fn between(from: u8, to: u8, share: F64) -> u8 {
  u8((F64(from) + (F64(to) - F64(from)) * share).round().to_int() else panic("this is a level"))
}

// Multiplies each channel by its own factor.
pub fn dimmed(color: Rgb, factors: [F64; 3]) -> Rgb {
  [red, green, blue] = factors
  rgb(between(0, color.red, red), between(0, color.green, green), between(0, color.blue, blue))
}

// Leaves this much of the light in every channel.
pub fn shaded(color: Rgb, light: F64) -> Rgb { dimmed(color, [light; 3]) }

// A crease leaves `light` of the red, and less of green and blue, so it's redder than the skin. At
// a warmth of 1, it would be plain shade.
pub fn creased(color: Rgb, light: F64, warmth: F64 = 1.45) -> Rgb {
  dimmed(color, [light, light.pow(warmth), light.pow(warmth)])
}

// The largest difference in any channel.
pub fn distance(a: Rgb, b: Rgb) -> Int {
  max(max((Int(a.red) - b.red).abs(), (Int(a.green) - b.green).abs()), (Int(a.blue) - b.blue).abs())
}

// Any complexion, from very dark to the palest that can be sampled.
pub fn any_skin(edit rng: random.Rng) -> Rgb {
  red = min(60 + rng.below(191), 249)
  green = red * (62 + rng.below(27)) / 100
  rgb(u8(red), u8(green), u8(green * (75 + rng.below(25)) / 100))
}

// Any color that has room for a blotch and for grain, be it green, blue or gray.
pub fn any_color(edit rng: random.Rng) -> Rgb {
  rgb(u8(min(40 + rng.below(211), 249)), u8(40 + rng.below(211)), u8(40 + rng.below(211)))
}

// The same skin where blood takes this many percent of its green. Skin that has lost about a
// quarter no longer passes for skin, unless it's sampled.
pub fn reddened(skin: Rgb, percent: Int) -> Rgb {
  Rgb { red, green, blue } = skin
  blend(skin, rgb(red - red / 8, 0, blue / 4), F64(percent) / 100.0)
}
