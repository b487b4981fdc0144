// Pictures with spots: a few that are drawn by hand, and spots of any kind.

import math { pi }
import random
import ../../src/picture { Patch, Rgb }
import ./blotches { squared }
import ./colors { any_skin, crimson, dark, deep_pink, lash, maroon, pale, pink, rgb }
import ./scene { Scene, box }

// Paints the pixels that are `radius` or less from a center.
pub fn dot(edit scene: Scene, x: Int, y: Int, color: Rgb = pink, radius: Int = 4) {
  for down in max(-radius, -y)..=radius {
    for right in max(-radius, -x)..=radius {
      if right * right + down * down <= radius * radius {
        scene.paint(box(x + right, y + down, 1, 1), color)
      }
    }
  }
}

pub fn dot_at(x: Int, y: Int) -> Patch { box(x - 4, y - 4, 9, 9) }

pub fn pale_skin() -> Scene { squared(pale.calm, pale.calm) }

pub fn three_dots() -> Scene {
  var scene = pale_skin()
  for (x, y) in [(120, 40), (40, 70), (80, 120)] { dot(edit scene, x, y) }
  scene
}

pub fn very_red_dot() -> Scene {
  var scene = pale_skin()
  dot(edit scene, 80, 80, crimson)
  scene
}

pub fn dot_on_a_blotch() -> Scene {
  var scene = squared(pale.calm, pale.flushed)
  dot(edit scene, 80, 80, deep_pink)
  scene
}

// Two lines, a speck, a mole and a block that's 20 across.
pub fn five_marks() -> Scene {
  var scene = pale_skin()
  scene.paint(box(40, 30, 10, 2), pink)
  for x in 110..=117 { scene.paint(box(x, x - 81, 1, 3), pink) }
  scene.paint(box(30, 80, 2, 2), pink)
  dot(edit scene, 30, 130, rgb(120, 60, 55))
  scene.paint(box(100, 100, 20, 20), pink)
  scene
}

// Only the dot at 80, 120 is in the clear.
pub fn four_dots() -> Scene {
  var scene = pale_skin()
  for (x, y) in [(50, 40), (120, 40), (2, 120), (80, 120)] { dot(edit scene, x, y) }
  scene.protect(box(50, 40, 1, 1))
  scene.paint(box(105, 40, 31, 1), lash)
  scene
}

// Skin in a light that rises from left to right, with or without a soft spot.
pub fn sloping_light(has_spot: Bool) -> Scene {
  var scene = pale_skin()
  for i, edit level in scene.pixels {
    (x, y) = (F64(i / 3 % 160), F64(i / 3 / 160))
    cover = if has_spot { ((20.0 - (x - 80.0).hypot(y - 80.0)) / 8.0).clamp(0.0, 1.0) } else { 0.0 }
    light = (0.8 + 0.3 * x / 159.0) * (1.0 - cover * [0.08, 0.28, 0.25][i % 3])
    level = u8((light * [205.0, 155.0, 125.0][i % 3]).round().to_int_clamped(0, 255))
  }

  scene
}

// Dark skin with grain of this many levels either way, with or without a spot.
pub fn grainy_dark_skin(seed: Int, levels: Int, has_spot: Bool) -> Scene {
  var scene = squared(dark.calm, dark.calm), rng = random.new(seed)
  if has_spot { dot(edit scene, 80, 80, maroon, 8) }
  scene.add_grain(edit rng, levels)
  scene
}

// An ellipse, whose sides are measured at half its depth. Its edge takes `softness` of its radius,
// on each side of that, so at 1 it's a cone. It multiplies the channels by its `factors`.
pub data Blemish {
  x: F64,
  y: F64,
  length: F64,
  width: F64,
  angle: F64,
  softness: F64,
  factors: [F64; 3],
}

// What an ordinary spot multiplies the channels by.
pub const spot_factors: [F64; 3] = [0.92, 0.72, 0.75]

// An ordinary, round spot.
pub fn round_spot(x: F64, y: F64, across: F64, softness: F64) -> Blemish {
  Blemish { x, y, length: across, width: across, angle: 0.0, softness, factors: spot_factors }
}

// Any spot of up to this length. Its green, as a share of its red, is at least `least` lower.
pub fn any_spot(edit rng: random.Rng, x: Int, y: Int, longest: Int, least: F64 = 0.1) -> Blemish {
  length = 5.0 + (F64(longest) - 5.0) * rng.float()
  red = 0.77 + 0.23 * rng.float()
  green = red * (1.0 - least - 0.35 * rng.float().powi(2))
  Blemish {
    x: F64(x) + rng.float(),
    y: F64(y) + rng.float(),
    length,
    width: max(length / (1.0 + 0.7 * rng.float()), 5.0),
    angle: pi * rng.float(),
    softness: [0.0, 0.7 * rng.float()][rng.below(2)],
    factors: [red, green, green * (0.95 + 0.15 * rng.float())],
  }
}

// How much of its depth it has at a pixel, from 0 to 1.
pub fn Blemish.cover(self, x: Int, y: Int) -> F64 {
  (right, down) = (F64(x) - @x, F64(y) - @y)
  along = (right * @angle.cos() + down * @angle.sin()) / @length
  across = (down * @angle.cos() - right * @angle.sin()) / @width
  (0.5 + (0.5 - along.hypot(across)) / max(@softness, 0.000001)).clamp(0.0, 1.0)
}

pub fn Blemish.on(self, clear: Scene) -> Scene {
  var scene = clear
  for i in 0..scene.protection.size {
    cover = @cover(i % scene.layout.width, i / scene.layout.width)
    if cover == 0.0 { continue }
    for channel, factor in @factors {
      edit level = scene.pixels[3 * i + channel]
      level = u8((F64(level) * (1.0 - cover * (1.0 - factor))).round().to_int_clamped(0, 255))
    }
  }

  scene
}

// A picture of any complexion that's 72 pixels each way, and is sampled along its top.
pub fn any_cheek(edit rng: random.Rng) -> Scene {
  Scene { ..Scene(72, 72, any_skin(edit rng)), patches: [box(0, 0, 72, 4)] }
}
