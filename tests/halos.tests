// Fading a blotch doesn't bleach the clear skin around it.

import random
import ../gentleskin { Settings }
import ../src/picture { Rgb }
import ./scene { Scene, any_skin, box, distance, pale, reddened, rgb, squared, tan, usual }

// Clear skin moves by at most 3 levels, and nothing ends more than 3 levels past its green.
pub fn has_no_halo(before: Scene, after: Scene, clear: Rgb) -> Bool {
  every y in 0..before.layout.height {
    every x in 0..before.layout.width {
      Int(after.at(x, y).green) - clear.green <= 3
        and (before.at(x, y) != clear or distance(after.at(x, y), clear) <= 3)
    }
  }
}

test "a hard-edged blotch fades with no halo" {
  before = squared(pale.calm, pale.flushed)
  after = before.retouched(Settings { ..usual, radius: each(40, 60, 120) })
  expect has_no_halo(before, after, pale.calm)
  expect after.at(80, 80).green >= 197
}

test "a blotch on tan skin fades with no halo" {
  before = squared(tan.calm, tan.flushed)
  after = before.retouched(usual)
  expect has_no_halo(before, after, tan.calm)
  expect after.at(80, 80).green >= 151
}

test "a soft-edged blotch fades with no halo" {
  var before = squared(pale.calm, pale.calm)
  before.paint_round(80, 80, 16, 24, rgb(234, 166, 163))
  after = before.retouched(usual)
  expect has_no_halo(before, after, pale.calm)
  expect after.at(80, 80).green >= 197
}

test "a blotch still fades right up to a lash" {
  var before = squared(pale.calm, pale.flushed)
  lash = rgb(30, 20, 18)
  before.paint(box(40, 80, 80, 1), lash)
  skin = before.skin()
  after = before.retouched(usual)
  for x in 40..120 { expect skin[80 * 160 + x] == 0 and after.at(x, 80) == lash }
  expect after.at(80, 79).green >= 197
}

type Radius = Int where 1 <= it <= 100

const side = 72

// Evenly lit skin with blotches of any depth, whose edges are hard or soft. They may overlap, or
// leave narrow gaps, and one may have a thin line of clear skin through it.
pub fn any_blotches(edit rng: random.Rng, clear: Rgb) -> Scene {
  var scene = Scene { ..Scene(side, side, clear), patches: [box(0, 0, side, 4)] }
  for _ in 0..=rng.below(4) {
    color = reddened(clear, 1 + rng.below(30))
    (x, y) = (rng.below(side - 24), 24 + rng.below(side - 48))
    if rng.below(2) == 0 {
      scene.paint(box(x, y, 1 + rng.below(24), 1 + rng.below(24)), color)
    } else {
      inner = rng.below(11)
      scene.paint_round(x + 12, y, inner, inner + 1 + rng.below(10), color)
    }
  }

  if rng.below(2) == 0 {
    scene.paint(box(rng.below(side - 24), 0, 1 + rng.below(2), side), clear)
  }

  scene
}

// The tests below would pass if nothing faded.
test "the generated blotches do fade, with grain and without" {
  (radius, grain) = (each(30, 100), each(0, 3))
  var lost = 0, regained = 0
  for seed in 0..20 {
    var rng = random.new(seed)
    clear = any_skin(edit rng)
    var before = any_blotches(edit rng, clear)
    lost += side * side * clear.green - before.total_green()
    before.add_grain(edit rng, grain)
    regained += before.retouched(Settings { ..usual, radius }).total_green() - before.total_green()
  }

  expect regained >= lost / 3
}

test "no blotches leave a halo, on any complexion and at any radius" (seed: Int, radius: Radius) {
  var rng = random.new(seed)
  clear = any_skin(edit rng)
  before = any_blotches(edit rng, clear)
  settings = Settings { strength: each(100, 60), limit: 255, radius }
  expect has_no_halo(before, before.retouched(settings), clear)
}

// The mean of one channel over the 5 by 5 pixels from x and y.
fn mean(scene: Scene, x: Int, y: Int, channel: Int) -> F64 { scene.mean(box(x, y, 5, 5), channel) }

test "nor do they on grainy skin, taking a few pixels together" (seed: Int, radius: Radius) {
  var rng = random.new(seed)
  clear = any_skin(edit rng)
  smooth = any_blotches(edit rng, clear)
  var before = copy smooth
  before.add_grain(edit rng, 3)
  after = before.retouched(Settings { strength: 100, limit: 255, radius })
  for y in 0..=side - 5 by 2 {
    for x in 0..=side - 5 by 2 {
      expect mean(after, x, y, 1) <= F64(clear.green) + 3.0
      if mean(smooth, x, y, 1) == F64(clear.green) {
        for channel in 1..3 {
          expect mean(after, x, y, channel).is_near(mean(before, x, y, channel), 3.0)
        }
      }
    }
  }
}

// Heavy grain moves an average of 25 pixels by a few levels itself, so that's allowed for, and so
// is a highlight that was drawn.
pub fn has_no_grainy_halo(smooth: Scene, before: Scene, after: Scene, clear: Rgb) -> Bool {
  var ceiling = copy smooth
  for i in 1..ceiling.pixels.size by 3 { ceiling.pixels[i] = max(ceiling.pixels[i], clear.green) }

  for y in 0..=smooth.layout.height - 5 by 2 {
    for x in 0..=smooth.layout.width - 5 by 2 {
      from_grain = max(mean(before, x, y, 1) - mean(smooth, x, y, 1), 0.0)
      highest = mean(ceiling, x, y, 1)
      if mean(after, x, y, 1) > highest + from_grain + 3.0 { return false }
      if mean(smooth, x, y, 1) != highest { continue }
      for channel in 1..3 {
        if not mean(after, x, y, channel).is_near(mean(before, x, y, channel), 3.0) { return false }
      }
    }
  }

  true
}

fn has_no_halo_in_grain(seed: Int, radius: Int, grain: Int) -> Bool {
  var rng = random.new(seed)
  clear = any_skin(edit rng)
  smooth = any_blotches(edit rng, clear)
  var before = copy smooth
  before.add_grain(edit rng, grain)
  after = before.retouched(Settings { strength: 100, limit: 255, radius })
  has_no_grainy_halo(smooth, before, after, clear)
}

type Grain = Int where 1 <= it <= 64

test "nor in heavy grain" (seed: Int, radius: Radius, grain: Grain) {
  expect has_no_halo_in_grain(seed, radius, grain)
}

test "the grain of a dim ward leaves no halo" {
  expect has_no_halo_in_grain(each(0..10), 40, each(8, 12, 20))
}
