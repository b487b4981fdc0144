// Fading a blotch doesn't bleach the clear skin around it.

import random
import ../../gentleskin { Settings }
import ../helpers/blotches { any_blotches, squared }
import ../helpers/checks { has_no_grainy_halo, has_no_halo, local_mean }
import ../helpers/colors { any_skin, distance, pale, rgb, tan }
import ../helpers/scene { Scene, box }
import ../helpers/settings { usual }

test "a hard-edged blotch fades with no halo" {
  before = squared(pale.calm, pale.flushed)
  after = before.retouched(Settings { ..usual, radius: each(40, 60, 120) })
  expect has_no_halo(before, after, pale.calm)
  expect after.at(80, 80).green >= 197
}

test "a blotch on tan skin fades with no halo" {
  before = squared(tan.calm, tan.flushed)
  after = before.retouched(usual)
  expect has_no_halo(before, after, tan.calm)
  expect after.at(80, 80).green >= 151
}

test "a soft-edged blotch fades with no halo" {
  var before = squared(pale.calm, pale.calm)
  before.paint_round(80, 80, 16, 24, rgb(234, 166, 163))
  after = before.retouched(usual)
  expect has_no_halo(before, after, pale.calm)
  expect after.at(80, 80).green >= 197
}

test "the edge of a shadow gets no halo" {
  var scene = Scene(64, 48, tan.calm)
  scene.paint(box(32, 0, 32, 48), rgb(125, 88, 69))  // Skin is redder in the shade.
  expect scene.skin_at(40, 24) == 255
  after = scene.retouched()
  for x in 0..64 { expect distance(after.at(x, 24), scene.at(x, 24)) <= 1 }
}

type Radius = Int where 1 <= it <= 100

// The tests below would pass if nothing faded.
test "the generated blotches do fade, with grain and without" {
  (radius, grain) = (each(30, 100), each(0, 3))
  var lost = 0, regained = 0
  for seed in 0..20 {
    var rng = random.new(seed)
    clear = any_skin(edit rng)
    var before = any_blotches(edit rng, clear)
    lost += before.protection.size * clear.green - before.total_green()
    before.add_grain(edit rng, grain)
    regained += before.retouched(Settings { ..usual, radius }).total_green() - before.total_green()
  }

  expect regained >= lost / 3
}

test "no blotches leave a halo, on any complexion and at any radius" (seed: Int, radius: Radius) {
  var rng = random.new(seed)
  clear = any_skin(edit rng)
  before = any_blotches(edit rng, clear)
  settings = Settings { strength: each(100, 60), limit: 255, radius }
  expect has_no_halo(before, before.retouched(settings), clear)
}

test "no blotches leave a halo on grainy skin, taking a few pixels together" (
  seed: Int,
  radius: Radius,
) {
  var rng = random.new(seed)
  clear = any_skin(edit rng)
  smooth = any_blotches(edit rng, clear)
  var before = copy smooth
  before.add_grain(edit rng, 3)
  after = before.retouched(Settings { strength: 100, limit: 255, radius })
  for y in 0..=smooth.layout.height - 5 by 2 {
    for x in 0..=smooth.layout.width - 5 by 2 {
      expect local_mean(after, x, y, 1) <= F64(clear.green) + 3.0
      if local_mean(smooth, x, y, 1) == F64(clear.green) {
        for channel in 1..3 {
          expect local_mean(after, x, y, channel).is_near(local_mean(before, x, y, channel), 3.0)
        }
      }
    }
  }
}

fn has_no_halo_in_grain(seed: Int, radius: Int, grain: Int) -> Bool {
  var rng = random.new(seed)
  clear = any_skin(edit rng)
  smooth = any_blotches(edit rng, clear)
  var before = copy smooth
  before.add_grain(edit rng, grain)
  after = before.retouched(Settings { strength: 100, limit: 255, radius })
  has_no_grainy_halo(smooth, before, after, clear)
}

type Grain = Int where 1 <= it <= 64

test "no blotches leave a halo in heavy grain" (seed: Int, radius: Radius, grain: Grain) {
  expect has_no_halo_in_grain(seed, radius, grain)
}

test "the grain of a dim ward leaves no halo" {
  expect has_no_halo_in_grain(each(0..10), 40, each(8, 12, 20))
}
