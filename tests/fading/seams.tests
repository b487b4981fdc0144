// Where blotches of different hues meet, neither gets more blue than the clear skin has.

import random
import ../../gentleskin { Settings }
import ../../src/picture { Rgb }
import ../helpers/blotches { any_reds, squared }
import ../helpers/checks { has_no_halo }
import ../helpers/colors { any_color, any_skin, black, blend, distance, pale, reddened, rgb }
import ../helpers/scene { Scene, box }
import ../helpers/settings { full, usual }

fn highest_blue(scene: Scene) -> u8 {
  List.filled_by(scene.pixels.size / 3, i => scene.pixels[3 * i + 2]).max()
    else panic("a picture has pixels")
}

test "a hard seam between two reds fades, and doesn't turn lilac" {
  var before = squared(pale.calm, rgb(236, 178, 178))
  before.paint(box(80, 60, 20, 40), rgb(236, 178, 150))
  after = before.retouched(usual)
  for x in 70..90 { expect after.at(x, 80).green >= 197 }
  expect highest_blue(after) <= 193
}

test "a soft seam between two reds fades, and doesn't turn lilac" {
  var before = squared(pale.calm, pale.calm)
  for x in 60..100 {
    share = (F64(x - 76) / 8.0).clamp(0.0, 1.0)
    before.paint(box(x, 60, 1, 40), blend(rgb(236, 186, 188), rgb(236, 176, 150), share))
  }

  after = before.retouched(Settings { ..usual, radius: 120 })
  for x in 70..90 { expect after.at(x, 80).green >= 191 }
  expect highest_blue(after) <= 193
}

// No blue rises to more than 3 levels past the clear skin's, and one that's past that doesn't rise.
fn has_no_lilac(before: Scene, after: Scene, clear: Rgb) -> Bool {
  every i in 0..before.pixels.size / 3 {
    after.pixels[3 * i + 2] <= max(Int(before.pixels[3 * i + 2]), Int(clear.blue) + 3)
  }
}

type Radius = Int where 1 <= it <= 100

test "no reds turn lilac, on any complexion and at any radius" (seed: Int, radius: Radius) {
  var rng = random.new(seed)
  clear = each(any_skin(edit rng), any_color(edit rng))
  before = any_reds(edit rng, clear, 72, 48)
  after = before.retouched(Settings { strength: each(100, 60), limit: 255, radius })
  expect has_no_lilac(before, after, clear) and has_no_halo(before, after, clear)
}

test "clear skin between two reds keeps its blue, even if that's twice its green" {
  var rng = random.new(100)
  clear = any_color(edit rng)
  expect clear == rgb(49, 56, 116)
  before = any_reds(edit rng, clear, 72, 48)
  expect has_no_halo(before, before.retouched(Settings { ..full, radius: 21 }), clear)
}

type CameraRadius = Int where 100 <= it <= 600

test "no reds turn lilac at a camera's radiuses" (seed: Int, radius: CameraRadius) {
  var rng = random.new(seed)
  clear = any_skin(edit rng)
  before = any_reds(edit rng, clear, 2000, 2)
  expect has_no_lilac(before, before.retouched(Settings { ..full, radius }), clear)
}

test "no blotch turns lilac inside a purple flush that's so wide that no clear skin is in reach" {
  var before = squared(pale.calm, pale.calm)
  before.paint(box(20, 0, 140, 160), rgb(238, 190, 200))
  before.patches.push(box(130, 130, 20, 20))
  before.paint(box(80, 70, 12, 12), rgb(236, 170, u8(each(175, 185, 195))))
  after = before.retouched(Settings { ..usual, radius: 16 })
  expect after.at(86, 76).green >= 180
  expect has_no_lilac(before, after, pale.calm)
}

type Grain = Int where 1 <= it <= 64

test "no reds turn lilac in grain, taking a few pixels together" (
  seed: Int,
  radius: Radius,
  grain: Grain,
) {
  var rng = random.new(seed)
  clear = any_skin(edit rng)
  smooth = any_reds(edit rng, clear, 72, 48)
  var before = copy smooth, ceiling = copy smooth
  before.add_grain(edit rng, each(grain, 1 + grain % 6))
  after = before.retouched(Settings { ..full, radius })
  for i in 2..ceiling.pixels.size by 3 { ceiling.pixels[i] = max(ceiling.pixels[i], clear.blue) }

  // The grain moves an average of 25 pixels by a few levels itself, so that's allowed for.
  for y in 0..=48 - 5 by 2 {
    for x in 0..=72 - 5 by 2 {
      area = box(x, y, 5, 5)
      from_grain = max(before.mean(area, 2) - smooth.mean(area, 2), 0.0)
      expect after.mean(area, 2) <= ceiling.mean(area, 2) + from_grain + 3.0
    }
  }
}

test "in grain, blue that's already past the clear skin's doesn't rise along a seam" {
  var before = squared(pale.calm, rgb(236, 178, 195)), rng = random.new(each(0..3))
  before.paint(box(80, 60, 20, 40), rgb(236, 178, 150))
  before.patches.push(box(62, 62, 16, 16))

  // Very heavy grain puts whole runs of pixels well under the clear skin's blue, and those do rise.
  (grain, most) = each((2, 0.0), (3, 0.0), (6, 0.5), (12, 0.5), (24, 1.0))
  before.add_grain(edit rng, grain)
  after = before.retouched(usual)
  for y in 60..100 by 5 {
    expect after.mean(box(75, y, 5, 5), 2) <= before.mean(box(75, y, 5, 5), 2) + most
  }
}

// The tests above would pass if blue never rose, or never rose past the sample's.
test "a blotch gets the blue of the clear skin around it, even if that's bluer than the sample" {
  clear = Rgb { ..pale.calm, blue: u8(each(180, 190, 198)) }
  var before = squared(clear, reddened(clear, 12))
  before.paint(before.patches[0], pale.calm)
  expect distance(before.retouched(usual).at(80, 80), blend(clear, black, 0.015)) <= 2
}
