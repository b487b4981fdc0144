// A highlight whose red is blown looks paler than the skin is. It's no reason to change that skin.

import random
import ../../gentleskin { Settings }
import ../../src/picture { Rgb }
import ../helpers/blotches { squared }
import ../helpers/colors {
  any_skin, black, blend, blown, creased, distance, lit_fold, pale, reddened, rgb,
}
import ../helpers/scene { Scene, box, largest_change }
import ../helpers/settings { full, healing_up_to, usual }

test "a clear cheek with a blown highlight stays as it was" {
  var before = squared(pale.calm, pale.calm)
  before.light_round(80, 80, 30, 70, 1.2)
  expect before.at(80, 80) == rgb(255, 246, 228)
  before.patches.extend(each([], [box(70, 70, 20, 20)]))
  expect largest_change(before, before.retouched(usual)) <= 3
}

test "a blotch beside a blown highlight takes the skin's color, and not the highlight's" {
  var before = Scene { ..Scene(160, 160, pale.calm), patches: [box(0, 0, 20, 20)] }
  before.light_round(80, 120, 50, 60, 1.2)
  before.patches.push(box(70, 110, 20, 20))
  before.paint(box(65, 25, 30, 30), pale.flushed)
  expect distance(before.retouched(usual).at(80, 40), rgb(236, 202, 187)) <= 3
}

type Radius = Int where 1 <= it <= 100
type Grain = Int where 0 <= it <= 3

const side = 72

// Any complexion, exposed so that its red is from 200 to 245.
fn any_bright_skin(edit rng: random.Rng) -> Rgb {
  var scene = Scene(1, 1, any_skin(edit rng))
  scene.light_round(0, 0, 0, 1, F64(200 + rng.below(46)) / F64(scene.at(0, 0).red))
  scene.at(0, 0)
}

// Adds a highlight with a hard or a soft edge, which may be sampled too. The brightest are white.
// The top rows stay as they are.
fn add_any_highlight(edit scene: Scene, edit rng: random.Rng) {
  (x, y, inner) = (4 + rng.below(side - 8), 50 + rng.below(18), 6 + rng.below(20))
  scene.light_round(x, y, inner, inner + 1 + rng.below(20), 1.0 + 0.6 * rng.float())
  if rng.below(2) == 0 { scene.patches.push(box(x - 4, y - 4, 8, 8)) }
}

test "clear skin stays as it was, in any highlight and around it" (
  seed: Int,
  radius: Radius,
  grain: Grain,
) {
  var rng = random.new(seed)
  var before = Scene {
    ..Scene(side, side, any_bright_skin(edit rng)),
    patches: [box(0, 0, side, 4)],
  }

  add_any_highlight(edit before, edit rng)
  before.add_grain(edit rng, grain)

  // A JPEG leaves a blown red a few levels short, here and there.
  if each(false, true) {
    for i in 0..side * side {
      edit red = before.pixels[3 * i]
      if red == 255 and rng.below(2) == 0 { red -= u8(rng.below(5)) }
    }
  }

  expect largest_change(before, before.retouched(Settings { ..full, radius })) <= 3
}

test "beside any highlight, a blotch fades and doesn't pass the clear skin" (seed: Int) {
  var rng = random.new(seed)
  clear = any_bright_skin(edit rng)
  blotch = reddened(clear, 8 + rng.below(10))
  var before = Scene { ..Scene(side, side, clear), patches: [box(0, 0, side, 4)] }
  add_any_highlight(edit before, edit rng)
  before.paint(box(26, 8, 20, 20), blotch)
  green = before.retouched(Settings { ..full, radius: 30 + rng.below(30) }).at(36, 18).green
  expect -3 <= Int(clear.green) - green <= (clear.green - blotch.green) / 2
}

test "a crease across a blown highlight keeps its depth" (seed: Int, radius: Radius) {
  var rng = random.new(seed)
  clear = any_bright_skin(edit rng)
  light = 0.6 + 0.3 * rng.float()
  var before = Scene { ..Scene(side, side, clear), patches: [box(0, 0, side, 4)] }
  before.paint(box(16, 48, 40, 1 + rng.below(3)), creased(clear, light))
  before.light_round(36, 48, 22, 32, 1.0 + 0.3 * rng.float())
  before.patches.push(box(30, 36, 12, 8))
  after = before.retouched(Settings { ..full, radius, spot_size: each(0, 1 + rng.below(200)) })
  [depth, kept] = [before, after].map(scene => Int(scene.at(36, 44).green) - scene.at(36, 48).green)
    else panic("there are two")
  expect F64(kept) >= 0.8 * F64(depth)
}

test "a crease across a highlight that isn't skin is no spot, and stays" {
  var scene = squared(pale.calm, blown)
  scene.paint(box(60, 79, 40, 2), lit_fold)
  spot_size = each(0, 12)
  expect scene.spots(spot_size) == []
  expect scene.retouched(healing_up_to(spot_size)).at(80, 80).green <= 197
}

test "a crease across a highlight that isn't skin stays, whichever way it runs" {
  var scene = squared(pale.calm, blown)
  (across, down) = each((1, 0), (0, 1), (1, 1), (2, -1))
  for step in -19..19 {
    (x, y) = (79 + step * across / max(across, 1), 79 + step * down / max(across, 1))
    scene.paint(box(x, y, 2, 2), lit_fold)
  }

  expect scene.skin_at(70, 62) == 0 and scene.at(80, 80).green == 185
  expect scene.retouched(healing_up_to(each(0, 12))).at(80, 80).green <= 197
}

test "a wide blotch in a blown highlight still fades, and so does one beside it" {
  var scene = squared(pale.calm, blown)
  scene.paint(box(68, 68, 24, 24), pale.flushed)
  scene.paint(box(100, 70, 12, 20), pale.flushed)
  after = scene.retouched(usual)
  expect after.at(80, 80).green >= 197 and after.at(102, 80).green >= 197
}

test "a blotch still fades between two glints" {
  var scene = squared(pale.calm, pale.flushed)
  for x in [72, 84] { scene.paint(box(x, 79, 3, 3), blown) }
  expect scene.retouched(usual).at(80, 80).green >= 197
}

test "a blotch still fades on skin that's bright, and not blown" {
  clear = rgb(u8(each(250..255)), 215, 195)
  var scene = squared(clear, reddened(clear, 12))
  scene.paint(scene.patches[0], blend(clear, black, 0.1))
  expect scene.retouched(usual).at(80, 80).green >= 207
}
