// A patch that's mostly on one thing stands for that thing alone.

import math { pi }
import random
import ../../src/picture { Patch, Rgb }
import ../helpers/blotches { squared }
import ../helpers/colors {
  any_skin, blend, blown, blue_cloth, creased, distance, pale, rgb, tan, white_cloth,
}
import ../helpers/scene { Scene, box }
import ../helpers/settings { fading }
import ../helpers/things { Thing }

fn beside_cloth(skin: Rgb, cloth: Rgb, left: Int) -> Scene {
  var scene = squared(skin, skin)
  scene.paint(box(left, 0, 160 - left, 160), cloth)
  scene
}

test "a patch that strays onto cloth changes nothing" {
  (skin, cloth) = each((pale.calm, white_cloth), (tan.calm, blue_cloth))
  var before = beside_cloth(skin, cloth, 100)
  before.patches.push(box(each(85, 88), 70, 20, 20))
  expect before.skin_at(130, 80) == 0 and before.retouched(fading) == before
}

test "a patch that strays onto a highlight doesn't make skin of white cloth" {
  var before = beside_cloth(pale.calm, white_cloth, 100)
  before.paint(box(15, 0, 5, 20), blown)
  expect before.skin_at(130, 80) == 0 and before.retouched(fading).at(90, 80) == pale.calm
}

fn sampled_from(left: Int) -> Scene {
  var scene = Scene {
    ..beside_cloth(pale.calm, white_cloth, 110),
    patches: [box(left, 70, 20, 20)],
  }

  scene.paint(box(20, 60, 40, 40), pale.flushed)
  scene
}

test "a patch that strays onto a blotch, even by half, bleaches nothing" {
  before = sampled_from(each(54, 50))
  after = before.retouched(fading)
  expect before.skin_at(130, 80) == 0
  for y in 0..160 {
    for x in 0..160 {
      expect before.at(x, y) != pale.calm or distance(after.at(x, y), pale.calm) <= 3
    }
  }
}

test "a blotch that a patch strays onto fades as it does from one that's wholly on clear skin" {
  expect distance(sampled_from(each(54, 60)).retouched(fading).at(40, 80), rgb(236, 201, 187)) <= 3
}

// A blotch, and blue cloth from x = 100. Three fifths of the only patch are on the cloth.
fn sampled_on_cloth() -> Scene {
  var scene = beside_cloth(pale.calm, blue_cloth, 100)
  scene.paint(box(20, 60, 40, 40), pale.flushed)
  Scene { ..scene, patches: [box(92, 70, 20, 20)] }
}

test "a patch that's three fifths on cloth makes skin of the cloth alone" {
  before = sampled_on_cloth()
  expect before.skin() == List.filled_by(160 * 160, i => u8(if i % 160 >= 100 { 255 } else { 0 }))
  expect before.retouched(fading) == before
}

test "protected pixels have no say in which thing most of a patch is on" {
  var before = sampled_on_cloth()
  before.protect(box(102, 70, 10, 20))
  expect before.skin() == List.filled_by(160 * 160, i => u8(if i % 160 >= 100 { 0 } else { 255 }))
  after = before.retouched(fading)
  expect after.pixels == Scene { ..before, patches: [box(0, 0, 20, 20)] }.retouched(fading).pixels
  expect after.at(40, 80) == rgb(236, 201, 187)
}

// What a patch may stray onto.
const others: List<Thing> = [
  :white_cloth,
  :gray_cloth,
  :blue_cloth,
  :rose_cloth,
  :highlight,
  :blotch,
  :bright_lips,
  :black_hair,
]

type Stray = Thing where others.has(it)

const hurried = box(0, 0, 20, 20)
const careful = box(30, 0, 20, 20)

// Clear skin above a swatch of each other thing, and one of skin that's paler by each few percent.
fn swatches(skin: Rgb) -> Scene {
  var scene = Scene { ..Scene(80, 60, skin), patches: [hurried] }
  for i, other in others {
    scene.paint(box(10 * i, 40, 10, 10), other.on(skin))
    paler = blend(skin, rgb(skin.red, 255, 255), 0.1 * F64(i))
    scene.paint(box(10 * i, 50, 10, 10), paler)
  }

  scene
}

// Returns this many of the hurried patch's pixels, which lie to one side of a line or in a disc.
fn any_part(edit rng: random.Rng, count: Int) -> List<(Int, Int)> {
  angle = pi * [F64(rng.below(4)) / 2.0, 2.0 * rng.float()][rng.below(2)]
  far = [1000.0, 14.0 * rng.float()][rng.below(2)]
  (x, y) = (9.5 + far * angle.cos(), 9.5 + far * angle.sin())
  pixels = List.filled_by(400, i => (i % 20, i / 20))
  copy pixels.sorted_by(pixel => (F64(pixel.0) - x).hypot(F64(pixel.1) - y))[..count]
}

fn skin_by(scene: Scene, patch: Patch) -> List<u8> { Scene { ..scene, patches: [patch] }.skin() }

test "a patch that's three fifths on clear skin stands for that alone, whatever the rest is on" (
  seed: Int,
  one: Stray,
  another: Stray,
) {
  var rng = random.new(seed)
  skin = any_skin(edit rng)
  var before = swatches(skin)
  strays = any_part(edit rng, [160, rng.below(161)][rng.below(2)])
  for i, (x, y) in strays {
    before.paint(box(x, y, 1, 1), (if i < 120 { one } else { another }).on(skin))
  }

  by_careful = Scene { ..before, patches: [careful] }
  expect before.skin() == by_careful.skin()
  expect before.retouched(fading).pixels == by_careful.retouched(fading).pixels
}

type Grain = Int where 1 <= it <= 6

test "a patch that strays across a soft edge in grain doesn't bleach the face" (
  seed: Int,
  other: Stray,
  levels: Grain,
) {
  var rng = random.new(seed)
  skin = each(pale.calm, tan.calm)
  var before = swatches(skin)
  softness = rng.below(5)
  for x in 0..8 {
    share = min(F64(8 - x) / F64(softness + 1), 1.0)
    before.paint(box(x, 0, 1, 20), blend(skin, other.on(skin), share))
  }

  before.paint(box(0, 50, 80, 10), white_cloth)
  before.add_grain(edit rng, levels)
  after = before.retouched(fading)
  expect before.skin_at(40, 55) == 0
  for x in 0..75 by 5 {
    area = box(x, 35, 5, 5)
    expect (every c in 0..3 { after.mean(area, c).is_near(before.mean(area, c), 3.0) })
  }
}

test "a patch that's about half on each of two things never stands for a third" (
  seed: Int,
  other: Stray,
) {
  var rng = random.new(seed)
  skin = any_skin(edit rng)
  (color, on_other) = (other.on(skin), box(60, 0, 20, 20))
  var scene = swatches(skin)
  scene.paint(on_other, color)
  for (x, y) in any_part(edit rng, [200, 160 + rng.below(81)][rng.below(2)]) {
    scene.paint(box(x, y, 1, 1), color)
  }

  if scene.is_blown(on_other) { return }
  (map, by_skin, by_other) = (scene.skin(), skin_by(scene, careful), skin_by(scene, on_other))
  expect [by_skin, by_other].any(alone => every i in 0..map.size { map[i] >= alone[i] })
  for i, weight in map { expect weight <= max(by_skin[i], by_other[i]) }
}

// The tests above would pass if a patch stood for just its commonest color.
test "a patch across light and shade vouches for both, however that's split" (seed: Int) {
  var rng = random.new(seed)
  skin = any_skin(edit rng)
  (light, warmth) = (0.4 + 0.4 * rng.float(), 0.08 * rng.float())
  shade = creased(skin, light, 1.0 + warmth)
  var scene = Scene { ..Scene(40, 20, skin), patches: [box(10, 0, 20, 20)] }
  (start, length) = (16 + rng.below(8), 1 + rng.below(2) * rng.below(12))
  for x in 0..40 {
    share = (0.5 + (F64(x - start) + 0.5) / F64(length)).clamp(0.0, 1.0)
    scene.paint(box(x, 0, 1, 20), blend(skin, shade, share))
  }

  scene.add_grain(edit rng, rng.below(2) * rng.below(9))
  expect scene.skin_at(2, 10) == 255 and scene.skin_at(37, 10) == 255
}
