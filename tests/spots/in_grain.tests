// Grain is never a spot, and doesn't hide one. A healed spot has the grain of the skin around it.

import random
import ../helpers/checks { are_around }
import ../helpers/colors { dark, distance, pink }
import ../helpers/scene { Scene, box }
import ../helpers/settings { healing_up_to, unlimited }
import ../helpers/spots {
  Blemish, any_cheek, any_spot, dot, dot_at, grainy_dark_skin, pale_skin, round_spot,
}
import ../helpers/things { Thing }

test "a spot is found in the grain of dark skin, and nothing else is" {
  (seed, levels) = (each(0..8), each(4, 8))
  expect are_around(grainy_dark_skin(seed, levels, true).spots(24), [box(72, 72, 17, 17)])
  expect grainy_dark_skin(seed, levels, false).spots(24) == []
}

type Grain = Int where 1 <= it <= 64
type Clump = Int where 1 <= it <= 4

test "no grain is a spot, however strong or clumpy" (seed: Int, levels: Grain, clump: Clump) {
  var rng = random.new(seed), scene = any_cheek(edit rng)
  scene.add_clumps(edit rng, each(levels, 1 + levels % 12), clump)
  expect scene.spots(3 + rng.below(60)) == []
}

test "grain is no spot where it's so heavy that the reddest pixels aren't skin" {
  var rng = random.new(65040), scene = any_cheek(edit rng)
  scene.add_clumps(edit rng, 27, 1)
  expect scene.spots(3 + rng.below(60)) == []
}

test "grain is no spot where heavy clumps leave pale skin around red by chance" {
  var rng = random.new(201), scene = any_cheek(edit rng)
  scene.add_clumps(edit rng, 54, 4)
  expect scene.spots(3 + rng.below(60)) == []
}

test "grain that the patch doesn't show is no spot" {
  var scene = Scene(200, 100, dark.calm), rng = random.new(each(0..4))
  scene.add_clumps(edit rng, 8, each(1, 3))
  scene.paint(box(0, 0, 120, 100), dark.calm)
  expect scene.spots() == []
}

type LightGrain = Int where 1 <= it <= 4

test "any clear spot is listed once, in light grain" (seed: Int, levels: LightGrain) {
  var rng = random.new(seed)
  var scene = any_spot(edit rng, 36, 36, 24, 0.25).on(any_cheek(edit rng))
  scene.add_grain(edit rng, levels)
  expect are_around(scene.spots(32), [box(35, 35, 3, 3)])
}

test "a pixel that grain takes out of a deep spot's outline isn't taken for cloth" {
  var rng = random.new(each(62, 118, 143))
  smooth = any_cheek(edit rng)
  var scene =
    Blemish { ..any_spot(edit rng, 36, 36, 24, 0.35), length: 20.0, width: 16.0 }.on(smooth)
  scene.add_grain(edit rng, 5)
  expect scene.spots(30).size == 1
}

test "in grain, a large cone is measured at half its depth" {
  cone = round_spot(80.0, 80.0, 56.0, 1.0)
  var scene = cone.on(pale_skin()), rng = random.new(each(0..4))
  scene.add_grain(edit rng, 4)
  expect scene.spots(61).size == 1 and scene.spots(53) == []
}

test "in grain, a speck is no spot, and nor is a dot that a faint crease crosses" {
  var scene = pale_skin(), rng = random.new(each(0..8))
  scene.paint(box(30, 80, 2, 2), pink)
  for x in [70, 120] { dot(edit scene, x, 80) }
  Thing.crease.draw(edit scene, box(55, 80, 30, 1), 0.9)
  scene.add_grain(edit rng, each(2, 6))
  expect are_around(scene.spots(), [dot_at(120, 80)])
}

test "a spot on dark skin heals to its color and its grain" {
  after = grainy_dark_skin(each(0..8), 4, true).retouched(healing_up_to(24))
  inside = box(75, 75, 11, 11)
  for channel, level in [105.0, 68.0, 52.0] {
    expect after.mean(inside, channel).is_near(level, 3.0)
  }

  expect 1.3 <= after.deviation(inside, 1) <= 5.2
}

type UsualGrain = Int where 1 <= it <= 6

test "any spot ends with the skin's average and grain, even if it had none" (
  seed: Int,
  levels: UsualGrain,
) {
  var rng = random.new(seed)
  smooth = any_cheek(edit rng)
  spot = Blemish { ..any_spot(edit rng, 36, 36, 24, 0.35), length: 20.0, width: 16.0 }
  var before = spot.on(smooth), clear = copy smooth
  before.add_grain(edit rng, levels)
  clear.add_grain(edit rng, levels)
  inside = box(31, 31, 11, 11)
  if each(false, true) { before.paint(inside, spot.on(smooth).at(36, 36)) }

  after = before.retouched(unlimited(30))
  for channel in 0..3 {
    expect 0.5 <= after.deviation(inside, channel) / clear.deviation(inside, channel) <= 2.0
    for y in 16..50 by 3 {
      for x in 16..50 by 3 {
        area = box(x, y, 8, 8)
        expect after.mean(area, channel).is_near(smooth.mean(area, channel), 3.0)
      }
    }
  }
}

test "clumps of grain stay clumps in a healed spot" {
  var before = pale_skin(), rng = random.new(each(0..4))
  dot(edit before, 80, 80, pink, 20)
  before.add_clumps(edit rng, 5, 4)
  after = before.retouched(healing_up_to(50))
  alike = List
    .filled_by(400, i => (70 + i % 20, 70 + i / 20))
    .count(((x, y)) => distance(after.at(x, y), after.at(x + 1, y)) <= 1)
  expect alike >= 160 and 1.6 <= after.deviation(box(70, 70, 20, 20), 1) <= 6.3
}
