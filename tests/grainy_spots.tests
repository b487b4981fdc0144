// Grain is never a spot, and doesn't hide one.

import random
import ./scene { Scene, any_skin, box, dark, pale }
import ./spotty {
  any_cheek, any_spot, are_around, crease, dot, dot_at, grainy_dark_skin, pale_skin,
}

test "a spot is found in the grain of dark skin, and nothing else is" {
  (seed, levels) = (each(0..8), each(4, 8))
  expect are_around(grainy_dark_skin(seed, levels, true).spots(24), [box(72, 72, 17, 17)])
  expect grainy_dark_skin(seed, levels, false).spots(24) == []
}

type Grain = Int where 1 <= it <= 64
type Clump = Int where 1 <= it <= 4

test "no grain is a spot, however strong or clumpy" (seed: Int, levels: Grain, clump: Clump) {
  var rng = random.new(seed), scene = any_cheek(edit rng)
  scene.add_clumps(edit rng, each(levels, 1 + levels % 12), clump)
  expect scene.spots(3 + rng.below(60)) == []
}

test "nor is grain that the patch doesn't show" {
  var scene = Scene(200, 100, dark.calm), rng = random.new(each(0..4))
  scene.add_clumps(edit rng, 8, each(1, 3))
  scene.paint(box(0, 0, 120, 100), dark.calm)
  expect scene.spots() == []
}

type LightGrain = Int where 1 <= it <= 4

test "any clear spot is listed once, in light grain" (seed: Int, levels: LightGrain) {
  var rng = random.new(seed)
  var scene = any_spot(edit rng, 36, 36, 24, 0.25).on(any_cheek(edit rng))
  scene.add_grain(edit rng, levels)
  expect are_around(scene.spots(32), [box(35, 35, 3, 3)])
}

test "in grain too, a speck is no spot, and nor is a dot that a faint crease crosses" {
  var scene = pale_skin(), rng = random.new(each(0..8))
  scene.paint(box(30, 80, 2, 2), spotty.pink)
  for x in [70, 120] { dot(edit scene, x, 80) }
  crease(edit scene, box(55, 80, 30, 1), 0.9)
  scene.add_grain(edit rng, each(2, 6))
  expect are_around(scene.spots(), [dot_at(120, 80)])
}
