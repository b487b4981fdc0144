// Fading has to notice the grain, or it leaves halos and speckle. That goes for grain that the
// patches don't show, and for grain that comes in clumps.

import random
import ../../gentleskin { Settings }
import ../helpers/blotches { any_blotches, squared }
import ../helpers/checks { blotch_grain, has_no_grainy_halo }
import ../helpers/colors { any_skin, pale, reddened, white }
import ../helpers/scene { Scene, box }
import ../helpers/settings { full, usual }

test "a patch on a white highlight brings no halo" {
  var smooth = squared(pale.calm, pale.flushed), rng = random.new(1)
  var before = copy smooth
  before.add_grain(edit rng, 12)
  highlight = box(140, 0, 20, 20)
  smooth.paint(highlight, white)
  before.paint(highlight, white)
  before.patches.push(highlight)
  expect has_no_grainy_halo(smooth, before, before.retouched(usual), pale.calm)
}

test "a patch of a pixel or four brings no halo" {
  size = each(1, 2)
  var smooth = squared(pale.calm, pale.flushed), rng = random.new(each(0..4))
  smooth.patches = List.filled_by(4, i => box(10 * i, 5, size, size))
  var before = copy smooth
  before.add_grain(edit rng, 12)
  expect has_no_grainy_halo(smooth, before, before.retouched(usual), pale.calm)
}

test "a patch of one pixel brings no speckle" {
  depth = each(24..=36)
  var scene = squared(pale.calm, reddened(pale.calm, depth)), rng = random.new(each(0..6))
  scene.patches = [box(5, 5, 1, 1)]
  scene.add_grain(edit rng, 12)
  expect blotch_grain(scene.retouched(Settings { ..usual, limit: 255 })) / blotch_grain(scene)
    <= 2.0
}

type Radius = Int where 1 <= it <= 100
type Grain = Int where 1 <= it <= 64
type PatchSide = Int where 1 <= it <= 4

fn has_no_halo_from_patches(seed: Int, radius: Int, grain: Int, width: Int, height: Int) -> Bool {
  var rng = random.new(seed)
  clear = any_skin(edit rng)
  var smooth = any_blotches(edit rng, clear)
  smooth.patches = List.filled_by(1 + rng.below(4), i => box(20 * i, 0, width, height))
  var before = copy smooth
  before.add_grain(edit rng, grain)
  has_no_grainy_halo(smooth, before, before.retouched(Settings { ..full, radius }), clear)
}

test "patches of any size bring no halo" (
  seed: Int,
  radius: Radius,
  grain: Grain,
  width: PatchSide,
  height: PatchSide,
) {
  expect has_no_halo_from_patches(seed, radius, grain, width, height)
}

test "single pixels of very heavy grain aren't taken for different skins" {
  expect has_no_halo_from_patches(each(21, 26, 57), 9, 50, 1, 1)
}

test "one more patch on a place that has no grain brings no halo" (
  seed: Int,
  radius: Radius,
  grain: Grain,
) {
  var rng = random.new(seed)
  clear = any_skin(edit rng)
  var smooth = any_blotches(edit rng, clear)
  var before = copy smooth
  before.add_grain(edit rng, grain)

  // It's blown, or the editor's brush has smoothed it.
  (place, color) = (box(0, 52, 20, 20), each(white, clear))
  smooth.paint(place, color)
  before.paint(place, color)
  before.patches.push(place)
  expect has_no_grainy_halo(smooth, before, before.retouched(Settings { ..full, radius }), clear)
}

// Speckle comes where a blotch barely passes for skin, and the grain is too coarse for the usual
// average.
test "a patch of any size brings no speckle" (seed: Int) {
  set_time_limit(120s)
  var rng = random.new(seed)
  clear = each(pale.calm, any_skin(edit rng))
  size = 1 + rng.below(each(1, 4))
  var scene = squared(clear, reddened(clear, 20 + rng.below(17)))
  scene.patches = [box(5, 5, size, size)]
  scene.add_grain(edit rng, 6 + rng.below(15))
  expect blotch_grain(scene.retouched(Settings { ..usual, limit: 255 })) / blotch_grain(scene)
    <= 2.0
}

test "a patch on a white backdrop brings no halo, however much of the picture that is" {
  var smooth = squared(pale.calm, pale.flushed), rng = random.new(each(0..4))
  var before = copy smooth
  before.add_grain(edit rng, 12)
  for backdrop in [box(0, 0, 160, 40), box(0, 120, 160, 40), box(0, 0, 30, 160)] {
    smooth.paint(backdrop, white)
    before.paint(backdrop, white)
  }

  before.patches.push(box(130, 70, 20, 20))
  expect has_no_grainy_halo(smooth, before, before.retouched(usual), pale.calm)
}

// The tests above would pass if any rough thing that's skin-colored stopped the fading.
test "a rough patch or a knitted blanket doesn't stop a blotch on smooth skin from fading" {
  is_blanket = each(false, true)
  var scene = squared(pale.calm, pale.flushed), rng = random.new(1)
  var rough = copy scene
  rough.add_grain(edit rng, 16)
  for y in 0..160 {
    for x in 0..160 {
      is_rough = if is_blanket { not (45 <= x < 115 and y < 115) } else { x >= 140 and y < 20 }
      if is_rough { scene.paint(box(x, y, 1, 1), rough.at(x, y)) }
    }
  }

  scene.patches = [box(70, 10, 20, 20)]
  if not is_blanket { scene.patches.push(box(140, 0, 20, 20)) }
  expect scene.retouched(usual).at(80, 80).green >= 197
}

// How far green has risen in the three pixels of clear skin all around the square.
fn rise_of_ring(before: Scene, after: Scene) -> F64 {
  sides = [box(57, 60, 3, 40), box(100, 60, 3, 40), box(60, 57, 40, 3), box(60, 100, 40, 3)]
  sides.sum(side => after.mean(side, 1) - before.mean(side, 1)) / 4.0
}

test "a blotch in clumpy grain gets no pale ring" {
  var before = squared(pale.calm, pale.flushed), rng = random.new(1)
  before.add_clumps(edit rng, each(12, 20), each(2, 3))
  expect rise_of_ring(before, before.retouched(usual)) <= 3.0
}

type ClumpyGrain = Int where 1 <= it <= 32
type Clump = Int where 1 <= it <= 4

test "no blotch gets a pale ring, in clumps of any size and strength" (
  seed: Int,
  grain: ClumpyGrain,
  clump: Clump,
  radius: Radius,
) {
  var rng = random.new(seed)
  clear = any_skin(edit rng)
  var before = squared(clear, reddened(clear, 1 + rng.below(30)))
  before.add_clumps(edit rng, grain, clump)
  expect rise_of_ring(before, before.retouched(Settings { ..full, radius })) <= 3.0
}

// The two tests above would pass if nothing faded.
test "a blotch in clumpy grain still fades by half" {
  var before = squared(pale.calm, pale.flushed), rng = random.new(1)
  before.add_clumps(edit rng, each(3, 6, 12), each(2..=4))
  middle = box(70, 70, 20, 20)
  expect before.retouched(usual).mean(middle, 1) - before.mean(middle, 1) >= 12.0
}

test "a blotch that barely passes for skin doesn't speckle in clumpy grain" {
  (depth, clump) = (each(24..=34), each(2, 4))
  var before = squared(pale.calm, reddened(pale.calm, depth)), rng = random.new(depth)
  before.add_clumps(edit rng, 12, clump)
  expect blotch_grain(before.retouched(Settings { ..usual, limit: 255 })) / blotch_grain(before)
    <= 2.0
}
