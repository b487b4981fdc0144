// Grain that comes in clumps brings no halo and no speckle either.

import random
import ../gentleskin { Settings }
import ./helpers/blotches { squared }
import ./helpers/checks { blotch_grain }
import ./helpers/colors { any_skin, pale, reddened }
import ./helpers/scene { Scene, box }
import ./helpers/settings { full, usual }

// How far green has risen in the three pixels of clear skin all around the square.
fn rise_of_ring(before: Scene, after: Scene) -> F64 {
  sides = [box(57, 60, 3, 40), box(100, 60, 3, 40), box(60, 57, 40, 3), box(60, 100, 40, 3)]
  sides.sum(side => after.mean(side, 1) - before.mean(side, 1)) / 4.0
}

test "a blotch in clumpy grain gets no pale ring" {
  var before = squared(pale.calm, pale.flushed), rng = random.new(1)
  before.add_clumps(edit rng, each(12, 20), each(2, 3))
  expect rise_of_ring(before, before.retouched(usual)) <= 3.0
}

type Grain = Int where 1 <= it <= 32
type Clump = Int where 1 <= it <= 4
type Radius = Int where 1 <= it <= 100

test "no blotch gets a pale ring, in clumps of any size and strength" (
  seed: Int,
  grain: Grain,
  clump: Clump,
  radius: Radius,
) {
  var rng = random.new(seed)
  clear = any_skin(edit rng)
  var before = squared(clear, reddened(clear, 1 + rng.below(30)))
  before.add_clumps(edit rng, grain, clump)
  expect rise_of_ring(before, before.retouched(Settings { ..full, radius })) <= 3.0
}

// The tests above would pass if nothing faded.
test "a blotch in clumpy grain still fades by half" {
  var before = squared(pale.calm, pale.flushed), rng = random.new(1)
  before.add_clumps(edit rng, each(3, 6, 12), each(2..=4))
  middle = box(70, 70, 20, 20)
  expect before.retouched(usual).mean(middle, 1) - before.mean(middle, 1) >= 12.0
}

test "a blotch that barely passes for skin doesn't speckle in clumpy grain" {
  (depth, clump) = (each(24..=34), each(2, 4))
  var before = squared(pale.calm, reddened(pale.calm, depth)), rng = random.new(depth)
  before.add_clumps(edit rng, 12, clump)
  expect blotch_grain(before.retouched(Settings { ..usual, limit: 255 })) / blotch_grain(before)
    <= 2.0
}
