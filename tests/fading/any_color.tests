// No skin color is built in: a blotch fades on whatever color is sampled.

import random
import ../../gentleskin { Settings }
import ../../src/picture { Rgb }
import ../helpers/colors { any_color, any_skin, dimmed, reddened }
import ../helpers/scene { Scene, box }
import ../helpers/settings { full }

type Depth = Int where 8 <= it <= 18
type Grain = Int where 0 <= it <= 3
type Radius = Int where 20 <= it <= 64

const middle = box(28, 28, 8, 8)

// A round blotch of this depth, in the middle of a color that's sampled along the top.
fn blotchy(clear: Rgb, depth: Int) -> Scene {
  var scene = Scene { ..Scene(64, 64, clear), patches: [box(0, 0, 64, 4)] }
  scene.paint_round(32, 32, 10, 12, reddened(clear, depth))
  scene
}

test "a blotch fades on any color that's sampled" (
  seed: Int,
  depth: Depth,
  grain: Grain,
  radius: Radius,
) {
  var rng = random.new(seed)
  clear = each(any_skin(edit rng), any_color(edit rng))
  smooth = blotchy(clear, depth)
  var before = copy smooth
  before.add_grain(edit rng, grain)
  after = before.retouched(Settings { ..full, radius })

  // Red stays as the blotch left it, so the right color is the clear one in that much light.
  light = smooth.mean(middle, 0) / F64(clear.red)
  for (channel, level) in [(1, clear.green), (2, clear.blue)] {
    lost = light * F64(level) - smooth.mean(middle, channel)
    regained = after.mean(middle, channel) - before.mean(middle, channel)
    expect regained.is_near(lost, lost / 4.0 + 1.5)
  }
}

test "a blotch in heavy grain fades until about as much as the grain is left" (
  seed: Int,
  depth: Depth,
) {
  var rng = random.new(seed)
  clear = any_skin(edit rng)
  grain = each(6, 12)
  smooth = blotchy(clear, depth)
  var before = copy smooth
  before.add_grain(edit rng, grain)
  lost = smooth.mean(middle, 0) / F64(clear.red) * F64(clear.green) - smooth.mean(middle, 1)
  regained = before.retouched().mean(middle, 1) - before.mean(middle, 1)
  expect lost - regained <= F64(grain) + 2.0
}

test "a blotch stays as it is if the patch is on something else" (seed: Int) {
  var rng = random.new(seed)
  clear = each(any_skin(edit rng), any_color(edit rng))
  var scene = blotchy(clear, 12)
  scene.paint(
    scene.patches[0],
    each(dimmed(clear, [1.0, 1.0, 0.6]), dimmed(clear, [0.6, 0.6, 1.0])),
  )
  expect scene.retouched() == scene
}
