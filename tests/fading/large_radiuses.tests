// The radiuses that a camera's picture takes. These pictures are strips, which are long enough for
// such a radius and still quick. hosts/cpp/test.cpp has a whole one.

import random
import ../../gentleskin { Settings }
import ../../src/picture { Rgb }
import ../helpers/checks { has_no_halo }
import ../helpers/colors { any_skin, distance, pale, reddened }
import ../helpers/scene { Scene, box }
import ../helpers/settings { full }

type Radius = Int where 200 <= it <= 600

// Retouches a strip as it lies, or stood on its end.
fn retouched(scene: Scene, radius: Int, is_upright: Bool) -> Scene {
  settings = Settings { ..full, radius }
  if is_upright {
    scene.transposed().retouched(settings).transposed()
  } else {
    scene.retouched(settings)
  }
}

// A strip whose middle fifth is a blotch.
fn banded(clear: Rgb, blotch: Rgb, blotch_width: Int, height: Int) -> Scene {
  var scene = Scene(5 * blotch_width, height, clear)
  scene.paint(box(2 * blotch_width, 0, blotch_width, height), blotch)
  scene
}

test "a blotch as wide as the radius fades" (seed: Int, radius: Radius, is_upright: Bool) {
  var rng = random.new(seed)
  clear = any_skin(edit rng)
  blotch = reddened(clear, 15)
  after = retouched(banded(clear, blotch, radius, 2), radius, is_upright)
  expect clear.green - after.at(5 * radius / 2, 0).green <= (clear.green - blotch.green) / 2
}

test "a flush that's much wider than the radius stays" {
  radius = each(20, 200, 600)
  after = retouched(banded(pale.calm, pale.flushed, 6 * radius, 1), radius, each(false, true))
  expect distance(after.at(15 * radius, 0), pale.flushed) <= 1
}

test "a larger picture with a larger radius comes out as the small one does" {
  small =
    banded(pale.calm, pale.flushed, each(16, 32, 64), 1).retouched(Settings { ..full, radius: 32 })
  width = small.layout.width
  zoom = each(7, 13, 19, 63)
  large =
    retouched(banded(pale.calm, pale.flushed, zoom * width / 5, 1), zoom * 32, each(false, true))
  expect small.at(width / 2, 0) != pale.flushed
  for x in 0..width {
    expect distance(large.at(zoom * x + zoom / 2, 0), small.at(x, 0)) <= 1
  }
}

test "wide blotches leave no halo" (seed: Int, radius: Radius, is_upright: Bool) {
  var rng = random.new(seed)
  clear = any_skin(edit rng)
  var before = Scene(2000, 2, clear)
  for _ in 0..=rng.below(4) {
    (inner, rim) = (rng.below(250), 1 + rng.below(each(1, 150)))
    color = reddened(clear, 1 + rng.below(30))
    before.paint_round(410 + rng.below(1200), 0, inner, inner + rim, color)
  }

  expect has_no_halo(before, retouched(before, radius, is_upright), clear)
}

// The root mean square step in green between neighbors along the strip's middle.
fn roughness(scene: Scene) -> F64 {
  Scene { layout, .. } = scene
  var total = 0
  for y in 0..layout.height {
    for x in layout.width / 2 - 40..layout.width / 2 + 40 {
      total += (Int(scene.at(x + 1, y).green) - scene.at(x, y).green).pow(2)
    }
  }

  (F64(total) / F64(80 * layout.height)).sqrt()
}

test "a wide blotch of any depth keeps about the grain that it had" {
  (radius, is_upright) = each((200, false), (400, true), (600, false))
  depth = each(8, 16, 20, 22, 24, 26, 30)
  var before = banded(pale.calm, reddened(pale.calm, depth), radius / 2, 12)
  var rng = random.new(depth)
  before.add_grain(edit rng, each(3, 12))
  expect 0.8 <= roughness(retouched(before, radius, is_upright)) / roughness(before) <= 2.0
}
