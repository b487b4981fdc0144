// A grainy picture gets no halo and no speckle, even from patches that don't show its grain.

import random
import ../gentleskin { Settings }
import ./halos { has_no_grainy_halo }
import ./scene { box, pale, reddened, rgb, squared, usual }
import ./speckle { deviation }

test "a patch on a white highlight brings no halo" {
  var smooth = squared(pale.calm, pale.flushed), rng = random.new(1)
  var before = copy smooth
  before.add_grain(edit rng, 12)
  highlight = box(140, 0, 20, 20)
  smooth.paint(highlight, rgb(255, 255, 255))
  before.paint(highlight, rgb(255, 255, 255))
  before.patches.push(highlight)
  expect has_no_grainy_halo(smooth, before, before.retouched(usual), pale.calm)
}

test "a patch of a pixel or four brings no halo" {
  size = each(1, 2)
  var smooth = squared(pale.calm, pale.flushed), rng = random.new(each(0..4))
  smooth.patches = List.filled_by(4, i => box(10 * i, 5, size, size))
  var before = copy smooth
  before.add_grain(edit rng, 12)
  expect has_no_grainy_halo(smooth, before, before.retouched(usual), pale.calm)
}

test "a patch of one pixel brings no speckle" {
  depth = each(24..=36)
  var scene = squared(pale.calm, reddened(pale.calm, depth)), rng = random.new(each(0..6))
  scene.patches = [box(5, 5, 1, 1)]
  scene.add_grain(edit rng, 12)
  expect deviation(scene.retouched(Settings { ..usual, limit: 255 })) / deviation(scene) <= 2.0
}
