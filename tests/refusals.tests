// A bad request is refused with the name of its problem, and changes nothing.
// skin/blown_patches.tests has the requests that are too bright.

import ../gentleskin { Settings }
import ../src/picture { Layout, Patch }
import ./helpers/blotches { mottled, squared }
import ./helpers/colors { blown, pale, tan }
import ./helpers/scene { Scene, box }
import ./helpers/settings { fading, full, healing }
import ./helpers/spots { three_dots }

test "a bad request says what's wrong with it" {
  scene = Scene(8, 4, tan.calm)
  expect Scene { ..scene, pixels: scene.pixels[1..] }.skin() fails :bad_layout
  expect Scene { ..scene, protection: [] }.skin() fails :bad_mask
  expect Scene { ..scene, protection: scene.protection + [0] }.skin() fails :bad_mask
  expect Scene { ..scene, patches: [box(0, 0, 2, 2), box(7, 0, 2, 2)] }.skin() fails :bad_patch
  expect Scene { ..scene, patches: [] }.skin() fails :no_samples
}

test "a setting that's out of range is refused" {
  scene = Scene(4, 4, tan.calm)
  expect scene.retouched(Settings { ..full, strength: each(-1, 101) }) fails :bad_strength
  expect scene.retouched(Settings { ..full, limit: each(-1, 256) }) fails :bad_limit
  expect scene.retouched(Settings { ..full, radius: each(0, Int.min_value()) }) fails :bad_radius
}

test "a spot size that's out of range is refused before blown samples" {
  var scene = three_dots()
  size = each(-1, 201)
  if each(false, true) {
    scene.paint(scene.patches[0], blown)
    expect scene.spots() fails :blown_samples
    expect scene.skin_with_spots() fails :blown_samples
  }

  expect scene.spots(size) fails :bad_spot_size
  expect scene.skin_with_spots(size) fails :bad_spot_size
  before = copy scene
  settings = Settings { ..healing, strength: each(0, 100), spot_size: size }
  expect scene.retouch(settings) fails :bad_spot_size
  expect scene == before
}

test "a feather that's out of range is refused, at any strength and before blown samples" {
  var before = squared(pale.calm, pale.flushed)
  before.protect(box(40, 40, 40, 80))
  if each(false, true) { before.paint(box(0, 0, 20, 20), blown) }
  var scene = copy before
  settings = Settings { ..fading, feather: each(-1, 201, 256), strength: each(0, 100) }
  expect scene.retouch(settings) fails :bad_feather
  expect scene == before
}

test "a request with any one part replaced is served, or refused with nothing changed" (
  layout: Layout,
  patch: Patch,
  settings: Settings,
  mask: List<u8>,
) {
  good = mottled(1, 8, 6)
  before = each(
    good,
    Scene { ..good, layout },
    Scene { ..good, patches: [patch] },
    Scene { ..good, protection: mask },
  )
  var scene = copy before
  scene.retouch(each(settings, Settings { strength: 100, limit: 30, radius: 8 })) catch _ {
    expect scene == before
  }
}
