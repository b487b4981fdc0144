// The rules that must always hold, on generated pictures in every format.

import random
import ../gentleskin { Settings }
import ../src/picture { Format, Layout, Patch, Rgb }
import ./scene { Scene, mottled }

type Side = Int where 1 <= it <= 24
type Padding = Int where 0 <= it <= 5
type Strength = Int where 0 <= it <= 100
type Radius = Int where it >= 1

// Lays a scene out in another format, with noise for its alpha and its padding.
fn packed(scene: Scene, layout: Layout) -> List<u8> {
  size = layout.stride * (layout.height - 1) + layout.width * layout.format.pixel_size
  var rng = random.new(1), bytes = rng.bytes(size)
  for y in 0..layout.height {
    for x in 0..layout.width {
      Rgb { red, green, blue } = scene.at(x, y)
      at = y * layout.stride + x * layout.format.pixel_size
      channels = if layout.format is :rgb | :rgba { [red, green, blue] } else { [blue, green, red] }
      bytes[at..at + 3].copy_from(channels)
    }
  }

  bytes
}

// Heavy grain is measured and averaged differently, so each picture is tried with it too.
fn grainy(scene: Scene, levels: Int) -> Scene {
  var other = copy scene, rng = random.new(1)
  other.add_grain(edit rng, levels)
  other
}

// A rare seed samples only something other than skin, and then rightly changes nothing.
test "the generated pictures give the library work to do" {
  scenes = List.filled_by(20, seed => mottled(seed, 19, 14))
  expect scenes.all(scene => scene.retouched() != scene)
}

test "only unprotected skin changes, and within the limit" (
  seed: Int,
  width: Side,
  height: Side,
  strength: Strength,
  limit: u8,
  radius: Radius,
) {
  before = mottled(seed, width, height)
  skin = before.skin()
  after = before.retouched(Settings { strength, limit, radius })
  for i, level in after.pixels {
    may_change = strength > 0 and before.protection[i / 3] == 0 and skin[i / 3] != 0
    expect (Int(level) - before.pixels[i]).abs() <= if may_change { limit } else { 0 }
  }
}

test "every format gives the same picture, and keeps its alpha and padding" (
  seed: Int,
  format: Format,
  padding: Padding,
) {
  scene = grainy(mottled(seed, 19, 14), each(0, 10))
  settings = Settings { strength: 100, limit: 30, radius: 8 }
  layout = Layout { ..scene.layout, stride: 19 * format.pixel_size + padding, format }
  var bytes = packed(scene, layout)
  gentleskin.retouch(edit bytes, layout, scene.patches, scene.protection, settings)
  expect bytes == packed(scene.retouched(settings), layout)
}

test "what's under the mask has no effect on the rest" (seed: Int, hidden: u8) {
  scene = grainy(mottled(seed, 19, 14), each(0, 10))
  var other = copy scene
  for i, edit level in other.pixels {
    if scene.protection[i / 3] != 0 { level = hidden }
  }

  after = scene.retouched()
  for i, level in other.retouched().pixels {
    expect level == if scene.protection[i / 3] != 0 { hidden } else { after.pixels[i] }
  }
}

test "a request with any one part replaced is served, or refused with nothing changed" (
  layout: Layout,
  patch: Patch,
  settings: Settings,
  mask: List<u8>,
) {
  good = mottled(1, 8, 6)
  before = each(
    good,
    Scene { ..good, layout },
    Scene { ..good, patches: [patch] },
    Scene { ..good, protection: mask },
  )
  var scene = copy before
  scene.retouch(each(settings, Settings { strength: 100, limit: 30, radius: 8 })) catch _ {
    expect scene == before
  }
}
