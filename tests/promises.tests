// The rules that must always hold, on generated pictures in every format.

import random
import ../gentleskin { Settings }
import ../src/picture { Format, Layout, Rgb }
import ./helpers/blotches { mottled }
import ./helpers/checks { expect_unhealed_outside_boxes }
import ./helpers/scene { Scene }
import ./helpers/settings { full }
import ./helpers/spots { any_spot }

type Side = Int where 1 <= it <= 24
type Padding = Int where 0 <= it <= 5
type Strength = Int where 0 <= it <= 100
type Radius = Int where it >= 1

// Lays a scene out in another format, with noise for its alpha and its padding.
fn packed(scene: Scene, layout: Layout) -> List<u8> {
  size = layout.stride * (layout.height - 1) + layout.width * layout.format.pixel_size
  var rng = random.new(1), bytes = rng.bytes(size)
  for y in 0..layout.height {
    for x in 0..layout.width {
      Rgb { red, green, blue } = scene.at(x, y)
      at = y * layout.stride + x * layout.format.pixel_size
      channels = if layout.format is :rgb | :rgba { [red, green, blue] } else { [blue, green, red] }
      bytes[at..at + 3].copy_from(channels)
    }
  }

  bytes
}

// Heavy grain is measured and averaged differently, so each picture is tried with it too.
fn grainy(scene: Scene, levels: Int) -> Scene {
  var other = copy scene, rng = random.new(1)
  other.add_grain(edit rng, levels)
  other
}

// Mottled skin with spots, which may touch each other, the mask, a crease or the picture's edge.
fn spotted(seed: Int) -> Scene {
  var scene = mottled(seed, 60, 48), rng = random.new(seed)
  for _ in 0..8 {
    scene = any_spot(edit rng, rng.below(60), rng.below(48), 9).on(scene)
  }

  scene
}

test "most of the spotted pictures have a spot to heal" {
  expect List.filled_by(20, spotted).count(scene => not scene.spots().is_empty()) >= 10
}

type SpotSize = Int where 0 <= it <= 200

test "healing keeps to the boxes, the skin and the limit" (
  seed: Int,
  strength: Strength,
  limit: u8,
  spot_size: SpotSize,
) {
  before = spotted(seed)
  settings = Settings { strength, limit, radius: 20, spot_size }
  (boxes, plain, skin) = (before.spots(spot_size), before.skin(), before.skin_with_spots(spot_size))
  expect boxes == boxes.sorted_by(area => (area.y, area.x))
  expect boxes.all(
    area => before.layout.contains(area) and max(area.width, area.height) <= 2 * spot_size
  )
  expect_unhealed_outside_boxes(before, settings)
  for i, level in before.retouched(settings).pixels {
    pixel = i / 3
    may_change = strength > 0 and before.protection[pixel] == 0 and skin[pixel] != 0
    expect (Int(level) - before.pixels[i]).abs() <= if may_change { limit } else { 0 }
    expect skin[pixel] == plain[pixel] or boxes.any(area => area.has(pixel % 60, pixel / 60))
  }
}

// A rare seed samples only something other than skin, and then rightly changes nothing.
test "the mottled pictures give the library work to do" {
  scenes = List.filled_by(20, seed => mottled(seed, 19, 14))
  expect scenes.all(scene => scene.retouched() != scene)
}

test "only unprotected skin changes, and within the limit" (
  seed: Int,
  width: Side,
  height: Side,
  strength: Strength,
  limit: u8,
  radius: Radius,
) {
  before = mottled(seed, width, height)
  skin = before.skin()
  after = before.retouched(Settings { strength, limit, radius })
  for i, level in after.pixels {
    may_change = strength > 0 and before.protection[i / 3] == 0 and skin[i / 3] != 0
    expect (Int(level) - before.pixels[i]).abs() <= if may_change { limit } else { 0 }
  }
}

// A picture of each kind, with its spot size.
fn any_scene(seed: Int) -> (Scene, Int) {
  small = mottled(seed, 19, 14)
  each((small, 0), (grainy(small, 10), 0), (spotted(seed), 12))
}

test "every format gives the same picture, and keeps its alpha and padding" (
  seed: Int,
  format: Format,
  padding: Padding,
) {
  (scene, spot_size) = any_scene(seed)
  settings = Settings { strength: 100, limit: 30, radius: 8, spot_size, feather: each(0, 7) }
  layout = Layout {
    ..scene.layout,
    stride: scene.layout.width * format.pixel_size + padding,
    format,
  }

  var bytes = packed(scene, layout)
  gentleskin.retouch(edit bytes, layout, scene.patches, scene.protection, settings)
  expect bytes == packed(scene.retouched(settings), layout)
}

test "what's under the mask has no effect on the rest" (seed: Int, hidden: u8) {
  (scene, spot_size) = any_scene(seed)
  settings = Settings { ..full, spot_size, feather: each(0, 7) }
  var other = copy scene
  for i, edit level in other.pixels {
    if scene.protection[i / 3] != 0 { level = hidden }
  }

  after = scene.retouched(settings)
  for i, level in other.retouched(settings).pixels {
    expect level == if scene.protection[i / 3] != 0 { hidden } else { after.pixels[i] }
  }
}
