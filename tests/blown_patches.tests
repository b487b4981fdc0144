// A patch that's mostly on a blown highlight says nothing of the skin's color, so it's skipped.

import random
import ../gentleskin { Settings }
import ../src/picture { Patch }
import ./scene { Scene, box, full, mottled, pale, rgb, squared, usual }

const cheek = box(0, 0, 20, 20)
const forehead = box(25, 65, 20, 20)

// Pale skin with a highlight on its forehead, beside a white blanket.
fn bright_portrait() -> Scene {
  var scene = squared(pale.calm, pale.calm)
  scene.paint(box(110, 0, 50, 160), rgb(245, 245, 243))
  scene.paint(box(20, 60, 30, 30), rgb(255, 246, 228))
  scene
}

test "a patch on a blown highlight doesn't make skin of a white blanket" {
  scene = Scene { ..bright_portrait(), patches: each([cheek, forehead], [forehead, cheek]) }
  expect scene.skin_at(130, 80) == 0
  expect scene.skin() == Scene { ..scene, patches: [cheek] }.skin()
}

test "nor does it bleach the face beside that blanket" {
  before = Scene { ..bright_portrait(), patches: each([cheek, forehead], [forehead, cheek]) }
  after = before.retouched(usual)
  expect after.at(105, 80) == pale.calm
  expect after == before
}

// The reds of a patch's unprotected pixels.
fn reds_of(scene: Scene, patch: Patch) -> List<u8> {
  var reds = List<u8>()
  for y in patch.y..patch.y + patch.height {
    for x in patch.x..patch.x + patch.width {
      if scene.protection[y * scene.layout.width + x] == 0 { reds.push(scene.at(x, y).red) }
    }
  }

  reds
}

fn is_blown(scene: Scene, patch: Patch) -> Bool {
  reds = reds_of(scene, patch)
  reds.count(red => red >= 250) > reds.count(red => red < 250)
}

// Mottled skin with a highlight, and patches anywhere. Its top left corner is never blown. The
// highlight has grain of its own, since a patch also says how grainy the skin is.
fn any_bright_scene(seed: Int) -> Scene {
  var rng = random.new(seed), scene = mottled(seed, 40, 24)
  scene.add_grain(edit rng, rng.below(12))
  scene.paint(box(0, 0, 4, 2), pale.calm)
  scene.protection[1] = 0
  scene.patches = [box(0, 0, 2, 2)]

  var highlight = Scene(20, 24, rgb(u8(248 + rng.below(8)), u8(200 + rng.below(56)), 210))
  highlight.add_grain(edit rng, rng.below(2) * rng.below(20))
  for i in 0..20 * 24 {
    scene.paint(box(20 + i % 20, i / 20, 1, 1), highlight.at(i % 20, i / 20))
  }

  for _ in 0..=rng.below(6) {
    (x, y) = (8 + rng.below(32), rng.below(24))
    scene.patches.push(box(x, y, 1 + rng.below(40 - x), 1 + rng.below(24 - y)))
  }

  rng.shuffle(edit scene.patches)
  scene
}

type Radius = Int where 1 <= it <= 40

test "any picture comes out exactly as it would without its blown patches" (
  seed: Int,
  radius: Radius,
) {
  scene = any_bright_scene(seed)
  without = Scene { ..scene, patches: scene.patches.filter(patch => not is_blown(scene, patch)) }
  settings = Settings { ..full, radius }
  expect scene.skin() == without.skin()
  expect scene.retouched(settings).pixels == without.retouched(settings).pixels
}

// The test above would pass if no patch were blown, or if nothing faded.
test "many of the generated pictures have a blown patch, and are retouched" {
  telling = List.filled_by(40, any_bright_scene).count(scene => {
    scene.patches.any(patch => is_blown(scene, patch)) and scene.retouched() != scene
  })

  expect telling >= 10
}
