// A patch that's mostly on a blown highlight says nothing of the skin's color, so it's skipped.

import random
import ../../gentleskin { Problem, Settings }
import ../helpers/blotches { mottled, squared }
import ../helpers/colors { blown, pale, rgb, white_cloth }
import ../helpers/scene { Scene, box }
import ../helpers/settings { full, usual }

const cheek = box(0, 0, 20, 20)
const forehead = box(25, 65, 20, 20)

// Pale skin with a highlight on its forehead, beside a white blanket.
fn bright_portrait() -> Scene {
  var scene = squared(pale.calm, pale.calm)
  scene.paint(box(110, 0, 50, 160), white_cloth)
  scene.paint(box(20, 60, 30, 30), blown)
  scene
}

test "a patch on a blown highlight doesn't make skin of a white blanket" {
  scene = Scene { ..bright_portrait(), patches: each([cheek, forehead], [forehead, cheek]) }
  expect scene.skin_at(130, 80) == 0
  expect scene.skin() == Scene { ..scene, patches: [cheek] }.skin()
}

test "a patch on a blown highlight doesn't bleach the face beside a white blanket" {
  before = Scene { ..bright_portrait(), patches: each([cheek, forehead], [forehead, cheek]) }
  after = before.retouched(usual)
  expect after.at(105, 80) == pale.calm
  expect after == before
}

// Whether both calls name this problem, at any strength, and leave the picture as it was.
fn is_refused(before: Scene, problem: Problem) -> Bool {
  var scene = copy before, problems = List<Problem>()
  _ = scene.skin() catch e { problems.push(e) }
  for strength in [0, 100] {
    scene.retouch(Settings { ..usual, strength }) catch e { problems.push(e) }
  }

  problems == [problem, problem, problem] and scene == before
}

test "a call is refused if blown patches leave none to use" {
  var scene = Scene { ..bright_portrait(), patches: [forehead] }
  expect is_refused(scene, :blown_samples)
  scene.patches = each([cheek, forehead], [forehead, cheek])
  scene.protect(box(0, 0, 160, 20))
  expect is_refused(scene, :blown_samples)
}

test "skin that's blown all over is refused" {
  var before = squared(rgb(255, 219, 190), rgb(255, 195, 175))
  before.patches.push(box(75, 75, 10, 10))
  expect before.retouched(usual) fails :blown_samples
}

test "any other problem is named before blown samples" {
  var scene = Scene { ..bright_portrait(), patches: [forehead] }
  expect is_refused(Scene { ..scene, patches: [forehead, box(150, 0, 20, 20)] }, :bad_patch)
  expect scene.retouched(Settings { ..usual, strength: 101 }) fails :bad_strength
  scene.protect(box(0, 60, 160, 30))
  expect is_refused(scene, :no_samples)
}

test "a patch is blown only by more than half of its unprotected pixels" {
  var scene = squared(rgb(249, 213, 197), rgb(249, 213, 197))
  bright = rgb(250, 214, 198)
  scene.paint(box(0, 0, 20, 10), bright)
  expect scene.skin_at(80, 80) == 255 and scene.retouched(usual) == scene
  scene.paint(box(0, 10, 1, 1), bright)
  expect is_refused(scene, :blown_samples)
  scene.protect(box(0, 0, 2, 1))
  expect scene.skin_at(80, 80) == 255 and scene.retouched(usual) == scene
}

test "bright skin is retouched when it's sampled in its shade" {
  var scene = squared(rgb(252, 220, 205), rgb(248, 192, 186))
  scene.paint(cheek, rgb(227, 198, 185))
  expect scene.retouched(usual).at(80, 80).green >= 212
}

// Mottled skin with a highlight, and patches anywhere. Its top left corner is never blown. The
// highlight has grain of its own, since a patch also says how grainy the skin is.
fn any_bright_scene(seed: Int) -> Scene {
  var rng = random.new(seed), scene = mottled(seed, 40, 24)
  scene.add_grain(edit rng, rng.below(12))
  scene.paint(box(0, 0, 4, 2), pale.calm)
  scene.protection[1] = 0
  scene.patches = [box(0, 0, 2, 2)]

  var highlight = Scene(20, 24, rgb(u8(248 + rng.below(8)), u8(200 + rng.below(56)), 210))
  highlight.add_grain(edit rng, rng.below(2) * rng.below(20))
  for i in 0..20 * 24 {
    scene.paint(box(20 + i % 20, i / 20, 1, 1), highlight.at(i % 20, i / 20))
  }

  for _ in 0..=rng.below(6) {
    (x, y) = (8 + rng.below(32), rng.below(24))
    scene.patches.push(box(x, y, 1 + rng.below(40 - x), 1 + rng.below(24 - y)))
  }

  rng.shuffle(edit scene.patches)
  scene
}

type Radius = Int where 1 <= it <= 40

test "any picture comes out exactly as it would without its blown patches" (
  seed: Int,
  radius: Radius,
) {
  scene = any_bright_scene(seed)
  without = Scene { ..scene, patches: scene.patches.filter(patch => not scene.is_blown(patch)) }
  settings = Settings { ..full, radius }
  expect scene.skin() == without.skin()
  expect scene.retouched(settings).pixels == without.retouched(settings).pixels
}

// The test above would pass if no patch were blown, or if nothing faded.
test "many of the generated bright pictures have a blown patch, and are retouched" {
  telling = List.filled_by(40, any_bright_scene).count(scene => {
    scene.patches.any(patch => scene.is_blown(patch)) and scene.retouched() != scene
  })

  expect telling >= 10
}
