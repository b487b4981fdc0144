// A patch that's mostly on a blown highlight says nothing of the skin's color, so it's skipped.

import ./scene { Scene, box, pale, rgb, squared, usual }

const cheek = box(0, 0, 20, 20)
const forehead = box(25, 65, 20, 20)

// Pale skin with a highlight on its forehead, beside a white blanket.
fn bright_portrait() -> Scene {
  var scene = squared(pale.calm, pale.calm)
  scene.paint(box(110, 0, 50, 160), rgb(245, 245, 243))
  scene.paint(box(20, 60, 30, 30), rgb(255, 246, 228))
  scene
}

test "a patch on a blown highlight doesn't make skin of a white blanket" {
  scene = Scene { ..bright_portrait(), patches: each([cheek, forehead], [forehead, cheek]) }
  expect scene.skin_at(130, 80) == 0
  expect scene.skin() == Scene { ..scene, patches: [cheek] }.skin()
}

test "nor does it bleach the face beside that blanket" {
  before = Scene { ..bright_portrait(), patches: each([cheek, forehead], [forehead, cheek]) }
  after = before.retouched(usual)
  expect after.at(105, 80) == pale.calm
  expect after == before
}
