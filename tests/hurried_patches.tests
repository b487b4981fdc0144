// A patch that's mostly on one thing stands for that thing alone.

import ../gentleskin { Settings }
import ../src/picture { Rgb }
import ./scene { Scene, box, distance, pale, rgb, squared, tan }

const fading = Settings { strength: 100, limit: 120, radius: 60 }

const white = rgb(245, 245, 243)

fn beside_cloth(skin: Rgb, cloth: Rgb, left: Int) -> Scene {
  var scene = squared(skin, skin)
  scene.paint(box(left, 0, 160 - left, 160), cloth)
  scene
}

test "a patch that strays onto cloth changes nothing" {
  (skin, cloth) = each((pale.calm, white), (tan.calm, rgb(170, 200, 235)))
  var before = beside_cloth(skin, cloth, 100)
  before.patches.push(box(each(85, 88), 70, 20, 20))
  expect before.skin_at(130, 80) == 0 and before.retouched(fading) == before
}

test "nor does one that strays onto a highlight" {
  var before = beside_cloth(pale.calm, white, 100)
  before.paint(box(15, 0, 5, 20), rgb(255, 246, 228))
  expect before.skin_at(130, 80) == 0 and before.retouched(fading).at(90, 80) == pale.calm
}

fn sampled_from(left: Int) -> Scene {
  var scene = Scene { ..beside_cloth(pale.calm, white, 110), patches: [box(left, 70, 20, 20)] }
  scene.paint(box(20, 60, 40, 40), pale.flushed)
  scene
}

test "a patch that strays onto a blotch, even by half, bleaches nothing" {
  before = sampled_from(each(54, 50))
  after = before.retouched(fading)
  expect before.skin_at(130, 80) == 0
  for y in 0..160 {
    for x in 0..160 {
      expect before.at(x, y) != pale.calm or distance(after.at(x, y), pale.calm) <= 3
    }
  }
}

test "that blotch fades as it does from a patch that's wholly on clear skin" {
  expect distance(sampled_from(each(54, 60)).retouched(fading).at(40, 80), rgb(236, 201, 187)) <= 3
}
